// A round is decided by its level and its dabs, so those are all that a replay or a link needs.
import bytes { Bytes }
import codec

import ./geometry { point }
import ./levels { LevelIndex }
import ./round { Round, longest_wait }
import ./stroke { Dab }

pub data Recording { level: LevelIndex, dabs: List<Dab> }

// Lays the dabs that are due at the round's tick. Call it once for each tick. The round checks them
// as it would a player's, so a forged link can't cheat.
pub fn Recording.lay_due(self, edit round: Round) {
  for dab in @dabs {
    if dab.tick == round.tick { _ = round.lay(dab) }
  }
}

// Whether the first stroke is still more than a moment away.
pub fn Recording.is_early(self, round: Round) -> Bool {
  @dabs.first() is some(first) and round.tick < first.tick - 20
}

// Raise this when the ants or the levels change, since older links would then play out differently.
// The links in old_links.txt fail their test until you do.
const version = 1

data Link { version: Int, level: LevelIndex, dabs: List<(u16, u16, u16, stroke.Step)> }
Link is Bytes

pub fn Recording.code(self) -> Text {
  dabs = @dabs.map(dab => (u16(dab.tick), u16(dab.place.x), u16(dab.place.y), dab.step))
  codec.base64_url(bytes.encode(Link { version, level: @level, dabs }))
}

// Returns none if the code is damaged, or if its round would never begin.
pub fn from_code(code: Str) -> Recording? {
  link = try bytes.try_decode<Link>(try codec.from_base64_exact(code, codec.base64_url_safe))
  dabs = link.dabs.map(((tick, x, y, step)) => Dab { tick, place: point(x, y), step })
  first = try dabs.first()
  begins = first.begins_stroke() and first.place.is_on_field() and first.tick < longest_wait
  if link.version == version and begins { Recording { level: link.level, dabs } } else { none }
}
