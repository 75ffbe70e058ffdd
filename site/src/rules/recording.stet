// A round is decided by its level and its dabs, so those are all that a replay or a link needs.
import bytes { Bytes }
import codec

import ./geometry { point }
import ./levels { LevelIndex }
import ./round { Round, can_catch_up, longest_wait }
import ./stroke { Dab }

pub data Recording { level: LevelIndex, dabs: List<Dab> }

// Lays the dabs that are due at the round's tick. Call it once for each tick. The round checks them
// as it would a player's, so a forged link can't cheat.
pub fn lay_due(dabs: [Dab], edit round: Round) {
  claim round.tick == old round.tick

  // If these are some round's dabs, a replay that had caught up with the tick before now catches up
  // with this one.
  claim every original: Round {
    if original.dabs == dabs and has_caught_up(old round, original, round.tick - 1) {
      has_caught_up(round, original, round.tick)
    }
  }

  for done, dab in dabs {
    invariant every original: Round {
      if original.dabs == dabs and has_caught_up(old round, original, round.tick - 1) {
        round.leads_to(original) and every i, it in dabs {
          (i < round.dabs.size) == (it.tick < round.tick or (it.tick == round.tick and i < done))
        }
      }
    }

    prove every original: Round {
      if round.leads_to(original)
          and original.dabs.get(round.dabs.size) == dab
          and dab.tick == round.tick {
        round.may_lay(dab)
      }
    } by {
      can_catch_up(round, original)
    }

    if dab.tick == round.tick { _ = round.lay(dab) }
  }
}

// The replay is on its way to the original, and has laid just the dabs up to this tick.
spec fn has_caught_up(replay: Round, original: Round, tick: Int) -> Bool {
  replay.leads_to(original)
    and every i, dab in original.dabs { (i < replay.dabs.size) == (dab.tick <= tick) }
}

// Whatever was drawn and whenever, a replay gets to the very same round, and doesn't end sooner.
// This is only here to be proved. The page makes the same calls, a few in each frame.
pub fn replays_exactly(original: Round, dabs: [Dab]) -> Bool {
  require dabs == original.dabs
  claim result

  var replay = Round(original.level)
  lay_due(dabs, edit replay)
  while replay.tick < original.tick and not replay.is_over() {
    invariant has_caught_up(replay, original, replay.tick)

    replay.advance()
    lay_due(dabs, edit replay)
  }

  proof can_catch_up(replay, original)
  replay == original
}

// Whether the first stroke is still more than a moment away.
pub fn is_early(dabs: [Dab], round: Round) -> Bool {
  dabs.first() is some(first) and round.tick < first.tick - 20
}

// Whether a round would accept the first of these dabs. A replay would otherwise wait for ever.
pub fn would_begin(dabs: [Dab]) -> Bool {
  first = dabs.first() else return false
  first.begins_stroke() and first.place.is_on_field() and 0 <= first.tick < longest_wait
}

// Raise this when the ants or the levels change, since older links would then play out differently.
// The links in old_links.txt fail their test until you do.
pub const version = 1

data Link { version: Int, level: LevelIndex, dabs: List<(u16, u16, u16, stroke.Step)> }
Link is Bytes

pub fn Recording.code(self) -> Text { codec.base64_url(bytes.encode(@link())) }

fn Recording.link(self) -> Link {
  claim result.version == version and result.level == @level and result.dabs.size == @dabs.size
  claim every i, dab in @dabs { dab_of(result.dabs[i]) == dab }

  dabs = @dabs.map(dab => (u16(dab.tick), u16(dab.place.x), u16(dab.place.y), dab.step))
  Link { version, level: @level, dabs }
}

// Returns none if the code can't be read, or if its round would never begin. There's no checksum,
// so a code with a wrong letter may be read as another round.
pub fn from_code(code: Str) -> Recording? {
  link = try bytes.try_decode<Link>(try codec.from_base64_exact(code, codec.base64_url_safe))
  link.recording()
}

fn Link.recording(self) -> Recording? {
  claim @version == version or result is none

  dabs = @dabs.map(dab_of)
  if @version == version and would_begin(dabs) { Recording { level: @level, dabs } } else { none }
}

fn dab_of(packed: (u16, u16, u16, stroke.Step)) -> Dab {
  (tick, x, y, step) = packed
  Dab { tick, place: point(x, y), step }
}

// The link to any round that has begun opens, and holds the same level and dabs.
pub proof fn link_reads_back(round: Round, recording: Recording) {
  require round.has_begun(), recording.dabs == round.dabs
  claim if recording.code() returns code { from_code(code) == recording }

  if recording.link() returns link { prove bytes.try_decode<Link>(bytes.encode(link)) == link }
}
