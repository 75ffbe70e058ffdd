// "My levels": the levels that a player has made or been sent. A Shelf is never saved whole. It's
// gathered from the saved levels each time that they're read.
import ./made { Made }
import ./round { Round }

pub const capacity = 20

// Levels go by number, since two can have the same name.
pub type LevelId = Int

pub type Shelf { pub readonly levels: Map<LevelId, Made> = Map(), next_id: LevelId = 0 }
  claim @levels.size <= 20
  // A level that's added gets a number above all that are here. A deleted level's number is
  // forgotten at the next `gather`, so only `skip_to` keeps that from being used again.
  claim every id, _ in @levels { id < @next_id }
  claim every method { @next_id >= old @next_id }

pub fn Shelf.new() -> Shelf { Shelf {} }

// Tabs that can't see each other's levels may save more than 20 between them, or one link's level
// twice. The earliest stand, as if the tabs had taken turns.
pub fn Shelf.gather(saved: Map<LevelId, Made>) -> Shelf {
  claim every id, level in result.levels { saved.get(id) == level }
  claim has_no_twins(result.levels)

  // No level is ever left out because of one that was saved after it.
  claim every id, level in saved {
    result.levels.has(id) or is_crowded_out(id, level, result.levels)
  }

  // So a level that's added next is saved over no other.
  claim every id, _ in saved { id < result.next_id }

  var shelf = Shelf()
  ids = saved.keys().sorted()
  for at, id in ids {
    invariant every done in ids[..at] {
      shelf.levels.has(done) or is_crowded_out(done, saved[done], shelf.levels)
    }

    shelf.admit(id, saved[id])
  }

  shelf
}

fn Shelf.admit(edit self, id: LevelId, level: Made) {
  proved require has_no_twins(@levels) and every listed, _ in @levels { listed < id }
  claim has_no_twins(@levels) and id < @next_id and @differs_only_at(id, old self)
  claim @levels.get(id) == level or (not @levels.has(id) and is_crowded_out(id, level, @levels))
  claim if old @levels.size == 20 { identical(@levels, old @levels) }

  if not @is_full() and @twin_of(level) is none { @levels[id] = level }
  @next_id = max(@next_id, id + 1)
}

spec fn has_no_twins(levels: Map<LevelId, Made>) -> Bool {
  every id, level in levels {
    every other_id, other in levels { id == other_id or not are_twins(level, other) }
  }
}

// Whether earlier levels have taken all of the places, or one of them is its twin.
spec fn is_crowded_out(id: LevelId, level: Made, levels: Map<LevelId, Made>) -> Bool {
  (levels.size == 20 and every listed, _ in levels { listed < id })
    or any listed, other in levels { listed < id and are_twins(other, level) }
}

// If this level came from a link, the one here that came from a link to the same.
pub fn Shelf.twin_of(self, level: Made) -> LevelId? {
  claim if result is some(id) {
    @levels.get(id) is some(other) and are_twins(other, level)
  } else {
    every _, other in @levels { not are_twins(other, level) }
  }

  for id, other in @levels {
    if are_twins(other, level) { return id }
  }

  none
}

// Twins came from links to the same level.
fn are_twins(one: Made, other: Made) -> Bool {
  one.is_received and other.is_received and one.is_same_level(other)
}

// The saved levels that `gather` left out.
pub fn Shelf.turned_away(self, saved: Map<LevelId, Made>) -> List<LevelId> {
  saved.keys().filter(id => not @levels.has(id))
}

// The numbers to erase from what's saved, to delete one level. Any that was turned away goes first,
// or it would come up in this one's place.
pub fn Shelf.erased_by_delete(self, saved: Map<LevelId, Made>, id: LevelId) -> List<LevelId> {
  @turned_away(saved) + [id]
}

// Once those are erased, "My levels" has lost that level, and no other has gone, come or changed.
pub proof fn delete_changes_no_other(
  id: LevelId,
  saved: Map<LevelId, Made>,
  left: Map<LevelId, Made>,
  before: Shelf,
  after: Shelf,
) {
  require identical(before, Shelf.gather(saved)), identical(after, Shelf.gather(left))
  require every other: LevelId {
    left.get(other)
      == if before.erased_by_delete(saved, id).has(other) { none } else { saved.get(other) }
  }

  claim not after.levels.has(id) and after.differs_only_at(id, before)

  // What's left was all listed before, so it has no twins, and too few to crowd any of it out.
  prove every other: LevelId {
    left.get(other) == if other == id { none } else { before.levels.get(other) }
  }

  pigeonhole(after.levels.keys(), it => it, before.levels.keys())
}

// Each millisecond has this many numbers.
pub const spread = 1_000_000

// Numbers follow the clock, so that they put every tab's levels in order. `luck` is a random number
// below `spread`, which keeps apart two that are added in the same millisecond.
pub fn Shelf.skip_to(edit self, milliseconds: Int, luck: Size) {
  claim identical(@levels, old @levels)

  @next_id = max(@next_id, milliseconds * spread) + luck
}

pub fn Shelf.is_full(self) -> Bool { @levels.size == capacity }

// Returns none if the shelf is full.
pub fn Shelf.add(edit self, level: Made) -> LevelId? {
  claim (result is none) == (old @levels.size == 20)
  claim if result is some(id) {
    not (old @levels).has(id) and @levels.get(id) == level and @differs_only_at(id, old self)
  } else {
    identical(self, old self)
  }

  if @is_full() { return none }
  @levels[@next_id] = level
  @next_id += 1
  @next_id - 1
}

// Adds a link's level, unless it's here already. One that hasn't been won can't stand in for it.
pub fn Shelf.receive(edit self, sent: Made) -> LevelId? {
  spec is_here = any _, level in old @levels {
    level.name == sent.name and level.layout == sent.layout and level.solution is not none
  }

  claim (result is none) == (old @levels.size == 20 and not is_here)
  claim if is_here or result is none { identical(self, old self) }
  claim every id, level in old @levels { @levels.get(id) == level }
  claim if result is some(id) {
    @levels.get(id) is some(kept)
      and kept.name == sent.name
      and kept.layout == sent.layout
      and (kept == sent or kept.solution is not none)
  }

  for id, level in @levels {
    if level.is_won() and level.is_same_level(sent) { return id }
  }

  @add(sent)
}

// Another tab may have deleted the level, and then these two do nothing.
pub fn Shelf.record(edit self, id: LevelId, round: Round) {
  claim @differs_only_at(id, old self)

  if edit @levels.get(id) is some(level) { level.record(round) }
}

pub fn Shelf.revise(edit self, id: LevelId, version: Made) {
  claim @differs_only_at(id, old self)

  if edit @levels.get(id) is some(level) { level.revise(version) }
}

// Nothing that's done to one level adds, drops or changes another.
pub spec fn Shelf.differs_only_at(self, id: LevelId, before: Shelf) -> Bool {
  every other: LevelId {
    other == id or @levels.get(other) == before.levels.get(other)
  }
}
