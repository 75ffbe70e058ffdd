// "My levels": the levels that a player has made or been sent, which are kept in their browser.
import json { Json }

import ./made { Made }
import ./round { Round }

pub const capacity = 20

// Levels go by number, since two can have the same name.
pub type LevelId = Int

pub type Shelf { pub readonly levels: Map<LevelId, Made> = Map(), next_id: LevelId = 0 }
  claim @levels.size <= 20
  // No number is used twice, so a round on a deleted level can't count toward a new one.
  claim every id, _ in @levels { id < @next_id }
  claim every method { @next_id >= old @next_id }

pub Shelf is Json

pub fn Shelf.new() -> Shelf { Shelf {} }

pub fn Shelf.is_full(self) -> Bool { @levels.size == capacity }

// Returns none if the shelf is full.
pub fn Shelf.add(edit self, level: Made) -> LevelId? {
  claim (result is none) == (old @levels.size == 20)
  claim if result is some(id) {
    not (old @levels).has(id) and @levels.get(id) == level and @differs_only_at(id, old self)
  } else {
    identical(self, old self)
  }

  if @is_full() { return none }
  @levels[@next_id] = level
  @next_id += 1
  @next_id - 1
}

// Adds a link's level, unless it's here already. One that hasn't been won can't stand in for it.
pub fn Shelf.receive(edit self, sent: Made) -> LevelId? {
  spec is_here = any _, level in old @levels {
    level.name == sent.name and level.layout == sent.layout and level.solution is not none
  }

  claim (result is none) == (old @levels.size == 20 and not is_here)
  claim if is_here or result is none { identical(self, old self) }
  claim every id, level in old @levels { @levels.get(id) == level }
  claim if result is some(id) {
    @levels.get(id) is some(kept)
      and kept.name == sent.name
      and kept.layout == sent.layout
      and (kept == sent or kept.solution is not none)
  }

  for id, level in @levels {
    if level.is_won() and level.name == sent.name and level.layout == sent.layout { return id }
  }

  @add(sent)
}

pub fn Shelf.remove(edit self, id: LevelId) {
  claim not @levels.has(id) and @differs_only_at(id, old self)

  @levels.retain((other, _) => other != id)
}

// Another tab may have deleted the level, and then these two do nothing.
pub fn Shelf.record(edit self, id: LevelId, round: Round) {
  claim @differs_only_at(id, old self)

  if edit @levels.get(id) is some(level) { level.record(round) }
}

pub fn Shelf.revise(edit self, id: LevelId, version: Made) {
  claim @differs_only_at(id, old self)

  if edit @levels.get(id) is some(level) { level.revise(version) }
}

// Nothing that's done to one level adds, drops or changes another.
pub spec fn Shelf.differs_only_at(self, id: LevelId, before: Shelf) -> Bool {
  every other: LevelId {
    other == id or @levels.get(other) == before.levels.get(other)
  }
}
