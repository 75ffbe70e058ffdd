// What an earlier version of the game saved: all of the stars under one key, and all of the levels
// under another. Nothing is added to either now, and only this file knows their format.
import json { Json }
import storage

import ./rules/made { Made }
import ./rules/progress { Progress }
import ./rules/shelf { LevelId }

// A saved list that breaks these claims can't be read. Only the earlier version uses `next_id`.
type EarlierShelf { levels: Map<LevelId, Made> = Map(), next_id: LevelId = 0 }
  claim @levels.size <= 20
  claim every id, _ in @levels { id < @next_id }
  claim every method { @next_id >= old @next_id }

EarlierShelf is Json

fn EarlierShelf.remove(edit self, id: LevelId) {
  claim not @levels.has(id)
  claim every other: LevelId {
    other == id or @levels.get(other) == (old @levels).get(other)
  }

  @levels.retain((other, _) => other != id)
}

live progress_slot = storage.slot("ant-mill.progress", Progress {})
live shelf_slot = storage.slot("ant-mill.levels", EarlierShelf {})

pub live progress = @progress_slot.value
pub live levels = @shelf_slot.value.levels

// Frees a level's room, and returns false if it isn't one of these.
pub fn remove(id: LevelId) -> Bool {
  if not @levels.has(id) { return false }
  @shelf_slot.change(it => it.remove(id))
  true
}
