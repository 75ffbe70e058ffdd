// The levels and stars in the browser's storage. A tab may not have seen what the others have just
// saved, so each level has a key of its own. Those keys are laid over the earlier version's saves
// here, so that the rest of the game sees one set of each.
import json { Json }

import ./earlier_saves
import ./keyed { keyed }
import ./rules/made { Made }
import ./rules/progress { Best, Progress }
import ./rules/shelf { LevelId }

// What's under a level's key. None marks a level of the earlier version's as deleted.
pub data Entry { level: Made? }
pub Entry is Json { is_saved = true }

live bests = keyed<Best>("ant-mill.best/")
live entries = keyed<Entry>("ant-mill.level/")

pub live progress: Progress = {
  var all = copy earlier_saves.progress
  for name, best in @bests.all { all.record(name, best) }
  all
}

pub live levels: Map<LevelId, Made> = {
  var all = copy earlier_saves.levels
  for name, entry in @entries.all {
    id = name.to_int() else continue
    if entry.level is some(level) { all[id] = level } else { _ = all.swap_remove(id) }
  }

  all
}

// A tab hears of another's save a moment late, or not at all while it's frozen.
pub fn read_bests_again() { @bests.read_again() }

pub fn read_levels_again() { @entries.read_again() }

pub fn put_best(level_name: Text, best: Best) { @bests.set(level_name, best) }

pub fn put_level(id: LevelId, level: Made) { @entries.set("{id}", Entry { level }) }

pub fn erase_level(id: LevelId) {
  // Another tab could write an earlier level back, so that one leaves a mark.
  @entries.set("{id}", if earlier_saves.remove(id) { Entry { level: none } } else { none })
}
