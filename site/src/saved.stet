// What lasts from one visit to the next. A tab may not have seen what the others have just saved,
// so each level has a key of its own, and a tab only writes the keys of the levels that it changes.
import storage

import ./keyed { keyed }
import ./rules/level { Level }
import ./rules/made { Made }
import ./rules/outcome { Outcome }
import ./rules/progress { Best, Progress }
import ./rules/round { Round }
import ./rules/shelf { Entry, LevelId, Shelf, erased_by_delete, spread }

// Earlier versions of the game saved everything in these two. The keys below take precedence.
live old_progress = storage.slot("ant-mill.progress", Progress {})
live old_shelf = storage.slot("ant-mill.levels", Shelf())

live bests = keyed<Best>("ant-mill.best/")

live progress: Progress = {
  var all = copy @old_progress.value
  for name, it in @bests.all { all.record(name, it) }
  all
}

pub fn best(level: Level) -> Best { @progress.best(level.name) }

pub fn record(level: Level, outcome: Outcome) {
  @bests.read_again()
  var after = copy @progress
  after.record(level.name, Best { stars: outcome.stars(), home: outcome.home })
  if after.best(level.name) != best(level) { @bests.set(level.name, after.best(level.name)) }
}

live entries = keyed<Entry>("ant-mill.level/")

live all_levels: Map<LevelId, Made> = {
  var all = copy @old_shelf.value.levels
  for name, entry in @entries.all {
    id = name.to_int() else continue
    if entry.level is some(level) { all[id] = level } else { _ = all.swap_remove(id) }
  }

  all
}

pub live my_levels = Shelf.gather(@all_levels)

// These were saved at the same time as another level, which took the last place or is the same.
pub live turned_away: List<LevelId> = @my_levels.turned_away(@all_levels)

// A tab hears of another's save a moment late, or not at all while it's frozen.
pub fn read_levels_again() { @entries.read_again() }

pub fn receive(level: Made) -> LevelId? { change(it => it.receive(level)) }

pub fn record_made(id: LevelId, round: Round) { change(it => it.record(id, round)) }

pub fn add(level: Made) -> LevelId? { change(it => it.add(level)) }

pub fn revise(id: LevelId, version: Made) { change(it => it.revise(id, version)) }

pub fn remove(id: LevelId) {
  read_levels_again()
  for other in erased_by_delete(@all_levels, id) { erase(other) }
}

fn change<R: Owned>(make_change: pure fn(edit Shelf) -> R) -> R {
  read_levels_again()
  before = copy @my_levels
  var after = copy before
  after.skip_to(Clock.now().ms(), Random.below(spread))
  result = make_change(edit after)
  for id, level in after.levels {
    if before.levels.get(id) != level { @entries.set("{id}", Entry { level }) }
  }

  result
}

fn erase(id: LevelId) {
  if not @old_shelf.value.levels.has(id) { return @entries.set("{id}", none) }

  // This frees its room. Another tab could write it back there, so it's marked as deleted too.
  @old_shelf.change(it => it.remove(id))
  @entries.set("{id}", Entry { level: none })
}
