// What lasts from one visit to the next: the eight levels' stars, and "My levels". Each change is
// made by the rules, on what's stored now, and only the levels that it touches are written back.
import ./rules/level { Level }
import ./rules/made { Made }
import ./rules/outcome { Outcome }
import ./rules/progress { Best }
import ./rules/round { Round }
import ./rules/shelf { LevelId, Shelf, spread }
import ./stored

pub fn best(level: Level) -> Best { stored.progress.best(level.name) }

pub fn record(level: Level, outcome: Outcome) {
  stored.read_bests_again()
  var after = copy stored.progress
  after.record(level.name, Best { stars: outcome.stars(), home: outcome.home })
  if after.best(level.name) != best(level) { stored.put_best(level.name, after.best(level.name)) }
}

pub live my_levels = Shelf.gather(stored.levels)

// These were saved at the same time as another level, which took the last place or is the same.
pub live turned_away = @my_levels.turned_away(stored.levels)

pub fn receive(level: Made) -> LevelId? { change(it => it.receive(level)) }

pub fn record_made(id: LevelId, round: Round) { change(it => it.record(id, round)) }

pub fn add(level: Made) -> LevelId? { change(it => it.add(level)) }

pub fn revise(id: LevelId, version: Made) { change(it => it.revise(id, version)) }

pub fn delete(id: LevelId) {
  stored.read_levels_again()
  for erased in @my_levels.erased_by_delete(stored.levels, id) { stored.erase_level(erased) }
}

fn change<R: Owned>(make_change: pure fn(edit Shelf) -> R) -> R {
  stored.read_levels_again()
  before = copy @my_levels
  var after = copy before
  after.skip_to(Clock.now().ms(), Random.below(spread))
  result = make_change(edit after)
  for id, level in after.levels {
    if before.levels.get(id) != level { stored.put_level(id, level) }
  }

  result
}
