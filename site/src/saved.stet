// What lasts from one visit to the next.
import storage

import ./rules/level { Level }
import ./rules/made { Made }
import ./rules/outcome { Outcome }
import ./rules/progress { Best, Progress }
import ./rules/round { Round }
import ./rules/shelf { LevelId, Shelf }

live progress = storage.slot("ant-mill.progress", Progress {})

pub fn best(level: Level) -> Best { @progress.value.best(level.name) }

pub fn record(level: Level, outcome: Outcome) {
  latest = Best { stars: outcome.stars(), home: outcome.home }
  @progress.change(it => it.record(level.name, latest))
}

live kept = storage.slot("ant-mill.levels", Shelf())

pub live my_levels: Shelf = @kept.value

pub fn receive(level: Made) -> LevelId? { @kept.change(it => it.receive(level)) }

pub fn record_made(id: LevelId, round: Round) { @kept.change(it => it.record(id, round)) }

pub fn remove(id: LevelId) { @kept.change(it => it.remove(id)) }

pub fn add(level: Made) -> LevelId? { @kept.change(it => it.add(level)) }

pub fn revise(id: LevelId, version: Made) { @kept.change(it => it.revise(id, version)) }
