// What lasts from one visit to the next.
import storage

import ./rules/level { Level }
import ./rules/outcome { Outcome }
import ./rules/progress { Best, Progress }

live progress = storage.slot("ant-mill.progress", Progress {})

pub fn best(level: Level) -> Best { @progress.value.best(level.name) }

pub fn record(level: Level, outcome: Outcome) {
  latest = Best { stars: outcome.stars(), home: outcome.home }
  @progress.change(it => it.record(level.name, latest))
}
