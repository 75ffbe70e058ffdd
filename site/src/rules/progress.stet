// The best that the player has done on each level, which is kept in their browser.
import json { Json }

import ./outcome { Stars }

pub data Best { stars: Stars = 0, home: Size = 0 }
pub Best is Json { is_saved = true }

// Levels go by name, so that putting them in another order doesn't move anyone's stars.
pub data Progress { bests: Map<Text, Best> = Map() }
pub Progress is Json

pub fn Progress.best(self, level: Str) -> Best { @bests.get(level) else Best {} }

pub fn Progress.record(edit self, level: Str, latest: Best) {
  claim @best(level).stars == max(old @best(level).stars, latest.stars)
  claim @best(level).home == max(old @best(level).home, latest.home)

  // A round never takes away what was earned on another level.
  claim every name, earlier in old @bests { name == level or @best(name) == earlier }

  best = @best(level)
  @bests[level] = Best { stars: max(best.stars, latest.stars), home: max(best.home, latest.home) }
}
