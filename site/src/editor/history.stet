// Each level's earlier versions, which Undo goes back through until the page is reloaded.
import extra/undo

import ../rules/made { Made }
import ../rules/shelf { LevelId }

// `latest` is the version that this tab left the level as.
data History { earlier: undo.History<Made>, latest: Made }

var histories = Map<LevelId, History>()

// Whether a level is as this tab left it, whatever has been earned on it since.
pub fn is_current(id: LevelId, level: Made) -> Bool {
  @histories.get(id) is some(it) and it.latest.is_same_level(level)
}

pub fn start_afresh(id: LevelId, level: Made) {
  @histories[id] = History { earlier: undo.History<Made>.new(), latest: level }
}

pub fn set_latest(id: LevelId, version: Made) {
  if edit @histories.get(id) is some(it) { it.latest = version }
}

pub fn remember(id: LevelId, version: Made) {
  if edit @histories.get(id) is some(it) { it.earlier.record(version) }
}

pub fn has_step(id: LevelId) -> Bool { @histories.get(id) is some(it) and it.earlier.can_undo() }

// A step back that hasn't been taken yet: the version that it goes to, and those that are left.
pub type Step { id: LevelId, pub readonly version: Made, rest: undo.History<Made> }

pub fn step_back(id: LevelId, from: Made) -> Step? {
  var step = Step { id, version: from, rest: try @histories.get(id)?.earlier }
  if step.rest.undo(edit step.version) { step } else { none }
}

pub fn take_step(step: Step) {
  if edit @histories.get(step.id) is some(it) { it.earlier = step.rest }
}
