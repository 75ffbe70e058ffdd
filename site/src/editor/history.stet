// Each level's earlier versions, which Undo goes back through until the page is reloaded.
import extra/undo

import ../rules/made { Made }
import ../rules/shelf { LevelId }

var histories = Map<LevelId, undo.History<Made>>()

pub fn remember(id: LevelId, version: Made) {
  @histories.get_or_insert(id, undo.History<Made>.new()).record(version)
}

pub fn forget(id: LevelId) { _ = @histories.swap_remove(id) }

pub fn has_step(id: LevelId) -> Bool { @histories.get(id)?.can_undo() == true }

// A step back that hasn't been taken yet: the version that it goes to, and the history that's left.
pub type Step { id: LevelId, pub readonly version: Made, rest: undo.History<Made> }

pub fn step_back(id: LevelId, from: Made) -> Step? {
  var step = Step { id, version: from, rest: try @histories.get(id) }
  if step.rest.undo(edit step.version) { step } else { none }
}

pub fn take_step(step: Step) { @histories[step.id] = step.rest }
