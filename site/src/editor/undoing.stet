// Undo, and the question that it asks before it takes away a level's solution.
import widgets/dialog

import ../rules/made { Made }
import ../stored
import ./draft
import ./history
import ./naming

pub live can_undo =
  naming.has_renamed or (draft.is_current and draft.id is some(id) and history.has_step(id))

pub action undo() {
  skip if running

  naming.finish()
  stored.read_levels_again()
  draft.accept_other_tabs()
  (some(id), some(level)) = (draft.id, draft.made) else return
  step = history.step_back(id, level) else return
  if level.is_won() and step.version.layout != level.layout {
    if not await agrees_to_lose_win(step.version) { return }

    // Another tab may have deleted or edited the level while the question was up.
    if draft.id != id or not draft.is_current { return draft.accept_other_tabs() }
  }

  history.take_step(step)
  draft.save(step.version)
  draft.select(none)
}

// There's no redo, so this says what would go.
fn agrees_to_lose_win(earlier: Made) -> Bool {
  var detail = "The level's solution, stars and link go, and this can't be undone."
  if earlier.is_won() {
    detail.add(" It gets back those that it had before the edit.")
  }

  await dialog.confirm(
    "Undo this edit, and lose your win?",
    detail: detail,
    accept: "Undo anyway",
    is_destructive: true,
  )
}
