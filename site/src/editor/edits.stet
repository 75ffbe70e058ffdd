// An edit to a level's pieces, drops or time, which is saved at once.
import ../rules/layout { Layout, Piece }
import ../rules/made { Made }
import ./draft
import ./history
import ./naming

// Makes one edit, and selects a piece. If nothing has changed, there's nothing lost or to undo.
pub fn change(layout: Layout, select: Piece?) {
  naming.finish()
  (some(id), some(before)) = (draft.id, draft.made) else return
  draft.accept_other_tabs()
  if layout != before.layout {
    history.remember(id, before)
    draft.save(Made { name: before.name, layout })
  }

  draft.select(select)
}
