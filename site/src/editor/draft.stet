// The level that's in the editor, and its selected piece.
import ../rules/layout { Piece }
import ../rules/made { Made }
import ../rules/shelf { LevelId }
import ../saved
import ./history

pub var id: LevelId? = none

// The editor closes if its level is deleted.
pub live made: Made? = if @id is some(id) { saved.my_levels.levels.get(id) } else { none }
pub live is_open = @made is not none

// Once another tab has edited the level, Undo would erase its work, and the piece may have gone.
pub live is_current = @id is some(id) and @made is some(level) and history.is_current(id, level)

var picked: Piece? = none

pub live selected: Piece? = if @is_current { @picked } else { none }

pub fn select(piece: Piece?) { @picked = piece }

// Only opening.stet calls this, as a name that's being typed has to be finished first.
pub fn show(id: LevelId?) {
  @id = id
  @picked = none
}

// Every edit begins with this. If another tab has edited the level, this one goes on from there,
// with nothing to undo and nothing selected.
pub fn accept_other_tabs() {
  (some(open_id), some(level)) = (@id, @made) else return
  if @is_current { return }
  history.start_afresh(open_id, level)
  @picked = none
}

pub fn save(version: Made) {
  open_id = @id else return
  saved.revise(open_id, version)
  history.set_latest(open_id, version)
}
