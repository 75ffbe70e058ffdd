// The level that's in the editor. Each edit is saved at once.
import extra/undo
import widgets/dialog
import widgets/toasts

import ../chosen
import ../game
import ../rules/faults { is_playable }
import ../rules/layout { Layout, Name, Piece, layout_of, plain_field }
import ../rules/made { Made }
import ../rules/shelf { LevelId }
import ../saved
import ../stored

pub var id: LevelId? = none

// The editor closes if its level is deleted.
pub live made: Made? = if @id is some(id) { saved.my_levels.levels.get(id) } else { none }
pub live is_open = @made is not none

// A level's earlier versions, and the one that this tab left it as.
data Edits { history: undo.History<Made>, latest: Made }

var edits = Map<LevelId, Edits>()
var picked: Piece? = none

// What's in the name's field while it's being typed, which may not be a name yet.
pub data Typing { text: Text, before: Name }

pub var typing: Typing? = none

// Once another tab has edited the level, Undo would erase its work, and the piece may have gone.
live is_current = @id is some(id)
  and @made is some(level)
  and @edits.get(id) is some(it)
  and it.latest.is_same_level(level)

pub live selected: Piece? = if @is_current { @picked } else { none }

pub live can_undo = (@typing is some(typing) and typing.before != @made?.name)
  or (@is_current and @id is some(id) and @edits.get(id) is some(it) and it.history.can_undo())

pub fn start_plain() -> Bool { start("My level", plain_field) }

// Copies the level that's on the screen.
pub fn start_copy() -> Bool {
  if (@made else chosen.made) is some(original) { return start(original.name, original.layout) }
  level = game.round.level
  start(level.name, layout_of(level) else panic("{level.name} is outside the editor's limits"))
}

// These return false, and say why, if there's no room for another level.
fn start(name: Name, layout: Layout) -> Bool {
  added = saved.add(Made { name, layout }) else {
    say_full()
    return false
  }

  show(added)
  true
}

// Another tab may have taken the last place a moment before.
task give_way {
  run while @id is some(id) and saved.turned_away.has(id)

  say_full()
  close()
}

fn say_full() {
  toasts.show("There's no room for another level. Delete one from My levels first.", kind: :error)
}

pub fn open(level: Made, kept_as: LevelId?) -> Bool {
  if level.is_received or kept_as is none { return start(level.name, level.layout) }
  show(kept_as)
  true
}

pub fn close() { show(none) }

fn show(level: LevelId?) {
  finish_typing()
  @id = level
  @picked = none
}

pub fn play() {
  level = @made else return
  if not is_playable(level.layout) { return }
  game.open(:custom(level, @id))
  close()
}

// Makes one edit, and selects a piece. If nothing has changed, there's nothing lost or to undo.
pub fn change(layout: Layout, select: Piece?) {
  finish_typing()
  before = @made else return
  catch_up()
  if layout != before.layout {
    remember(before)
    save(Made { name: before.name, layout })
  }

  @picked = select
}

pub fn type_name(text: Text) {
  level = @made else return
  before = @typing?.before else level.name
  catch_up()
  save(Made { ..level, name: Name.of(text.trim()) else before })
  @typing = Typing { text, before }
}

// All that was typed is one edit.
pub fn finish_typing() {
  before = @typing.take()?.before else return
  if @made is some(level) and level.name != before { remember(Made { ..level, name: before }) }
}

pub action take_back() {
  skip if running

  finish_typing()
  stored.read_levels_again()
  catch_up()
  if undo_warning() is some(detail) {
    asked_about = @id
    question = "Undo this edit, and lose your win?"
    if not await dialog.confirm(
      question,
      detail: detail,
      accept: "Undo anyway",
      is_destructive: true,
    ) {
      return
    }

    // Another tab may have deleted or edited the level while the question was up.
    if @id != asked_about { return }
    catch_up()
  }

  var level = copy (@made else return)
  if edit @edits.get(@id else return) is some(it) { it.history.undo(edit level) }
  save(level)
  @picked = none
}

// There's no redo, so this says what would go if Undo would take away the level's solution.
fn undo_warning() -> Text? {
  level = try @made
  if not level.is_won() { return none }
  var history = copy (try @edits.get(try @id)).history
  var earlier = copy level
  history.undo(edit earlier)
  if earlier.layout == level.layout { return none }
  loss = "The level's solution, stars and link go, and this can't be undone."
  if earlier.is_won() { "{loss} It gets back those that it had before the edit." } else { loss }
}

fn catch_up() {
  (some(open_id), some(level)) = (@id, @made) else return
  if @is_current { return }
  @edits[open_id] = Edits { history: undo.History<Made>.new(), latest: level }
  @picked = none
}

fn remember(version: Made) {
  if edit @edits.get(@id else return) is some(it) { it.history.record(version) }
}

fn save(version: Made) {
  open_id = @id else return
  saved.revise(open_id, version)
  if edit @edits.get(open_id) is some(it) { it.latest = version }
}
