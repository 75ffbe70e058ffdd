// Opening the editor on a level or a new one, and closing it.
import widgets/toasts

import ../chosen
import ../rules/layout { Layout, Name, layout_of, plain_field }
import ../rules/made { Made }
import ../rules/shelf { LevelId }
import ../saved
import ./draft
import ./naming

// These three return false, and say why, if there's no room for another level.
pub fn start_plain() -> Bool { start("My level", plain_field) }

// Copies the level that's on the screen.
pub fn start_copy() -> Bool {
  if (draft.made else chosen.made) is some(original) {
    return start(original.name, original.layout)
  }

  level = chosen.level()
  start(level.name, layout_of(level) else panic("{level.name} is outside the editor's limits"))
}

// Only a level of the player's own is edited in place. Any other is copied.
pub fn open(level: Made, kept_as: LevelId?) -> Bool {
  if level.is_received or kept_as is none { return start(level.name, level.layout) }
  show(kept_as)
  true
}

pub fn close() { show(none) }

fn start(name: Name, layout: Layout) -> Bool {
  added = saved.add(Made { name, layout }) else {
    say_full()
    return false
  }

  show(added)
  true
}

fn show(id: LevelId?) {
  naming.finish()
  draft.show(id)
}

// Another tab may have taken the last place a moment before.
task give_way {
  run while draft.id is some(id) and saved.turned_away.has(id)

  say_full()
  close()
}

fn say_full() {
  toasts.show("There's no room for another level. Delete one from My levels first.", kind: :error)
}
