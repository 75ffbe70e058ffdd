// Values in the browser's storage, each under a key of its own, so that saving one can't erase
// another. They're read and written at once, where `storage.records` would have the page wait.
import json { Json }
import storage
import widgets/toasts

pub helper keyed<T: Json + Copy + Owned>(prefix: Str) {
  // These go by name, which is the rest of the key. What the browser has refused to save is held
  // here, and tried again at the next save.
  var texts = texts_under(prefix)
  var unsaved = Map<Text, Text?>()
  var saves = 0

  // One that can't be read is left out.
  pub live all: Map<Text, T> = {
    var values = Map<Text, T>()
    for name in Set.of(@texts.keys() + @unsaved.keys()) {
      text = (if @unsaved.has(name) { @unsaved[name] } else { @texts[name] }) else continue
      values[name] = json.try_decode<T>(text) else continue
    }

    values
  }

  live other_tabs = storage.watch(prefix, on.outside_change: read_again())

  task say_unsaved {
    run while not @unsaved.is_empty()
    restart on @saves

    message = "Your changes couldn't be saved on this device."
    _ = await toasts.show_with_button(message, "OK", kind: :error, duration: 0s)
  }

  pub fn read_again() {
    (before, now) = (copy @texts, texts_under(prefix))
    if now == before { return }

    // What another tab has saved since stands.
    @unsaved.retain((name, _) => now.get(name) == before.get(name))
    @texts = now
  }

  // None removes it.
  pub fn set(name: Text, value: T?) {
    @unsaved[name] = value.map(it => json.encode(it))
    for waiting, text in copy @unsaved {
      if Storage.set(:local, "{prefix}{waiting}", text) { _ = @unsaved.swap_remove(waiting) }
    }

    @saves += 1
    read_again()
  }
}

fn texts_under(prefix: Str) -> Map<Text, Text> {
  var texts = Map<Text, Text>()
  for key in Storage.keys(:local) {
    name = key.strip_prefix(prefix) else continue
    texts[name] = Storage.get(:local, key) else continue
  }

  texts
}
