// Links that replay a round.
import browser
import router
import widgets/toasts

import ./game
import ./rules/recording

pub fn copy_link() {
  link = "{window.location.origin}{window.location.pathname}?replay={game.recording().code()}"
  if await Clipboard.write(link) {
    toasts.show("Copied a link that replays this round.", kind: :success)
  } else {
    toasts.show("This browser wouldn't copy the link.", kind: :error)
  }
}

task open_link {
  code = router.query("replay") else return
  if recording.from_code(code) is some(shared) {
    game.open_level(shared.level)
    game.watch(shared.dabs)
  } else {
    toasts.show("That replay link is damaged, or from another version of the game.", kind: :error)
  }

  // Once the player has moved on, a reload shouldn't bring the replay back.
  await until not game.is_replay
  router.replace("?")
}
