// Links that replay a round, or open a made level.
import browser
import router
import widgets/toasts

import ./chosen
import ./editor/draft
import ./game
import ./rules/made { Made }
import ./rules/parcel { Parcel, parcel_of }
import ./rules/recording { Recording }
import ./rules/stroke { Dab }
import ./saved

pub live has_links = chosen.made?.is_won() else true

pub fn copy_link() {
  query = if chosen.index is some(level) {
    "replay={Recording { level, dabs: game.round.dabs }.code()}"
  } else {
    made_query(chosen.made else return, game.round.dabs) else return
  }

  await copy_address(query, "Copied a link that replays this round.")
}

pub fn copy_level_link(level: Made) {
  await copy_address(made_query(level, none) else return, "Copied a link that opens this level.")
}

fn made_query(level: Made, replay: List<Dab>?) -> Text? {
  sent = try parcel_of(level, replay)
  "level={sent.code()}"
}

fn copy_address(query: Text, message: Text) {
  if await Clipboard.write("{window.location.origin}{window.location.pathname}?{query}") {
    toasts.show(message, kind: :success)
  } else {
    toasts.show("This browser wouldn't copy the link.", kind: :error)
  }
}

task open_link {
  code = router.query("replay") else return
  if recording.from_code(code) is some(shared) {
    game.open(:built_in(shared.level))
    game.watch(shared.dabs)
  } else {
    toasts.show("That replay link is damaged, or from another version of the game.", kind: :error)
  }

  // Once the player has moved on, a reload shouldn't bring the replay back.
  await until not game.is_replay or draft.is_open
  router.replace("?")
}

task open_level_link {
  code = level_code() else return
  if parcel.from_code(code) is some(sent) {
    game.open(:custom(sent.received(), saved.receive(sent.received())))
    opening = chosen.openings
    if sent.replay is some(dabs) {
      game.watch(dabs)
      await until not game.is_replay or draft.is_open
    } else {
      await until chosen.openings != opening or draft.is_open
    }
  } else {
    toasts.show(
      "That level link is damaged, can't be won, or is from another version of the game.",
      kind: :error,
    )
  }

  router.replace("?")
}

// A link can be cut short even before its code begins.
fn level_code() -> Text? {
  if router.url.cut('?').1 is some("l" | "le" | "lev" | "leve") {
    ""
  } else {
    router.query("level")
  }
}
