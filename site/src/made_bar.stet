// What a made level offers beside a round's own buttons.
import icons { Icon }

import ./chosen
import ./editor/opening
import ./game
import ./rules/made { Made }
import ./rules/stroke { Dab }
import ./rules/shelf { capacity }
import ./saved
import ./sharing

pub view MadeBar() {
  made = chosen.made else return

  <div class="made-bar">
    <button class="whole-row" on.click={_ = opening.open(made, chosen.kept_id)}>
      <Icon name={icons.pencil}/>if made.is_received { "Edit a copy" } else { "Edit" }
    </button>
    if chosen.is_outdated {
      <p>"This level has changed. Your next try will be on its new version."</p>
    } else {
      <Rewards level={made} on.watch={game.watch(value)}/>
    }
    if chosen.kept_id is none and saved.my_levels.is_full() {
      <p>
        "My levels is full, so this level isn't kept. Delete one of the {capacity}, and open its link again."
      </p>
    } else if chosen.kept_id is none {
      <p>"This level isn't in My levels. Open its link to keep it."</p>
    }
  </div>
}

// What winning a level has brought, or what's needed to win it.
pub view Rewards(level: Made, on.watch: List<Dab>) {
  if level.solution is some(dabs) {
    <button on.click={on.watch(dabs)}><Icon name={icons.eye}/>"Watch solution"</button>
    <button on.click={await sharing.copy_level_link(level)}>
      <Icon name={icons.send}/>"Copy level link"
    </button>
  } else {
    <p>"To get a hint and a link, play this level and get nine in ten home."</p>
  }
}
