// What a made level offers beside a round's own buttons.
import icons { Icon }

import ./game
import ./rules/shelf { capacity }
import ./saved
import ./sharing

pub const how_to_win = "To get a hint and a link, play this level and get nine in ten home."

pub view MadeBar() {
  made = game.made else return

  <div class="made-bar">
    if made.solution is some(dabs) {
      <button on.click={game.watch(dabs)}><Icon name={icons.eye}/>"Watch solution"</button>
      <button on.click={await sharing.copy_level_link()}>
        <Icon name={icons.send}/>"Copy level link"
      </button>
    } else {
      <p>{how_to_win}</p>
    }
    if game.kept_id is none and saved.my_levels.is_full() {
      <p>
        "My levels is full, so this level isn't kept. Delete one of the {capacity}, and open its link again."
      </p>
    } else if game.kept_id is none {
      <p>"This level isn't in My levels. Open its link to keep it."</p>
    }
  </div>
}
