// The list of the levels that the player has made or been sent.
import icons { Icon }
import widgets/dialog

import ./chosen
import ./editor/opening
import ./game
import ./rules/faults { is_playable }
import ./rules/made { Made }
import ./rules/shelf { LevelId, capacity }
import ./saved
import ./star_row { StarRow }

pub var is_open = false

pub fn open() { @is_open = true }

pub view MyLevels() {
  live levels = saved.my_levels.levels

  <dialog.Dialog aria-labelledby="my-levels" on.close={@is_open = false}>
    <header>
      <h2 id="my-levels">"My levels " <small>"{@levels.size} of {capacity}"</small></h2>
      <button class="ghost icon" aria-label="Close" on.click={@is_open = false}>
        <Icon name={icons.x}/>
      </button>
    </header>
    <div class="row">
      <button class="primary" on.click={@is_open = not opening.start_plain()}>
        <Icon name={icons.plus}/>"New level"
      </button>
      <button on.click={@is_open = not opening.start_copy()}>
        <Icon name={icons.files}/>"Copy this level"
      </button>
    </div>
    if saved.my_levels.is_full() {
      <p class="alert warning">"My levels is full. Delete one to make room for another."</p>
    } else if @levels.is_empty() {
      <p class="empty">"The levels that you make or are sent will be kept here."</p>
    }
    <ul class="list" tabindex="-1">
      for id, level in @levels key id { <Row id={id} level={level}/> }
    </ul>
  </dialog.Dialog>
}

view Row(id: LevelId, level: Made) {
  live can_play = is_playable(level.layout)
  live standing = if level.is_received {
    "Received"
  } else if level.is_won() {
    "Won"
  } else if @can_play {
    "Not won yet"
  } else {
    "Can't be played yet"
  }

  <li>
    <div class="about">
      <strong>{level.name}</strong>
      <small>
        <span class="stars" role="img" aria-label="{level.best.stars} of 3 stars">
          <StarRow earned={level.best.stars}/>
        </span>
        <span class="standing">
          {@standing}
          if level.best.home > 0 { " · best {level.best.home} home" }
        </span>
      </small>
    </div>
    <div class="actions">
      <button
        class="small"
        aria-label="Play {level.name}"
        disabled={not @can_play}
        on.click={play(id, level)}
      >
        "Play"
      </button>
      <button
        class="small"
        aria-label="Edit {level.name}"
        on.click={@is_open = not opening.open(level, id)}
      >
        "Edit"
      </button>
      <button
        class="small ghost"
        aria-label="Delete {level.name}"
        on.click={await delete(id, level.name)}
      >
        "Delete"
      </button>
    </div>
  </li>
}

fn play(id: LevelId, level: Made) {
  opening.close()
  game.open(:custom(level, id))
  @is_open = false
}

fn delete(id: LevelId, name: Text) {
  detail = "Its best result goes too, and this can't be undone."
  if await dialog.confirm(
    "Delete “{name}”?",
    detail: detail,
    accept: "Delete",
    is_destructive: true,
  ) {
    if chosen.kept_id == id { game.open(chosen.first_unwon()) }
    saved.delete(id)
  }
}
