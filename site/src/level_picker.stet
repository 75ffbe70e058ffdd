// A button for each level, under the name of the one that's open.
import ./chosen
import ./editor/draft
import ./editor/opening
import ./game
import ./my_levels
import ./rules/levels { LevelIndex, levels }
import ./saved
import ./star_row { StarRow }

pub view LevelPicker() {
  <nav aria-label="Levels">
    <p id="level">
      if draft.is_open {
        <span>"Editing"</span>" "
      } else if chosen.index is some(index) {
        <span>"Level {index + 1}"</span>" "
      }
      {draft.made?.name else game.round.level.name}
    </p>
    <button class="small" on.click={my_levels.open()}>"My levels"</button>
    <div class="levels">
      for index, level in levels key index {
        stars = saved.best(level).stars
        <button
          title="{level.name}: {stars} of 3 stars"
          aria-label="Level {index + 1}, {level.name}"
          aria-current={index == chosen.index and not draft.is_open}
          on.click={open_level(index)}
        >
          "{index + 1}"
          <small><StarRow earned={stars}/></small>
        </button>
      }
    </div>
  </nav>
}

fn open_level(index: LevelIndex) {
  opening.close()
  game.open(:built_in(index))
}
