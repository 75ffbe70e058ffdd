// A button for each level, under the name of the one that's open.
import ./game
import ./my_levels
import ./rules/levels { levels }
import ./saved

pub view LevelPicker() {
  <nav aria-label="Levels">
    <p id="level">
      if game.level_index is some(index) { <span>"Level {index + 1}"</span>" " }
      {game.round.level.name}
    </p>
    <button class="small" on.click={my_levels.open()}>"My levels"</button>
    <div class="levels">
      for index, level in levels key index {
        stars = saved.best(level).stars
        <button
          title="{level.name}: {stars} of 3 stars"
          aria-label="Level {index + 1}, {level.name}"
          aria-current={index == game.level_index}
          on.click={game.open_level(index)}
        >
          "{index + 1}"
          <small><b>{"★".repeat(stars)}</b>{"★".repeat(3 - stars)}</small>
        </button>
      }
    </div>
  </nav>
}
