import icons { Icon }
import widgets/toasts

import ./advice { Advice }
import ./field { Field }
import ./game
import ./level_picker { LevelPicker }
import ./results { Results, TrailPicture }
import ./scoreboard { Scoreboard }

view Page() {
  <main class="game dark">
    <header>
      <h1>"Break the Ant Mill"</h1>
      <p>"Each ant is following the one in front, and none of them is going home."</p>
    </header>
    <LevelPicker/>
    <Scoreboard/>
    if game.is_finished {
      <Results/>
    } else {
      <Advice/>
      <div class="controls">
        <button on.click={game.start_over()}><Icon name={icons.rotate_ccw}/>"Restart"</button>
        <button aria-pressed={game.shows_hint} on.click={game.toggle_hint()}>
          <Icon name={icons.lightbulb}/>"Hint"
        </button>
      </div>
    }
    <div class="stage">
      if game.is_finished { <TrailPicture/> } else { <Field/> }
    </div>
    <toasts.ToastList/>
  </main>
}
