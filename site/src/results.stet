// The end of a round: the count, the stars and the picture of the trails.
import browser
import icons { Icon }
import widgets/toasts

import ./chosen
import ./draw/trails
import ./game
import ./made_bar { MadeBar }
import ./rules/outcome { Goal, outcome_of }
import ./saved
import ./sharing
import ./still { keep_painted }

pub view TrailPicture() {
  <div class="field picture">
    <canvas
      id="trails"
      role="img"
      aria-label="The trail that each ant left"
      on.mount={keep_painted(element, pen => trails.draw(pen, game.round, game.tracks))}
    ></canvas>
  </div>
}

pub view Results() {
  live outcome = outcome_of(game.round)
  live best = (chosen.made?.best else saved.best(game.round.level)).home

  <section class="results" aria-label="Results">
    <h2 tabindex="-1" autofocus>{@outcome.headline()}</h2>
    <p id="summary">
      if @outcome.marching == 0 {
        "It took them {@outcome.seconds} seconds."
      } else if game.new_mills.is_empty() {
        "Time ran out with {@outcome.marching} still marching."
      } else {
        "Time ran out, and they had started another mill."
      }
      if @best > @outcome.home { " Your best is {@best}." }
    </p>
    if game.ended_outdated {
      <p class="alert warning">"This round wasn't kept, because another tab changed the level."</p>
    }
    <ul class="goals">
      for goal in Goal.all {
        <li class.met={@outcome.meets(goal)}>
          <Icon name={icons.star}/>
          <span class="sr-only">
            if @outcome.meets(goal) { "Earned: " } else { "Missed: " }
          </span>
          {goal.label}
        </li>
      }
    </ul>
    <div class="buttons">
      if chosen.next_index is some(next) {
        <button
          class="whole-row"
          class.primary={@outcome.stars() > 0}
          on.click={game.open(:built_in(next))}
        >
          "Next level"<Icon name={icons.arrow_right}/>
        </button>
      }
      <button class.primary={@outcome.stars() == 0} on.click={game.start_over()}>
        <Icon name={icons.rotate_ccw}/>if game.is_replay { "Try it yourself" } else { "Try again" }
      </button>
      <button on.click={game.watch(game.round.dabs)}>
        <Icon name={icons.play}/>"Watch replay"
      </button>
      if sharing.has_links {
        <button on.click={await sharing.copy_link()}><Icon name={icons.link}/>"Copy link"</button>
      }
      <button on.click={await save_picture()}><Icon name={icons.download}/>"Save picture"</button>
      <MadeBar/>
    </div>
    <p class="legend">
      <span class="home">"Got home"</span>
      <span class="lost">"Still out"</span>
      <span class="yours">"Your scent"</span>
    </p>
  </section>
}

fn save_picture() {
  name = "ant-mill-{game.round.level.name.lower_ascii().replace(" ", "-")}.png"
  if trails.poster(game.round, game.tracks) is some(canvas)
      and await canvas.blob("image/png") is some(png) {
    Files.download(File([png], name, type: "image/png"))
  } else {
    toasts.show("This browser couldn't make the picture.", kind: :error)
  }
}
