// The figures that the player watches while a round goes on.
import icons { Icon }

import ./game
import ./rules/round { ticks_per_second }

pub view Scoreboard() {
  live home = game.round.world.home
  live marching = game.round.world.marching.size
  live drops = game.round.drops_left()
  live seconds = game.round.ticks_left().ceil_div(ticks_per_second)

  <dl class="scoreboard">
    <div class="home"><dt>"Home"</dt><dd id="home">"{@home}"</dd></div>
    <div><dt>"Marching"</dt><dd id="marching">"{@marching}"</dd></div>
    <div>
      <dt>"Drops"</dt>
      <dd class="drops">
        <span id="drops" class="sr-only">"{@drops}"</span>
        for i in 0..game.round.level.drops {
          <Icon name={icons.droplet} class.spent={i >= @drops}/>
        }
      </dd>
    </div>
    <div class.urgent={@seconds <= 10}><dt>"Time left"</dt><dd id="time">"{@seconds} s"</dd></div>
  </dl>
}
