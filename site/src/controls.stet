// The buttons that run a round, and the keys that do the same.
import icons { Icon }
import widgets/shortcuts { Command }

import ./chosen
import ./clock
import ./game
import ./made_bar { MadeBar }
import ./strokes

type Control = pause | take_back | fast | restart | hint

const commands: List<Command<Control>> = [
  Command { id: :pause, label: "Pause", keys: "p" },
  Command { id: :take_back, label: "Take back", keys: "z" },
  Command { id: :fast, label: "Fast", keys: "f" },
  Command { id: :restart, label: "Restart", keys: "r" },
  Command { id: :hint, label: "Hint", keys: "h" },
]

var listener = shortcuts.Listener()

pub fn press_key(event: KeyEvent) {
  if not event.repeat and @listener.press(event, commands) is some(control) { run(control) }
}

fn run(control: Control) {
  match control {
    :pause => clock.toggle_pause()
    :take_back => strokes.take_back()
    :fast => clock.toggle_fast()
    :restart => game.start_over()
    :hint => chosen.toggle_hint()
  }
}

pub view Controls() {
  <div class="controls">
    <Button control={:pause} icon={icons.pause} is_on={clock.is_paused}/>
    <Button control={:take_back} icon={icons.undo_2} is_usable={game.can_take_back}/>
    <Button control={:fast} icon={icons.fast_forward} is_on={clock.is_fast}/>
    <Button control={:restart} icon={icons.rotate_ccw}/>
    <Button
      control={:hint}
      icon={icons.lightbulb}
      is_on={chosen.shows_hint}
      is_usable={not chosen.hint.is_empty()}
    />
    <MadeBar/>
  </div>
}

view Button(control: Control, icon: icons.Drawing, is_on: Bool? = none, is_usable: Bool = true) {
  command = commands.first_where(it => it.id == control) else return

  <button
    aria-label={command.label}
    aria-pressed={is_on}
    aria-keyshortcuts={command.keys}
    disabled={not is_usable}
    on.click={run(control)}
  >
    <Icon name={icon}/>{command.label}<kbd>{command.keys.upper_ascii()}</kbd>
  </button>
}
