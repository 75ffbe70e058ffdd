// The editor, which takes the places of the scoreboard, the field and the controls.
import icons { Icon }

import ../game
import ../made_bar { Rewards }
import ../rules/editing { Tool }
import ../rules/faults { faults_of, is_playable, reasons_for }
import ../rules/made { Made }
import ../rules/stroke { Dab }
import ./draft
import ./opening
import ./plan { Plan }
import ./selection { Selection }
import ./settings { Settings }
import ./tools
import ./undoing

table tool_label(tool: Tool) -> Str {
  :move   => "Move"
  :mill   => "Mill"
  :root   => "Root"
  :puddle => "Puddle"
}

table tool_advice(tool: Tool) -> Str {
  :move   => "Drag a piece to move it, or tap one to change or remove it."
  :mill   => "Tap where the middle of a new mill should be."
  :root   => "Drag to draw a root, from its thick end to its tip."
  :puddle => "Drag to draw a puddle. Scent fades fast on the damp ground round it."
}

pub view Editor(level: Made) {
  live faults = faults_of(level.layout)

  <div class="toolbar">
    for tool in Tool.all {
      <button aria-pressed={tool == tools.tool} on.click={tools.choose(tool)}>
        <Icon name={if tool == :move { icons.move } else { icons.plus }}/>{tool_label(tool)}
      </button>
    }
    <button disabled={not undoing.can_undo} on.click={tools.undo()}>
      <Icon name={icons.undo_2}/>"Undo"
    </button>
    <button class="primary" disabled={not @faults.is_empty()} on.click={play()}>
      <Icon name={icons.play}/>"Play"
    </button>
  </div>
  <div class="stage"><Plan layout={level.layout}/></div>
  <p class="advice" class.alarm={not @faults.is_empty()} role="status">
    if not @faults.is_empty() {
      "{reasons_for(@faults).join(" ")} The level can't be played like that."
    } else if tools.is_keyed {
      "Move with the arrows, and press Enter to finish. Escape cancels it."
    } else if tools.place is not none {
      "Move with the arrows, or finely with Shift. Enter picks up or adds a piece, and Delete removes one."
    } else {
      {tool_advice(tools.tool)}
    }
  </p>
  <div class="settings">
    <Selection layout={level.layout}/>
    <Settings level={level}/>
    <div class="made-bar"><Rewards level={level} on.watch={watch(value)}/></div>
  </div>
}

fn play() {
  level = draft.made else return
  if not is_playable(level.layout) { return }
  game.open(:custom(level, draft.id))
  opening.close()
}

fn watch(solution: List<Dab>) {
  play()
  game.watch(solution)
}
