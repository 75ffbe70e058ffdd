// The editor, which takes the places of the scoreboard, the field and the controls.
import icons { Icon }

import ../made_bar { Rewards }
import ../rules/faults { faults_of }
import ../rules/made { Made }
import ./draft
import ./plan { Plan }
import ./settings { Settings }

pub view Editor(level: Made) {
  live faults = faults_of(level.layout)

  <div class="toolbar">
    <button disabled={not draft.can_undo} on.click={draft.take_back()}>
      <Icon name={icons.undo_2}/>"Undo"
    </button>
    <button class="primary" disabled={not @faults.is_empty()} on.click={draft.play()}>
      <Icon name={icons.play}/>"Play"
    </button>
  </div>
  <div class="stage"><Plan layout={level.layout}/></div>
  <p class="advice" class.alarm={not @faults.is_empty()} role="status">
    if not @faults.is_empty() {
      "{@faults.map(it => it.reason()).join(" ")} The level can't be played like that."
    }
  </p>
  <div class="settings">
    <Settings level={level}/>
    <div class="made-bar"><Rewards level={level}/></div>
  </div>
}
