import widgets/dialog
import widgets/toasts

import ./advice { Advice }
import ./controls { Controls }
import ./earlier_saves
import ./editor/draft
import ./editor/editor { Editor }
import ./field { Field }
import ./game
import ./level_picker { LevelPicker }
import ./my_levels { MyLevels }
import ./notes { Notes }
import ./results { Results, TrailPicture }
import ./rules/shelf { Shelf }
import ./scoreboard { Scoreboard }
import ./sound { SoundSwitch }
import ./stored

// Nothing is erased but what `erased_by_delete` gives, which is proved to change no other level.
claim before stored.erase_level(id) {
  any Shelf.erased_by_delete returned ids { ids.has(id) }
}

claim never uses earlier_saves.remove except [stored.erase_level]

view Page() {
  <main
    class="game dark"
    on.pointerup={sound.wake()}
    on.keydown={
      sound.wake()
      if not draft.is_open { controls.press_key(event) }
    }
  >
    <header>
      <h1>"Break the Ant Mill"</h1>
      <SoundSwitch/>
      <p>"Each ant is following the one in front, and none of them is going home."</p>
    </header>
    <LevelPicker/>
    if draft.made is some(level) { <Editor level={level}/> } else { <Playing/> }
    if my_levels.is_open { <MyLevels/> }
    <dialog.ConfirmDialog/>
    <toasts.ToastList/>
  </main>
}

view Playing() {
  task resume { game.resume() }

  <Scoreboard/>
  <div class="stage">
    if game.is_finished { <TrailPicture/> } else { <Field/> }
  </div>
  if game.is_finished {
    <Results/>
  } else {
    <Advice/>
    <Controls/>
    <Notes/>
  }
}
