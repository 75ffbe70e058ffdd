// Soft chimes as ants get home, which climb a scale as the nest fills.
import browser
import icons { Icon }
import storage

import ./game

live is_on = storage.slot("ant-mill.sound", true)

var audio: AudioContext? = none

// A browser allows sound only after a click or a key press, so call this for each of those. Some
// keys don't count, such as Shift, and then the wait here lasts until a press that does.
pub action wake() {
  restart if running

  if @audio is none and window.supports("AudioContext") { @audio = AudioContext() }
  context = @audio else return
  if context.state == :running { return }

  // The game goes on without sound if the device has none to give.
  await context.resume() catch _ {}
}

task chime_for_arrivals {
  run while @is_on.value
  restart on game.attempt

  loop {
    heard = game.round.world.home
    await until game.round.world.home != heard

    // The count can fall when a stroke is taken back, or a mill is set up again.
    if game.round.world.home < heard { continue }
    chime(pitch(game.round.world.home, game.round.world.starting))
    await sleep(130ms)
  }
}

// Two octaves of a pentatonic scale, in semitones above G.
const scale = [0, 2, 4, 7, 9, 12, 14, 16, 19, 21, 24]

// The note wanders by a step or two, so that a stream of ants makes a tune.
fn pitch(home: Int, starting: Int) -> F64 {
  semitones = scale[home * (scale.size - 3) / starting + home % 3]
  392.0 * (F64(semitones) / 12.0).exp2()
}

expect pitch(0, 150) == 392.0 and pitch(140, 140) == 1568.0

fn chime(frequency: F64) {
  context = @audio else return
  if context.state != :running { return }
  now = context.current_time
  tone = OscillatorNode(context, frequency: frequency, type: :sine)
  volume = GainNode(context)
  volume.gain.set_value_at_time(0.0, now)
  volume.gain.linear_ramp_to_value_at_time(0.05, now + 0.01)
  volume.gain.exponential_ramp_to_value_at_time(0.0005, now + 0.6)
  tone.connect(volume)
  volume.connect(context.destination)
  tone.start(now)
  tone.stop(now + 0.6)
}

pub view SoundSwitch() {
  <button
    class="ghost icon"
    aria-label="Sound"
    aria-pressed={@is_on.value}
    on.click={@is_on.set(not @is_on.value)}
  >
    <Icon name={if @is_on.value { icons.volume_2 } else { icons.volume_x }}/>
  </button>
}
