// Plays the clacks, once the person has turned sound on.
import browser
import icons { Icon }
import ./ball { Material }
import ./clack { Clack, clacks_between }
import ./desk
import ./player { SlowMotion }

// A browser allows sound only after a click or a key press, so this is made when it's turned on.
var audio: AudioContext? = none
var is_on = false
var heard_to: SlowMotion? = none

pub fn toggle() {
  if @audio is none and window.supports("AudioContext") { @audio = AudioContext() }
  @is_on = not @is_on
}

task in_slow_motion {
  restart on desk.slow_motion

  earlier = replace(edit @heard_to, desk.slow_motion)
  (some(from), some(to)) = (earlier, desk.slow_motion) else return
  if from.index == to.index { play_part(to.index, from.progress, to.progress) }
}

task at_full_speed {
  restart on desk.records.size

  if desk.slow_motion is none and not desk.records.is_empty() {
    play_part(desk.records.size - 1, 0.0, 1.0)
  }
}

fn play_part(index: Int, from: F64, to: F64) {
  context = @audio else return
  if not @is_on { return }
  clacks = clacks_between(desk.records[index].pulse, from, to)
  for clack in clacks {
    play(context, Clack { ..clack, loudness: clack.loudness / F64(clacks.size) })
  }
}

// A material's pitch in hertz, and how many seconds it rings for.
table voice(material: Material) -> (F64, F64) {
  :steel  => (2900.0, 0.07)
  :wood   => (850.0, 0.06)
  :rubber => (210.0, 0.14)
  :clay   => (110.0, 0.07)
}

// Overtones that aren't whole multiples make a knock, where whole ones would make a note.
fn play(context: AudioContext, clack: Clack) {
  (pitch, seconds) = voice(clack.material)
  now = context.current_time
  for overtone in [1.0, 1.59, 2.41] {
    tone = OscillatorNode(context, frequency: pitch * overtone)
    volume = GainNode(context)
    volume.gain.set_value_at_time(0.4 * clack.loudness / overtone, now)
    volume.gain.exponential_ramp_to_value_at_time(0.0001, now + seconds)
    tone.connect(volume)
    volume.connect(context.destination)
    tone.start(now)
    tone.stop(now + seconds)
  }
}

pub view SoundButton() {
  <button class="small ghost" aria-pressed={@is_on} on.click={toggle()}>
    <Icon name={if @is_on { icons.volume_2 } else { icons.volume_x }}/>"Sound"
  </button>
}
