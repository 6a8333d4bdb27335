// Plays the clacks, once the person has turned sound on.
import icons { Icon }
import ./clack { Clack, clacks_between }
import ./desk
import ./player { SlowMotion }
import ./speaker { Speaker }

var is_on = false
var heard_to: SlowMotion? = none

pub fn toggle() {
  Speaker.wake()
  @is_on = not @is_on
}

task in_slow_motion {
  restart on desk.slow_motion

  earlier = replace(edit @heard_to, desk.slow_motion)
  (some(from), some(to)) = (earlier, desk.slow_motion) else return
  if from.index == to.index { play_part(to.index, from.progress, to.progress) }
}

task at_full_speed {
  restart on desk.records.size

  if desk.slow_motion is none and not desk.records.is_empty() {
    play_part(desk.records.size - 1, 0.0, 1.0)
  }
}

fn play_part(index: Int, from: F64, to: F64) {
  if not @is_on { return }
  clacks = clacks_between(desk.records[index].pulse, from, to)
  for clack in clacks {
    Speaker.play(Clack { ..clack, loudness: clack.loudness / F64(clacks.size) })
  }
}

pub view SoundButton() {
  <button class="small ghost" aria-pressed={@is_on} on.click={toggle()}>
    <Icon name={if @is_on { icons.volume_2 } else { icons.volume_x }}/>"Sound"
  </button>
}
