// Plays the clacks, once the person has turned sound on.
import icons { Icon }
import ./clack { Clack }
import ./speaker { Speaker }

var is_on = false

pub fn toggle() {
  Speaker.wake()
  @is_on = not @is_on
}

pub fn play(clacks: [Clack]) {
  if not @is_on { return }
  for clack in clacks { Speaker.play(clack) }
}

pub view SoundButton() {
  <button class="small ghost" aria-pressed={@is_on} on.click={toggle()}>
    <Icon name={if @is_on { icons.volume_2 } else { icons.volume_x }}/>"Sound"
  </button>
}
