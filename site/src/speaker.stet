// Makes the sound of a clack. It's a port, so that a test can hear what's played.
import browser
import ./ball { Material }
import ./clack { Clack }

pub port Speaker {
  // A browser allows sound only after a click or a key press, so call this from one.
  wake()
  play(clack: Clack)
}

var audio: AudioContext? = none

pub data WebAudio {}

pub WebAudio is Speaker {
  fn wake(self) { open() }

  fn play(self, clack: Clack) { knock(clack) }
}

fn open() {
  if @audio is none and window.supports("AudioContext") { @audio = AudioContext() }
}

// A material's pitch in hertz, and how many seconds it rings for.
table voice(material: Material) -> (F64, F64) {
  :steel  => (2900.0, 0.07)
  :wood   => (850.0, 0.06)
  :rubber => (210.0, 0.14)
  :clay   => (110.0, 0.07)
}

// Overtones that aren't whole multiples make a knock, where whole ones would make a note.
fn knock(clack: Clack) {
  context = @audio else return
  (pitch, seconds) = voice(clack.material)
  now = context.current_time
  for overtone in [1.0, 1.59, 2.41] {
    tone = OscillatorNode(context, frequency: pitch * overtone)
    volume = GainNode(context)
    volume.gain.set_value_at_time(0.4 * clack.loudness / overtone, now)
    volume.gain.exponential_ramp_to_value_at_time(0.0001, now + seconds)
    tone.connect(volume)
    volume.connect(context.destination)
    tone.start(now)
    tone.stop(now + seconds)
  }
}
