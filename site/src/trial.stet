// A result: a row and a lift, and the first impact that they make.
import ./pulse { Pulse }
import ./setup { Setup }

pub data Trial { setup: Setup, pulse: Frozen<Pulse> }

// Swings a cradle of its own, which nobody sees or hears, as far as its first impact.
pub fn run(swung: Setup) -> Trial? {
  claim (result is none) == not swung.has_impact()
  claim if result is some(found) { found.setup == swung and found.pulse.balls == swung.balls }

  if not swung.has_impact() { return none }
  var cradle = swung.lifted()
  loop {
    if cradle.tick().first() is some(impact) {
      return Trial { setup: swung, pulse: Frozen.of(Pulse(impact)) }
    }

    if cradle.is_nearly_still() { panic("a lifted ball always reaches one that's hanging") }
  }
}
