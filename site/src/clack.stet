// What an impact sounds like. Each contact clacks as it's squeezed hardest.
import ./ball { Material }
import ./pulse { Pulse }
import ./rattle { jolt }
import ./sampling { climax }

// The loudness runs from 0 to 1.
pub data Clack { material: Material, loudness: F64 }

// The clacks that come after one point in an impact's progress, up to and including another.
pub fn clacks_between(pulse: Pulse, from: F64, to: F64) -> List<Clack> {
  var clacks = List<Clack>()
  for contact, passage in pulse.passages {
    if passage.verdict() == :quiet or not (from < climax(pulse, contact) <= to) { continue }
    (left, right) = (pulse.balls[contact].material, pulse.balls[contact + 1].material)
    softer = if left.stiffness < right.stiffness { left } else { right }
    clacks.push(Clack {
      material: softer,
      loudness: min(jolt(pulse) * pulse.strength(contact).sqrt(), 1.0),
    })
  }

  clacks
}
