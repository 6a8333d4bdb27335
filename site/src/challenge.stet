// Things to aim for, each of which is judged on a swing's first impact.
import ./ball { Material }
import ./ledger { Body }
import ./pulse { Pulse }
import ./totals { Totals }
import ./trial { Trial }

pub table Challenge | title: Str         | goal: Str {
  echo              | "Return to sender" | "Have at least 75% of the energy come back."
  thud              | "Thud"             | "Turn at least 90% of it into heat."
  halves            | "Fifty–fifty"      | "Have at least 48% go on, and at least 48% come back."
  whip              | "Crack the whip"   | "Send a ball off at three times the speed that came in."
  team              | "Mixed team"       | "Have a ball of each material take part, and at least 80% go on."
}

pub fn Challenge.is_met_by(self, tried: Trial) -> Bool {
  claim if tried.setup.lift.ends == :both { not result }

  // Every material has to be in the impact, and not just in the row.
  spec pulse = tried.pulse.value
  claim if self == :team and tried.setup.lift.ends != :both {
    result
      == (Totals(pulse).onward >= 80 and every material: Material {
        any i, ball in pulse.balls { ball.material == material and pulse.takes_part[i] }
      })
  }

  // Two hands would make some of them too easy.
  tried.setup.lift.ends != :both and @is_shown_by(tried.pulse.value)
}

fn Challenge.is_shown_by(self, pulse: Pulse) -> Bool {
  totals = Totals(pulse)
  match self {
    :echo => totals.back >= 75
    :thud => totals.heat >= 90
    :halves => totals.onward >= 48 and totals.back >= 48
    :whip => top_speed(pulse.after) >= 3 * top_speed(pulse.before)
    :team => totals.onward >= 80 and squeezes_every_material(pulse)
  }
}

fn top_speed(bodies: [Body]) -> Int { bodies.map(body => body.velocity.abs()).max() else 0 }

fn squeezes_every_material(pulse: Pulse) -> Bool {
  Material.all.all(material => {
    pulse.balls.size.any_below(i => pulse.takes_part[i] and pulse.balls[i].material == material)
  })
}
