// Rows that are worth a look, each with what to watch for.
import ./ball { Ball, Gap, Material }
import ./cradle { Row }
import ./lift { Lift }
import ./setup { Setup }
import ./units { grams_per_step }

pub data Experiment { key title: Text, lesson: Text, setup: Setup }

fn experiment(title: Str, lesson: Str, balls: Row, lift: Lift = Lift {}) -> Experiment {
  Experiment { title, lesson, setup: Setup { balls, lift: lift.fitted(balls) } }
}

fn hung(material: Material, grams: Int, gap: Gap = 0) -> Ball {
  Ball { material, weight: grams / grams_per_step, gap }
}

// The page opens with the first.
pub const all: List<Experiment> = [
  experiment(
    "Odds and ends",
    "The pulse gets through wood and rubber, splits on the heavy steel, and mostly dies in the clay.",
    [
      hung(:steel, 80),
      hung(:wood, 60),
      hung(:rubber, 60, gap: 3),
      hung(:steel, 300, gap: 3),
      hung(:clay, 300),
    ],
  ),
  experiment(
    "The classic",
    "One in, one out, but not quite. Touching balls share the squeeze, so the first one recoils a little.",
    List.filled(5, hung(:steel, 100)),
  ),
  experiment(
    "Two for two",
    "How does the row know to send two out? There are two pulses, and one follows the other.",
    List.filled(6, hung(:steel, 100, gap: 1)),
    lift: Lift { count: 2 },
  ),
  experiment(
    "The wall",
    "A ball eight times as heavy sends about half of the energy back the way it came.",
    [hung(:steel, 50), hung(:steel, 50), hung(:steel, 50), hung(:steel, 50), hung(:steel, 400)],
  ),
  experiment(
    "The whip",
    "Each ball hands nearly everything to a lighter one, and the last leaves more than twice as fast.",
    [400, 230, 130, 70, 40].map(grams => hung(:steel, grams, gap: 2)),
  ),
  experiment(
    "Rubber heart",
    "Rubber pushes so slowly that the last two steel balls leave together, as if they were one.",
    [
      hung(:steel, 100), hung(:steel, 100), hung(:rubber, 100), hung(:steel, 100),
      hung(:steel, 100),
    ],
  ),
  experiment(
    "Dead center",
    "Clay dents and hardly springs back. One lump turns over three quarters of the energy into heat.",
    [Material.steel, :steel, :clay, :steel, :steel].map(material => {
      hung(material, if material == :clay { 200 } else { 100 }, gap: 2)
    }),
  ),
  experiment(
    "The courier",
    "The small ball can’t carry much at once, so it rattles to and fro until it has delivered nearly all.",
    [hung(:steel, 400, gap: 3), hung(:steel, 20, gap: 3), hung(:steel, 400)],
  ),
]
