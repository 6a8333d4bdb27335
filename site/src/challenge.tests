import ./cradle { Row }
import ./experiments
import ./lift { Lift }
import ./samples { clay, first_pulse, rubber, steel, wood }
import ./setup { Setup }

fn tried(swung: Setup) -> Trial { Trial { setup: swung, pulse: Frozen.of(first_pulse(swung)) } }

fn met_by(balls: Row, lift: Lift = Lift {}) -> List<Challenge> {
  found = tried(Setup { balls, lift })
  Challenge.all.filter(challenge => challenge.is_met_by(found))
}

test "every challenge can be met" {
  expect met_by([steel(20), steel(400)]) == [:echo]
  expect met_by([steel(20), clay(400)]) == [:thud]
  expect met_by([steel(70), steel(400)]) == [:halves]
  expect met_by([400, 220, 120, 70, 40, 20].map(grams => steel(grams, gap: 2))) == [:whip]
  expect met_by([steel(400), rubber(200), wood(60), clay(20)]) == [:team]
}

test "a swing from the right counts too" {
  expect met_by([steel(400), steel(20)], lift: Lift { ends: :right }) == [:echo]
}

test "a swing from both ends meets none, even with the figures for it" {
  (challenge, balls): (Challenge, Row) = each(
    (Challenge.echo, [steel(40, gap: 2), steel(160), steel(80), steel(40)]),
    (Challenge.thud, [clay(100), clay(100)]),
    (Challenge.halves, List.filled(5, steel(100))),
    (Challenge.whip, [20, 40, 80, 160, 400].map(grams => steel(grams, gap: 2))),
    (Challenge.team, [steel(400), rubber(200), wood(60), clay(20)]),
  )
  lift = Lift { ends: :both }.fitted(balls)
  expect challenge.is_shown_by(first_pulse(Setup { balls, lift }))
  expect met_by(balls, lift: lift).is_empty()
}

test "none of the ready-made rows gives one away" {
  for experiment in experiments.all {
    expect met_by(experiment.setup.balls, lift: experiment.setup.lift).is_empty()
  }
}
