import ./cradle { Row }
import ./experiments
import ./samples { clay, first_pulse, rubber, steel, wood }
import ./setup { Setup }

fn met_by(balls: Row) -> List<Challenge> {
  pulse = first_pulse(Setup { balls })
  Challenge.all.filter(challenge => challenge.is_met_by(pulse))
}

test "every challenge can be met" {
  expect met_by([steel(20), steel(400)]) == [:echo]
  expect met_by([steel(20), clay(400)]) == [:thud]
  expect met_by([steel(70), steel(400)]) == [:halves]
  expect met_by([400, 220, 120, 70, 40, 20].map(grams => steel(grams, gap: 2))) == [:whip]
  expect met_by([steel(400), rubber(200), wood(60), clay(20)]) == [:team]
}

test "none of the ready-made rows gives one away" {
  for experiment in experiments.all {
    pulse = first_pulse(experiment.setup)
    expect not Challenge.all.any(challenge => challenge.is_met_by(pulse))
  }
}
