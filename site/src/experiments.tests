// Each lesson is held to what it says.
import ./pulse { Pulse }
import ./samples { first_pulse, ready_made }
import ./totals { Totals }

fn swung(title: Str) -> Pulse { first_pulse(ready_made(title)) }

// Each ball's velocity after the impact, as a share of the first ball's before it.
fn leaving(title: Str) -> List<F64> {
  pulse = swung(title)
  pulse.after.map(body => body.meters_a_second() / pulse.before[0].meters_a_second())
}

expect swung("Odds and ends").passages.map(passage => passage.verdict())
  == [:through, :through, :split, :died]

expect -0.1 < leaving("The classic")[0] < -0.03 and leaving("The classic")[4] > 0.95

expect leaving("Two for two").map(share => share.abs().round_to(1))
  == [0.0, 0.0, 0.0, 0.0, 1.0, 1.0]

expect 47 <= Totals(swung("The wall")).back <= 53
  and swung("The wall").passages[3].verdict() == :back

expect leaving("The whip")[4] > 2.0
expect leaving("Rubber heart")[3] > 0.5
expect (leaving("Rubber heart")[3] - leaving("Rubber heart")[4]).abs() < 0.01
expect Totals(swung("Dead center")).heat > 75
expect swung("The courier").passages[1].onward > 0.88
