import ./ball { Ball }
import ./cradle { Row }
import ./lift { Lift }
import ./samples { clay, first_pulse, steel, wood }

fn classic() -> Setup { Setup { balls: List.filled(5, steel(100)) } }

test "each ball's material, weight and gap is compared, and then the lift" {
  from = Setup { balls: [steel(100), wood(50), steel(100, gap: 2)] }
  to = Setup {
    balls: [steel(100, gap: 3), clay(80), steel(120, gap: 9)],
    lift: Lift { ends: :right, count: 2, degrees: 12 },
  }

  expect differences(from, to) == [
    :gap(0, 0, 3),
    :material(1, :wood, :clay),
    :weight(1, 5, 8),
    :weight(2, 10, 12),
    :ends(:left, :right),
    :count(1, 2),
    :angle(30, 12),
  ]
}

test "rows of different lengths aren't matched" {
  short = Setup { balls: [clay(400), clay(400)], lift: Lift { degrees: 20 } }
  expect differences(classic(), short) == [:length(5, 2), :angle(30, 20)]
  expect marked_contacts(first_pulse(classic()), first_pulse(short)).is_empty()
}

// The differences are all that it takes to get from one to the other.
test "making the listed changes to the baseline gives the latest swing" (
  balls: Row,
  others: Row,
  lifts: (Lift, Lift),
) {
  size = min(balls.size, others.size)
  var from = Setup { balls: balls[..size], lift: lifts.0 }
  to = Setup { balls: others[..size], lift: lifts.1 }
  var changed: List<Ball> = from.balls
  for difference in differences(copy from, to) {
    match difference {
      :length(_, _) => panic("the rows are as long as each other")
      :material(i, was, now) => expect replace(edit changed[i].material, now) == was and was != now
      :weight(i, was, now) => expect replace(edit changed[i].weight, now) == was and was != now
      :gap(i, was, now) =>
        expect replace(edit changed[i].gap, now) == was and was != now and i < size - 1
      :ends(was, now) => expect replace(edit from.lift.ends, now) == was and was != now
      :count(was, now) => expect replace(edit from.lift.count, now) == was and was != now
      :angle(was, now) => expect replace(edit from.lift.degrees, now) == was and was != now
    }
  }

  changed[size - 1].gap = to.balls[size - 1].gap
  expect Setup { balls: changed, lift: from.lift } == to
}

test "a wooden third ball changes the totals and one verdict" {
  wooden = Setup { balls: [steel(100), steel(100), wood(100), steel(100), steel(100)] }
  (from, to) = (first_pulse(classic()), first_pulse(wooden))
  expect changes(from, to).map(line => line.points) == [-31, 3, 28]
  expect marked_contacts(from, to) == [3]
}

test "a pulse that only comes from the other side has the same verdicts" {
  reversed = Setup { ..classic(), lift: Lift { ends: :right } }
  expect marked_contacts(first_pulse(classic()), first_pulse(reversed)).is_empty()
}
