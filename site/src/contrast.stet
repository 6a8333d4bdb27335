// How two results differ. Balls and contacts are matched by number, and only in rows of one length.
import ./ball { Gap, Material, Weight }
import ./lift { Ends }
import ./pulse { Pulse }
import ./setup { Setup }
import ./totals { Totals }

// Each has the baseline's value, and then the latest swing's.
pub type Difference =
  | length(from: Int, to: Int)
  | material(ball: Int, from: Material, to: Material)
  | weight(ball: Int, from: Weight, to: Weight)
  | gap(ball: Int, from: Gap, to: Gap)
  | ends(from: Ends, to: Ends)
  | count(from: Int, to: Int)
  | angle(from: Int, to: Int)

pub fn differences(from: Setup, to: Setup) -> List<Difference> {
  // Nothing differs in just those cases where Keep would call the two the same.
  claim result.is_empty() == from.is_same_as(to)

  var found = List<Difference>()
  if from.balls.size == to.balls.size {
    for i, was in from.balls {
      now = to.balls[i]
      if was.material != now.material { found.push(:material(i, was.material, now.material)) }
      if was.weight != now.weight { found.push(:weight(i, was.weight, now.weight)) }
      if was.gap != now.gap and i < from.balls.size - 1 { found.push(:gap(i, was.gap, now.gap)) }
    }
  } else {
    found.push(:length(from.balls.size, to.balls.size))
  }

  (before, after) = (from.lift, to.lift)
  if before.ends != after.ends { found.push(:ends(before.ends, after.ends)) }
  if before.count != after.count { found.push(:count(before.count, after.count)) }
  if before.degrees != after.degrees { found.push(:angle(before.degrees, after.degrees)) }
  found
}

pub table Total | label: Str {
  onward        | "Went on"
  back          | "Came back"
  heat          | "Became heat"
  idle          | "Took no part"
}

// A total in the baseline and in the latest swing, in percent, and the change in points.
pub data Change { total: Total, from: Int, to: Int, points: Int }

pub fn changes(baseline: Pulse, latest: Pulse) -> List<Change> {
  spec was = Totals(baseline)
  spec now = Totals(latest)

  // The figures are the charts' own totals, and each change is the difference of its two.
  claim result.size == if was.idle == 0 and now.idle == 0 { 3 } else { 4 }
  claim every i, line in result {
    Int(line.total) == i
      and line.from == [was.onward, was.back, was.heat, was.idle][i]
      and line.to == [now.onward, now.back, now.heat, now.idle][i]
      and line.points == line.to - line.from
  }

  claim result.sum(line => line.points) == 0

  (from, to) = (Totals(baseline), Totals(latest))
  var all: List<Change> = [
    change(:onward, from.onward, to.onward),
    change(:back, from.back, to.back),
    change(:heat, from.heat, to.heat),
  ]

  if from.idle > 0 or to.idle > 0 { all.push(change(:idle, from.idle, to.idle)) }
  all
}

fn change(total: Total, from: Int, to: Int) -> Change {
  Change { total, from, to, points: to - from }
}

pub fn are_matched(baseline: Pulse, latest: Pulse) -> Bool {
  baseline.balls.size == latest.balls.size
}

// The contacts whose verdicts differ.
pub fn marked_contacts(baseline: Pulse, latest: Pulse) -> List<Int> {
  claim if baseline.balls.size != latest.balls.size {
    result.is_empty()
  } else {
    every i, passage in baseline.passages {
      result.has(i) == (passage.verdict() != latest.passages[i].verdict())
    }
  }

  var marked = List<Int>()
  if not are_matched(baseline, latest) { return marked }
  for i, passage in baseline.passages {
    if passage.verdict() != latest.passages[i].verdict() { marked.push(i) }
  }

  marked
}
