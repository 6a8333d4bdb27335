// How the page words its figures.
import ./ball { Gap, gap_millimeters }
import ./contrast { Difference }
import ./headline { Course, Headline, says }
import ./pulse { Pulse }
import ./setup { Setup }
import ./totals { Totals }
import ./units { grams_per_step }

pub fn duration(seconds: F64) -> Text {
  if seconds < 0.0009995 {
    "{(seconds * 1e6).to_fixed(0)} µs"
  } else {
    "{(seconds * 1e3).to_fixed(2)} ms"
  }
}

expect duration(0.000089) == "89 µs" and duration(0.0009999) == "1.00 ms"

// Keeps two digits, since the rest would only flicker.
pub fn roughly(number: F64) -> Text {
  whole = number.round().to_int_clamped(1, 1_000_000_000)
  whole.round_down(10.pow(max(whole.ilog10() - 1, 0))).with_commas()
}

expect roughly(12_845.0) == "12,000" and roughly(7.2) == "7"

pub fn contact_name(contact: Int) -> Text { "{contact + 1}–{contact + 2}" }

pub fn gap(steps: Gap) -> Text {
  if steps == 0 { "touching" } else { "{gap_millimeters(steps).to_fixed(1)} mm" }
}

pub fn signed(points: Int) -> Text {
  if points > 0 { "+{points}" } else if points < 0 { "−{-points}" } else { "0" }
}

pub fn difference(found: Difference) -> Text {
  match found {
    :length(from, to) => "The row: {from} balls → {to} balls"
    :material(at, from, to) => "Ball {at + 1}: {from.name} → {to.name}"
    :weight(at, from, to) => "Ball {at + 1}: {from * grams_per_step} g → {to * grams_per_step} g"
    :gap(at, from, to) => "Gap after ball {at + 1}: {gap(from)} → {gap(to)}"
    :ends(from, to) => "Lifted from: {from.label} → {to.label}"
    :count(from, to) => "Balls lifted: {from} → {to}"
    :angle(from, to) => "Angle: {from}° → {to}°"
  }
}

expect difference(:weight(1, 5, 40)) == "Ball 2: 50 g → 400 g"
expect difference(:ends(:left, :right)) == "Lifted from: left → right"
expect difference(:ends(:both, :right)) == "Lifted from: both ends → right"

// The lift and the gaps, which a picture of the balls doesn't show.
pub fn setting(swung: Setup) -> Text {
  (lift, spaced) = (swung.lift, swung.balls[..swung.balls.size - 1])
  lifted = "{lift.count} lifted from {lift.ends.phrase} to {lift.degrees}°."
  if spaced.all(ball => ball.gap == 0) { return "{lifted} No gaps." }
  gaps = spaced.map(ball => if ball.gap == 0 { "0" } else { gap_millimeters(ball.gap).to_fixed(1) })
  "{lifted} {if gaps.size == 1 { "A gap" } else { "Gaps" }} of {listed(gaps)} mm."
}

pub fn headline(pulse: Pulse) -> Text {
  claim if Totals(pulse).back >= 33 {
    result.contains("turned back") or result.contains(" {Totals(pulse).back}% came back.")
  }

  chosen = Headline(pulse)
  var text = if chosen.first is some(course) {
    "The pulse {clause(course)}."
  } else {
    "The balls only nudged each other."
  }

  if chosen.second is some(course) {
    text.add(" Another, from the {chosen.second_from.name}, {clause(course)}.")
  }

  if chosen.back is some(total) { text.add(" {total}% came back.") }
  if chosen.heat is some(total) { text.add(" {total}% became heat on the way.") }
  text
}

fn clause(course: Course) -> Text {
  claim if says(course, :back) { result.contains("turned back") }

  match course {
    :setbacks(told) =>
      listed(told.map(mention => "{mention.verdict.phrase} at {contact_name(mention.contact)}"))
    :all_the_way => "went all the way through"
    :through(contacts) => "went through at {listed(contacts.map(contact_name))}"
  }
}

fn listed(items: [Text]) -> Text {
  claim every item in items { result.contains(item) }

  last = items.size - 1
  if last == 0 { items[0] } else { "{items[..last].join(", ")} and {items[last]}" }
}
