import ./cradle { Row }
import ./experiments
import ./lift { Ends }
import ./samples {
  clay, drawn_setup, first_pulse, listed_pulses, parsed, rubber, steel, strike, wood,
}
import ./side { Side }

test "a headline follows the pulse's own direction, and ends where the pulse dies" {
  balls = [steel(100, gap: 5), steel(400, gap: 5), clay(400), clay(400)]
  expect headline(Pulse(strike(balls)))
    == "The pulse split at 1–2 and mostly died at 2–3. 35% came back."

  reversed = [clay(400), clay(400), steel(400, gap: 5), steel(100)]
  leftward = Pulse(strike(reversed, velocities: [0.0, 0.0, 0.0, -1.0]))
  expect headline(leftward) == "The pulse split at 3–4 and mostly died at 2–3. 35% came back."
}

test "a ball that never catches its neighbor isn't said to split the pulse there" {
  pulse = Pulse(strike(List.filled(3, steel(100, gap: 5)), velocities: [0.8, 0.0, 1.0]))
  expect headline(pulse) == "The pulse went through at 1–2."
}

test "balls that swing along together only nudge each other" {
  pulse = Pulse(strike([steel(100), steel(100)], velocities: [0.505, 0.5]))
  expect headline(pulse) == "The balls only nudged each other."
}

// Ball 1 is flying away with most of the energy, and takes no part.
test "a ball that hands its neighbor all that it has isn't said to nudge it" {
  pulse = Pulse(strike(List.filled(3, steel(100, gap: 5)), velocities: [-1.0, 0.8, 0.0]))
  expect headline(pulse) == "The pulse went through at 2–3."
}

fn heat_and_headline(swung: Setup) -> (Int, Text) {
  pulse = first_pulse(swung)
  (Totals(pulse).heat, headline(pulse))
}

test "a headline tells of the heat once the total that's shown is 33%" {
  expect heat_and_headline(Setup { balls: [100, 100, 100, 50].map(wood) })
    == (32, "The pulse split at 3–4.")
  expect heat_and_headline(Setup { balls: [100, 100, 100, 60].map(wood) })
    == (33, "The pulse went all the way through. 33% became heat on the way.")
  expect heat_and_headline(Setup { balls: [100, 100, 100, 400].map(wood) })
    == (43, "The pulse split at 3–4. 43% became heat on the way.")
  expect heat_and_headline(Setup { balls: List.filled(5, rubber(100)) }).0 == 24
  expect not heat_and_headline(Setup { balls: List.filled(5, rubber(100)) }).1.contains("heat")
}

test "a headline that says that the pulse died doesn't add the heat" {
  expect heat_and_headline(experiments.all[0].setup)
    == (48, "The pulse split at 3–4 and mostly died at 4–5.")
}

test "a headline tells what came back once the total that's shown is 33%, and before the heat" {
  (code, expected) = each(
    ("both-1-35_rubber-33-0_wood-28-2", "The pulse went all the way through."),
    ("both-1-23_steel-39-0_rubber-34-0", "The pulse went all the way through. 33% came back."),
    (
      "both-1-6_rubber-12-0_rubber-32-0_rubber-26-0_wood-7-0_steel-14-8_wood-13-0",
      "The pulse split at 3–4 and split at 1–2. 39% came back. 33% became heat on the way.",
    ),
  )
  pulse = first_pulse(parsed(code))
  expect Totals(pulse).back >= 32 and headline(pulse) == expected
}

test "the rows to try have these headlines" {
  expect experiments.all.map(each => headline(first_pulse(each.setup))) == [
    "The pulse split at 3–4 and mostly died at 4–5.",
    "The pulse went all the way through.",
    "The pulse split at 5–6.",
    "The pulse turned back at 4–5.",
    "The pulse went all the way through.",
    "The pulse split at 4–5.",
    "The pulse mostly died at 2–3.",
    "The pulse went all the way through.",
  ]
}

// The words for the pulse that's heading this way. If both have some, "on" comes first.
fn sentence_for(pulse: Pulse, heading: Side) -> Text {
  if not pulse.passages.any(passage => passage.heading == heading and passage.verdict() != :quiet) {
    return ""
  }

  (first, second) = headline(pulse).cut_text("Another")
  if heading == pulse.heading { first } else { second else first }
}

test "no headline makes much of a slight setback, or says that a pulse died which mostly went on" (
  balls: Row,
  ends: Ends,
  count: u8,
  degrees: u8,
) {
  set_time_limit(120s)
  for pulse in listed_pulses(drawn_setup(balls, ends, count, degrees), 20) {
    if Totals(pulse).onward > 2 * Totals(pulse).heat {
      expect not sentence_for(pulse, pulse.heading).contains("died")
    }

    for contact, passage in pulse.passages {
      setback = "{passage.verdict().phrase} at {contact_name(contact)}"
      if passage.verdict() == :through or not headline(pulse).contains(setback) { continue }
      ahead = if passage.heading == :right {
        pulse.passages[contact + 1..]
      } else {
        pulse.passages[..contact]
      }

      for later in ahead {
        if later.heading != passage.heading or later.verdict() == :quiet { continue }
        expect 4.0 * passage.arrived() >= later.arrived()
      }
    }
  }
}

test "a headline ends with each large total that its words leave out, and with no other" (
  balls: Row,
  ends: Ends,
  count: u8,
  degrees: u8,
) {
  set_time_limit(120s)
  for pulse in listed_pulses(drawn_setup(balls, ends, count, degrees), 20) {
    (text, totals) = (headline(pulse), Totals(pulse))
    var ending = ""
    if totals.back >= 33 and not text.contains("turned back") {
      ending.add(" {totals.back}% came back.")
    }

    if totals.heat >= 33 and not text.contains("died") {
      ending.add(" {totals.heat}% became heat on the way.")
    }

    expect text.strip_suffix(ending) is some(words) and not words.has('%')
  }
}
