// Swings with a hand at each end of the row, as the page shows them.
import test_tabs { BrowserTab, css, open_tab, wait }
import ./driving {
  choose_impact, classic, drag_first_ball, open_classic, open_kept, open_swung, open_to_impact,
  swing_by, until_first_impact,
}
import ./read_chart { arriving, totals, velocities }
import ./read_picture { ball_x }
import ./read_results { baseline_name, letters, what_differs }

with test_tabs

const both_classic = "both-1-30_steel-10-0_steel-10-0_steel-10-0_steel-10-0_steel-10-0"

const classic_velocities: List<Text> = [
  "57.5 → −56.6", "0.0 → −7.6", "0.0 → 0.0", "0.0 → 7.6", "−57.5 → 56.6",
]

fn chosen_ends(tab: BrowserTab) -> List<Text> {
  tab.texts(css("[aria-label='The ends to lift'] [aria-pressed='true']"))
}

fn classic_from_both_ends() -> BrowserTab {
  tab = open_classic()
  tab.click("Both ends")
  tab
}

// A contact's mark faces the way that's called on.
test "one ball from each end of the classic bounces off, and on is rightward" {
  tab = classic_from_both_ends()
  swing_by(tab, "Swing")
  expect velocities(tab) == classic_velocities
  expect tab.attribute(css("#verdict-1 path"), "transform") == "scale(1 1)"
  expect tab.address() == "/?row={both_classic}"
}

// The balls hang 29.04 mm apart, and 30° is 65 mm aside.
test "two are lifted from each end together, and the middle one hangs still" {
  tab = classic_from_both_ends()
  tab.type("Balls lifted", "2")
  tab.click("Swing")
  for _ in 0..7 {
    wait(100ms)
    expect ball_x(tab, 3) == 0.0
    expect ball_x(tab, 1) == -ball_x(tab, 5) and ball_x(tab, 2) == -ball_x(tab, 4)
  }

  expect ball_x(tab, 4) == 94.04 and ball_x(tab, 5) == 123.08
  wait(400ms)
  expect velocities(tab)
    == ["57.5 → −66.1", "57.5 → −46.5", "0.0 → 0.0", "−57.5 → 46.5", "−57.5 → 66.1"]
}

// As in "54.2 → −54.0", for the ball that's a mirror image of this one.
fn opposite(change: Str) -> Text {
  words = change.split(' ').list().map(word => match word {
    "0.0" | "→" => Text(word)
    else => if word.strip_prefix("−") is some(size) { Text(size) } else { "−{word}" }
  })

  words.join(" ")
}

test "three equal balls leave their second impact as evenly as they came to it" {
  tab = open_swung("/?row=both-1-30_steel-10-0_steel-10-0_steel-10-0")
  choose_impact(tab, 2)
  expect velocities(tab) == ["54.2 → −54.0", "0.0 → 0.0", "−54.2 → 54.0"]
}

// The light balls of the last row rattle.
test "in a mirrored row, twins have opposite velocities and the middle ball is still" {
  set_time_limit(120s)
  tab = open_swung(
    "/?row=" + each(
      "both-1-30_steel-10-0_steel-10-0_steel-10-0",
      both_classic,
      "both-2-30_steel-10-0_steel-10-0_steel-10-0_steel-10-0_steel-10-0",
      "both-1-12_steel-40-4_steel-2-7_steel-10-7_steel-2-4_steel-40-0",
    )
  )

  tab.click("Stop")
  expect tab.count(css(".entries li")) >= 5
  for number in 1..=tab.count(css(".entries li")) {
    choose_impact(tab, number)
    found = velocities(tab)
    expect found[found.size / 2] == "0.0 → 0.0" and found.reversed().map(opposite) == found
  }
}

test "a link swings from both ends, and on is the way that the heavier ball was heading" {
  tab = open_tab("/?row=both-1-20_steel-10-0_steel-20-0")
  wait(until_first_impact)
  expect chosen_ends(tab) == ["Both ends"]
  expect velocities(tab) == ["38.4 → −63.7", "−38.4 → 12.7"]
  expect totals(tab) == "92 / 7 / 1"
  expect tab.attribute(css("#verdict-1 path"), "transform") == "scale(-1 1)"
}

test "the weaker pulse gets a sentence of its own, and the page says what both ends can't do" {
  tab = open_swung(
    "/?row=both-3-11_steel-2-4_steel-40-5_steel-10-6_steel-10-8_steel-2-8_steel-40-8"
  )
  expect tab.texts(css(".headline")) == [
    "The pulse went through at 2–3, 3–4, 4–5 and 5–6. Another, from the right, split at 1–2. 38% came back.",
  ]
  expect tab.is_visible(
    "Each hand can lift up to half of the row. A swing from both ends meets no challenge."
  )
}

test "Balls lifted goes up to half of the row, and follows the row's length" {
  tab = open_classic()
  tab.type("Balls lifted", "5")
  tab.click("Both ends")
  expect tab.value("Balls lifted") == "2" and tab.attribute("Balls lifted", "max") == "2"
  for _ in 0..2 { tab.click("Remove") }
  expect tab.value("Balls lifted") == "1" and tab.attribute("Balls lifted", "max") == "1"
  swing_by(tab, "Swing")
  expect velocities(tab)[1] == "0.0 → 0.0" and not tab.is_disabled("Keep")

  tab.click("From right")
  expect tab.attribute("Balls lifted", "max") == "3"
}

test "two clay balls all but stop each other, and that can be a shared baseline" {
  code = "both-1-30_clay-10-0_clay-10-0"
  tab = open_to_impact("/?row={code}&vs={code}")
  expect velocities(tab) == ["57.5 → −8.1", "−57.5 → 8.1"]
  expect baseline_name(tab) == "Shared" and totals(tab, within: "#baseline") == "1 / 1 / 98"
  expect tab.count(css(".toast")) == 0 and tab.address() == "/?row={code}&vs={code}"
}

test "a swing from both ends is compared, kept and rehung like any other" {
  set_time_limit(120s)
  tab = open_kept("/?row={classic}")
  tab.click("Both ends")
  swing_by(tab, "Swing")
  expect what_differs(tab) == ["Lifted from: left → both ends"]
  tab.click("Keep")
  expect letters(tab) == "AB"
  expect tab.texts(css("#result-b .note")) == ["1 lifted from each end to 30°. No gaps."]

  swing_by(tab, "The wall")
  expect chosen_ends(tab) == ["From left"]
  tab.reload()
  swing_by(tab, "Rehang B")
  expect chosen_ends(tab) == ["Both ends"] and velocities(tab) == classic_velocities
}

test "a drag lifts just its own side, and chooses it" {
  tab = classic_from_both_ends()
  drag_first_ball(tab, 23.0)
  expect ball_x(tab, 5) == 58.08 and chosen_ends(tab) == ["From left"]
  wait(500ms)
  expect arriving(tab)[0] == "44.1" and arriving(tab)[4] == "0.0"
}

test "a row to try has its own lift, and Undo brings back both ends" {
  tab = classic_from_both_ends()
  tab.click("Two for two")
  expect chosen_ends(tab) == ["From left"] and tab.value("Balls lifted") == "2"
  tab.click("Undo")
  expect chosen_ends(tab) == ["Both ends"] and tab.value("Balls lifted") == "1"
}

// The panel is narrowest on a phone, and beside the cradle.
test "the three choices can be read whole, on one line, and the page doesn't scroll sideways" {
  tab = classic_from_both_ends()
  choices = css("[aria-label='The ends to lift'] button")
  expect tab.texts(choices) == ["From left", "From right", "Both ends"]
  for width in [360, 1280] {
    tab.resize(width, 800)
    boxes = tab.bounding_boxes(choices)
    expect boxes.all(
      box => box.y == boxes[0].y and 0.0 <= box.x and box.x + box.width <= F64(width)
    )
    expect not tab.overflows_horizontally(choices) and not tab.overflows_horizontally(css("html"))
  }
}
