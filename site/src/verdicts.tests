import random
import test_tabs { BrowserTab, css }
import ./cradle { max_balls, min_balls }
import ./driving { choose_impact, open_swung }
import ./lift { Ends }
import ./link
import ./read_chart { totals }
import ./read_picture { numbers }
import ./samples { drawn_row, drawn_setup }

with test_tabs

// The verdict and the figures under each contact, from left to right.
fn under_contacts(tab: BrowserTab) -> List<Text> {
  List.filled_by(tab.count(css(".verdicts li")), contact => {
    tab.texts(css("#verdict-{contact + 1} :is(strong, small)")).join(", ")
  })
}

test "the contacts of Odds and ends show all their heat, in its first impact and its second" {
  tab = open_swung("/")
  expect tab.texts(css(".headline")) == ["The pulse split at 3–4 and mostly died at 4–5."]
  expect under_contacts(tab) == [
    "through, 83% on, 4% back, 12% heat",
    "through, 77% on, 6% heat",
    "split, 53% on, 14% back, 10% heat",
    "died, 13% on, 19% heat, 21% trails",
  ]

  choose_impact(tab, 2)
  expect totals(tab) == "42 / 0 / 58"
  expect under_contacts(tab) == [
    "through, 25% on, 3% heat, 5% trails",
    "split, 32% on, 7% heat, 6% trails",
    "through, 46% on, 7% heat",
    "died, 3% on, 42% heat",
  ]
}

test "the heat between two balls that were lifted together is all shown, from either side" {
  expected: List<Text> = ["died, 5% on, 62% heat", "split, 32% on, 13% back, 5% trails"]
  tab = open_swung("/?row=left-2-30_clay-10-0_steel-10-0_steel-40-0")
  expect under_contacts(tab) == expected
  expect totals(tab) == "37 / 0 / 63"

  mirror = open_swung("/?row=right-2-30_steel-40-0_steel-10-0_clay-10-0")
  expect under_contacts(mirror) == expected.reversed()
}

test "a contact that made nearly all of the heat isn't quiet, in the chart or in the list" {
  tab = open_swung("/?row=right-1-37_clay-7-1_steel-30-0_steel-5-0")
  choose_impact(tab, 2)
  expect under_contacts(tab) == ["died, 12% heat", "back, 1% on, 54% back, 1% heat"]
  expect totals(tab) == "0 / 88 / 12"
  expect tab.texts(css(".headline")) == ["The pulse turned back at 2–3 and mostly died at 1–2."]

  mark = css(".entries li:nth-child(2) .mark:first-child")
  expect tab.attribute(mark, "aria-label") == "mostly died"
}

// 38 is less than three quarters of 38 + 18.
test "a verdict and the headline go by all of a contact's heat" {
  tab = open_swung("/?row=left-2-40_wood-2-10_wood-2-1_steel-10-0")
  expect under_contacts(tab) == ["split, 38% on, 18% heat", "through, 61% on, 12% heat"]
  expect totals(tab) == "61 / 9 / 30"
  expect tab.texts(css(".headline")) == ["The pulse split at 1–2."]
}

// The ledger has 1.87% at the last contact.
test "a quiet contact still shows its heat" {
  tab = open_swung("/?row=left-1-24_steel-2-0_rubber-38-0_wood-25-8_clay-2-0_steel-40-3_clay-14-7")
  choose_impact(tab, 2)
  expect totals(tab) == "0 / 71 / 29"
  expect under_contacts(tab) == [
    "back, 9% on, 70% back, 14% heat",
    "through, 9% on, 1% heat",
    "died, 3% on, 6% heat",
    "died, 6% heat",
    "quiet, 2% heat",
  ]
}

fn percents(tab: BrowserTab, selector: Str) -> List<Int> {
  tab.texts(css(selector)).map(text => text.cut('%').0.to_int() else panic("{text} has no percent"))
}

fn expect_heat_adds_up(tab: BrowserTab) {
  missing =
    percents(tab, ".legend .tone-heat")[0] - percents(tab, ".verdicts small.tone-heat").sum()

  // Rounding can move the total, and each contact's figure, by half a point.
  expect missing.abs() <= (tab.count(css(".verdicts li")) + 1) / 2
}

// A swing of the page takes seconds, so this draws fewer than pulse.tests does.
test "the heat under the contacts adds up to the total, in every listed impact" {
  set_time_limit(120s)
  (size, ends, round) = (each(min_balls..=max_balls), each(Ends.left, Ends.right), each(0..4))
  var rng = random.new(100 * round + 2 * size + Int(ends))
  balls = drawn_row(edit rng, size)
  setup = drawn_setup(balls, ends, u8(rng.below(256)), u8(rng.below(256)))
  tab = open_swung("/?row={link.write(setup)}")
  expect tab.count(css(".entries li")) > 0
  for number in 1..=tab.count(css(".entries li")) {
    choose_impact(tab, number)
    expect_heat_adds_up(tab)
  }
}

test "the heat adds up when two balls meet for the second time" {
  tab = open_swung("/?row=right-1-40_rubber-3-0_wood-2-0")
  choose_impact(tab, 2)
  expect_heat_adds_up(tab)
}

// The light ball gives 18% to the heavy steel, at under a tenth of its own speed. Of that, the clay
// gets 0.326, 0.49 is lost, and 0.184 stays with the steel.
test "a slow pulse in a heavy ball is followed into the ball that it's touching" {
  tab = open_swung("/?row=left-1-30_steel-2-0_steel-40-0_clay-40-0")
  expect under_contacts(tab)
    == ["back, 18% on, 81% back, 1% heat", "died, 6% on, 9% heat, 3% trails"]

  expect totals(tab) == "9 / 81 / 10"
}

// Ball 3 has three quarters of the energy, and is heading left. Ball 1 comes the other way with
// the rest, and stops dead against ball 2.
test "a contact that only a pulse from the other side reaches isn't quiet" {
  tab = open_swung("/?row=right-1-21_steel-37-0_steel-28-9_steel-2-0")
  choose_impact(tab, 2)
  expect under_contacts(tab) == ["through, 24% on", "back, 74% back, 1% heat"]
  expect tab.texts(css(".headline"))
    == ["The pulse turned back at 2–3. Another, from the left, went through at 1–2."]

  for marks in [".verdicts li", ".entries li:nth-child(2) .mark"] {
    expect numbers(tab, "{marks}:first-child path", "transform") == [1.0, 1.0]
    expect numbers(tab, "{marks}:last-child path", "transform") == [-1.0, 1.0]
  }
}

test "a pulse isn't said to have died where little of it became heat" {
  tab = open_swung("/?row=left-1-35_wood-2-0_wood-2-2_clay-21-8")
  choose_impact(tab, 2)
  expect tab.texts(css(".headline")) == ["The pulse split at 2–3 and split at 1–2."]

  lumps = open_swung("/?row=left-1-30_clay-40-0_clay-15-0")
  expect under_contacts(lumps) == ["split, 26% on, 27% heat, 47% trails"]
  expect lumps.texts(css(".headline")) == ["The pulse split at 1–2."]
}
