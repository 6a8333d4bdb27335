import test_tabs { BrowserTab, css, wait }
import ./driving { choose_impact, classic, make_third_ball, open_kept, open_to_impact, swing_by }
import ./read_chart { totals }
import ./read_picture { numbers }
import ./read_results { baseline_name, letters, marks }

with test_tabs

test "the comparison follows each new swing, and marks the verdicts that differ" {
  set_time_limit(120s)
  tab = open_kept("/?row={classic}")
  expect baseline_name(tab) == "A" and marks(tab, "latest").is_empty()

  make_third_ball(tab, "Wood")
  expect totals(tab, within: "#latest") == "98 / 0 / 2"
  swing_by(tab, "Swing")
  expect totals(tab, within: "#baseline") == "98 / 0 / 2"
    and totals(tab, within: "#latest") == "67 / 3 / 30"
  expect marks(tab, "baseline") == ["4 through"] and marks(tab, "latest") == ["4 split"]

  tab.click("Clay")
  swing_by(tab, "Swing")
  expect marks(tab, "baseline") == ["2 through", "3 through", "4 through"]
  expect marks(tab, "latest").size == 3 and tab.count(css(".chart .differs")) == 0
}

// The chart dims the verdicts that slow motion hasn't come to.
test "each half shows all that the chart does for its first impact, whatever is charted since" {
  set_time_limit(120s)
  parts = ":is(.headline, .lanes li, .time, .verdicts strong, .verdicts small, .legend li:not(.tone-squeeze))"
  tab = open_kept("/?row=left-1-30" + "_wood-10-0".repeat(5))
  wooden = tab.texts(css(".chart {parts}"))
  expect wooden[0] == "The pulse went all the way through. 44% became heat on the way."

  swing_by(tab, "Odds and ends")
  mixed = tab.texts(css(".chart {parts}"))
  expect tab.count(css(".chart .ahead")) > 0 and tab.count(css("#comparison .ahead")) == 0
  tab.click("Off")
  wait(6s)
  choose_impact(tab, 2)
  expect tab.texts(css("#baseline {parts}")) == wooden
    and tab.texts(css("#latest {parts}")) == mixed
}

test "another result can be the baseline, or none, and removing the baseline leaves none" {
  set_time_limit(120s)
  tab = open_kept("/?row={classic}")
  swing_by(tab, "Odds and ends")
  tab.click("Keep")
  expect baseline_name(tab) == "B" and tab.attribute("Baseline B", "aria-pressed") == "true"
  tab.click("Baseline A")
  expect baseline_name(tab) == "A" and totals(tab, within: "#baseline") == "98 / 0 / 2"
  tab.click("Baseline A")
  expect baseline_name(tab) is none

  // Keeping B again adds nothing, but it isn't refused.
  tab.click("Keep")
  expect baseline_name(tab) == "B"
  tab.click("Stop comparing")
  expect baseline_name(tab) is none and letters(tab) == "AB"

  tab.click("Baseline B")
  tab.click("Remove A")
  expect baseline_name(tab) == "B"
  tab.click("Remove B")
  expect baseline_name(tab) is none and letters(tab) == ""
}

test "each tab has its own baseline, and loses it if the other removes that result" {
  set_time_limit(120s)
  (first, second) =
    (open_kept("/?row={classic}"), open_kept("/?row=left-1-30_steel-2-0_steel-40-0"))
  expect baseline_name(first) == "A" and baseline_name(second) == "B"
  second.click("Remove A")
  expect baseline_name(first) is none and baseline_name(second) == "B"
}

test "the comparison says when the latest swing has no impact" {
  tab = open_kept("/?row={classic}")
  tab.click("Swing")
  wait(900ms)
  expect tab.texts(css(".missing")) == ["This swing has no impact yet."]
  tab.click("Stop")
  expect tab.texts(css(".missing")) == ["This swing has no impact, so there’s nothing to compare."]
  expect totals(tab, within: "#baseline") == "98 / 0 / 2"
}

const eight =
  "left-1-30_steel-10-0_wood-20-2_rubber-10-0_steel-30-2_wood-10-0_rubber-20-1_steel-5-0_clay-10-0"

// The first ball's ribbon begins with all of the energy that takes part, so its width gives the
// pixels that all of the energy would have.
fn full_ribbon(tab: BrowserTab, half: Str, lane: Int) -> F64 {
  ribbon = "#{half} .ribbon.tone-onward[data-center='{lane * 100 - 50}']"
  xs = numbers(tab, ribbon, "points").chunks(2).map(corner => corner[0])
  share = ((xs.max() else 0.0) - (xs.min() else 0.0)) / 90.0
  tab.bounding_box(css(ribbon)).width / share
}

test "the charts have one scale, and are side by side at 1280 px and stacked on a phone" {
  set_time_limit(120s)
  (row, lane, baseline) = each(
    ("left-2-5_steel-40-10_rubber-20-0_clay-10-0_wood-2-0", 2, classic),
    (eight, 1, "left-1-30_steel-2-0_steel-40-0"),
    (classic, 1, eight),
  )
  tab = open_to_impact("/?row={row}&vs={baseline}")
  tab.click("Keep the shared result")
  for width in [1280, 360] {
    tab.resize(width, 800)
    expect full_ribbon(tab, "baseline", 1).is_near(full_ribbon(tab, "latest", lane), 0.1)
    expect not tab.overflows_horizontally(css("html"))
    expect not tab.overflows_horizontally(css("#comparison *:has(> table)"))

    [first, second] = tab.bounding_boxes(css("#comparison .plot")) else panic("not two charts")
    if width == 1280 {
      expect first.y == second.y and first.x + first.width < second.x
    } else {
      expect first.x == second.x and first.y + first.height < second.y
    }
  }
}

test "a button by the cradle brings the comparison into view" {
  tab = open_to_impact("/?row={classic}&vs={eight}")
  tab.resize(360, 700)
  tab.click("See the comparison")
  wait(1s)
  expect 0.0 <= tab.bounding_box(css("#comparison")).y + 1.0 < 350.0
}
