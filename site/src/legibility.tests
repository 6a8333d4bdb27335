// Measures the chart's text in Chromium.
import test_tabs { BrowserTab, css }
import ./driving { choose_impact, open_swung, open_to_impact }

with test_tabs

const full_row =
  "left-1-30_steel-10-0_wood-20-2_rubber-10-0_steel-30-2_wood-10-0_rubber-20-1_steel-5-0_clay-10-0"

fn open_still_chart(address: Str, impact: Int) -> BrowserTab {
  tab = open_swung(address, time: 2s, frame_rate: 10)
  tab.click("Stop")
  choose_impact(tab, impact)
  tab.click("Stop")
  tab
}

// The fewest pixels across the page from any of these under one contact to any under the next.
fn least_gap(tab: BrowserTab, selector: Str, chart: Str = ".chart") -> F64 {
  boxes = List.filled_by(tab.count(css("{chart} .verdicts li")), contact => {
    tab.bounding_boxes(css("{chart} .verdicts li:nth-child({contact + 1}) {selector}"))
  })

  var least = F64.infinity()
  for i in 1..boxes.size {
    for left in boxes[i - 1] {
      for right in boxes[i] { least = min(least, right.x - left.x - left.width) }
    }
  }

  least
}

// A word that's broken over two lines is twice as tall as the first word.
fn expect_whole_words(tab: BrowserTab) {
  words = tab.bounding_boxes(css(".headline .word"))
  expect words.all(word => word.height < words[0].height * 1.5)
}

// Figures of the same contact are 7 pixels apart.
test "a contact's figures are much nearer to each other than to its neighbor's" {
  tab = open_still_chart("/", 2)
  expect tab.texts(css("#verdict-1 small")).has("5% trails")
    and tab.texts(css("#verdict-2 small")).has("32% on")
  expect least_gap(tab, "small") >= 21.0
}

test "on a phone, a full row's figures don't run together" {
  tab = open_still_chart("/?row={full_row}", 1)
  tab.resize(390, 800)
  expect least_gap(tab, "small") >= 6.0
}

test "on a phone, the headline doesn't break inside a contact's name" {
  tab = open_still_chart("/?row={full_row}", 1)
  tab.resize(390, 800)
  expect tab.texts(css(".headline")) == ["The pulse split at 6–7 and mostly died at 7–8."]
  expect_whole_words(tab)
}

// The chart is narrowest on a phone, and just past each width at which the page's layout changes.
test "contacts stay apart and names stay whole, for any length of row in any window" {
  set_time_limit(120s)
  balls = ["_steel-10-0", "_wood-20-2", "_rubber-10-0", "_wood-6-2"]
  tab = open_still_chart(
    "/?row=left-1-30" + List.filled_by(each(3..=8), i => balls[i % 4]).join(""),
    1,
  )
  for width in [360, 375, 390, 430, 520, 640, 641, 800, 993, 1100, 1280, 1600] {
    tab.resize(width, 800)
    expect least_gap(tab, "small") >= 6.0 and least_gap(tab, "strong span") >= 3.0
    expect not tab.overflows_horizontally(css(".verdicts li"))
    expect_whole_words(tab)
  }
}

// The two charts come side by side at about 1,160 px, and are narrowest there.
test "contacts stay apart in the comparison too" {
  set_time_limit(120s)
  tab = open_to_impact("/?row=left-1-30{"_steel-10-0".repeat(each(3, 8))}&vs={full_row}")
  for width in [360, 390, 640, 641, 993, 1150, 1160, 1170, 1180, 1280, 1600] {
    tab.resize(width, 800)
    for half in ["#baseline", "#latest"] {
      expect least_gap(tab, "small", chart: half) >= 6.0
      expect least_gap(tab, "strong span", chart: half) >= 3.0
    }

    expect not tab.overflows_horizontally(css("html"))
  }
}
