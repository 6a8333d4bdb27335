import test_tabs { BrowserTab, css, open_tab, wait }
import ./driving { choose_impact, open_classic, open_swung }
import ./read_chart { totals, velocities }
import ./read_picture { ball_x, numbers }

with test_tabs

// How wide a ribbon is at the top of the chart and at the bottom, as percents of all the energy.
fn ribbon_ends(tab: BrowserTab, kind: Str, center: Int) -> (Int, Int) {
  points = numbers(tab, ".ribbon.tone-{kind}[data-center='{center}']", "points")
  middle = points.size / 2
  (top, bottom) = (points[0] - points[points.size - 2], points[middle - 2] - points[middle])
  ((top / 0.9).round().to_int_clamped(), (bottom / 0.9).round().to_int_clamped())
}

// By the figures in impact.tests, ball 5 leaves at 0.979 of the speed, and ball 4 at 0.127.
test "the chart shows a pulse going through five steel balls" {
  tab = open_classic()
  tab.click("Swing")
  wait(5s)
  expect tab.texts(css(".headline")) == ["The pulse went all the way through."]
  expect tab.texts(css(".verdicts strong")) == List.filled(4, "through")
  expect ribbon_ends(tab, "onward", 50) == (100, 0)
  expect ribbon_ends(tab, "onward", 350) == (0, 2) and ribbon_ends(tab, "onward", 450) == (0, 96)
}

test "the slider stops time in the charted impact, even after the swing has been stopped" {
  tab = open_classic()
  tab.click("Swing")
  wait(5s)
  tab.click("Stop")
  tab.type("Moment in the impact", "50")
  wait(1s)
  expect tab.is_visible("Time is stopped") and tab.count(css("#ball-3 .stress")) == 2
  expect tab.texts(css(".stopwatch strong"))[0] == tab.texts(css(".time"))[2]
  tab.click("Resume")
  wait(2s)
  expect tab.count(css(".baton")) == 0 and tab.is_disabled("Stop")
}

test "a replay puts the balls back for a while, and then the swing goes on from where it was" {
  tab = open_classic()
  tab.click("Off")
  tab.click("Swing")
  wait(1150ms)
  flown_to = ball_x(tab, 5)
  tab.click("Replay")
  wait(1s)
  expect flown_to > 110.0 and ball_x(tab, 5) == 58.08
  wait(1530ms)
  expect (ball_x(tab, 5) - flown_to).abs() < 5.0
}

// Ball 1 gives 63.7% to a ball four times its weight. The clay gets 0.326 of that, 0.49 of it is
// lost, and 0.184 stays with ball 2. This is README.md's first swing.
test "the chart shows a pulse that splits and then dies" {
  tab = open_tab("/?row=left-1-40_steel-10-0_steel-40-3_clay-40-0")
  wait(1500ms)
  expect tab.texts(css(".headline"))
    == ["The pulse split at 1–2 and mostly died at 2–3. 36% came back."]
  expect tab.texts(css(".verdicts strong")) == ["split", "died"]
  expect tab.texts(css(".lanes li")) == ["1 100 g", "2 400 g", "3 400 g"]
  expect tab.attribute(css(".entries .mark:nth-child(2)"), "aria-label") == "mostly died"
  expect tab.texts(css("#verdict-1 small")) == ["64% on", "36% back", "1% heat"]
  expect tab.texts(css("#verdict-2 small")) == ["21% on", "31% heat", "12% trails"]
  expect tab.texts(css(".legend li"))
    == ["32% went on", "36% came back", "32% became heat", "White is a squeeze"]
  expect ribbon_ends(tab, "onward", 50) == (100, 0) and ribbon_ends(tab, "back", 50) == (0, 36)
  expect ribbon_ends(tab, "onward", 150) == (0, 12) and ribbon_ends(tab, "onward", 250) == (0, 21)
  expect ribbon_ends(tab, "heat", 200) == (0, 31)
}

test "dragging down the chart moves through the impact, until the button is let go" {
  tab = open_classic()
  tab.click("Swing")
  wait(1500ms)
  tab.point_at(css(".plot svg"), 250.0, 20.0)
  tab.pointer_down()
  tab.point_at(css(".plot svg"), 250.0, 75.0)
  tab.pointer_up()
  tab.point_at(css(".plot svg"), 250.0, 10.0)
  expect tab.value("Moment in the impact") == "75" and tab.is_visible("Time is stopped")
}

test "a swing with no impact says why there's nothing to chart" {
  tab = open_tab("/?row=left-3-30_steel-10-0_wood-40-0_clay-2-0")
  wait(3s)
  expect tab.is_visible("With every ball lifted, none hits another. Lift fewer to send a pulse.")
}

// The true figures are 48.4%, 0%, 0.4% and 51.2%.
test "a ball that's never touched is gray, and doesn't set which way is on" {
  tab = open_swung("/?row=left-1-30_steel-5-0_steel-5-0_steel-5-0_steel-5-0_steel-40-0")
  choose_impact(tab, 4)
  expect velocities(tab)[0] == "33.8 → 33.8"
  expect tab.texts(css(".headline")) == ["The pulse went through at 4–5, 3–4 and 2–3."]
  expect totals(tab) == "48 / 0 / 0 / 52"
  expect ribbon_ends(tab, "idle", 50) == (51, 51)
  expect tab.count(css(".ribbon[data-center='50']")) == 1

  ends = [150, 250, 350, 450].map(center => ribbon_ends(tab, "onward", center).1)
  expect 47 <= ends.sum() <= 49
}

// The true figures are 1.6%, 0.6%, 0% and 97.8%.
test "a ball that's flying clear is in no baton, and only its own total" {
  tab = open_swung("/?row=left-1-30" + "_steel-10-0".repeat(5))
  expect totals(tab) == "98 / 0 / 2"
  choose_impact(tab, 2)
  expect velocities(tab)[4] == "−53.4 → −53.4"
  expect totals(tab) == "2 / 0 / 0 / 98"

  tab.type("Moment in the impact", "100")
  expect tab.texts(css(".baton")) == ["2%"]
}

// The true figures are 25.3%, 0%, 12.3% and 62.4%.
test "a lifted ball that hasn't caught up takes no part, and doesn't help to meet a challenge" {
  tab = open_swung("/?row=left-2-5_steel-40-10_rubber-20-0_clay-10-0_wood-2-0")
  expect velocities(tab)[0] == "8.7 → 8.7"
  expect totals(tab) == "25 / 0 / 12 / 63"
  expect tab.is_visible("0 of 5")
}

test "five wooden balls don't read as steel ones do" {
  tab = open_swung("/?row=left-1-30" + "_wood-10-0".repeat(5))
  expect tab.texts(css(".headline"))
    == ["The pulse went all the way through. 44% became heat on the way."]
}

test "an impact of a row that has since been changed can be charted, but not replayed" {
  tab = open_swung("/")
  tab.click("Clay")
  choose_impact(tab, 2)
  tab.press("r")
  expect tab.is_visible("Impact 2")
    and tab.texts(css(".headline")) == ["The pulse mostly died at 4–5."]
  expect totals(tab) == "42 / 0 / 58"
  expect tab.is_visible("The row has changed. Swing it")
  expect tab.count(css(".baton")) == 0 and tab.is_disabled("Stop")
}
