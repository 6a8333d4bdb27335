import test_tabs { BrowserTab, css, wait }
import ./reading { ball_x, numbers, open_classic }

with test_tabs

// How wide a ribbon is at the top of the chart and at the bottom, as percents of all the energy.
fn ribbon_ends(tab: BrowserTab, kind: Str, center: Int) -> (Int, Int) {
  points = numbers(tab, ".ribbon.tone-{kind}[data-center='{center}']", "points")
  middle = points.size / 2
  (top, bottom) = (points[0] - points[points.size - 2], points[middle - 2] - points[middle])
  ((top / 0.9).round().to_int_clamped(), (bottom / 0.9).round().to_int_clamped())
}

// By the figures in impact.tests, ball 5 leaves at 0.979 of the speed, and ball 4 at 0.127.
test "the chart shows a pulse going through five steel balls" {
  tab = open_classic()
  tab.click("Swing")
  wait(5s)
  expect tab.texts(css(".story")) == ["The pulse went straight through."]
  expect tab.texts(css(".fates strong")) == List.filled(4, "through")
  expect ribbon_ends(tab, "onward", 50) == (100, 0)
  expect ribbon_ends(tab, "onward", 350) == (0, 2) and ribbon_ends(tab, "onward", 450) == (0, 96)
}

test "the slider stops time in the charted impact, even after the swing has been stopped" {
  tab = open_classic()
  tab.click("Swing")
  wait(5s)
  tab.click("Stop")
  tab.type("Moment in the impact", "50")
  wait(1s)
  expect tab.is_visible("Time is stopped") and tab.count(css("#ball-3 .stress")) == 2
  expect tab.texts(css(".stopwatch strong"))[0] == tab.texts(css(".time"))[2]
  tab.click("Resume")
  wait(2s)
  expect tab.count(css(".baton")) == 0 and tab.is_disabled("Stop")
}

test "a replay puts the balls back for a while, and then the swing goes on from where it was" {
  tab = open_classic()
  tab.click("Off")
  tab.click("Swing")
  wait(1150ms)
  flown_to = ball_x(tab, 5)
  tab.click("Replay")
  wait(1s)
  expect flown_to > 110.0 and ball_x(tab, 5) == 58.08
  wait(1530ms)
  expect (ball_x(tab, 5) - flown_to).abs() < 5.0
}
