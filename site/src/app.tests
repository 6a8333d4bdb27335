import test_tabs { css, open_tab, wait }
import ./driving { open_classic, open_page, swing_by }
import ./read_chart { arriving, leaving }
import ./read_picture { ball_x }

with test_tabs

// Balls of 100 g of steel are 29.04 mm across, and 30° on a 130 mm string is 65 mm aside.
test "Swing lifts the first ball, and the last one flies out" {
  tab = open_classic()
  expect ball_x(tab, 1) == -58.08 and ball_x(tab, 5) == 58.08
  tab.click("Swing")
  wait(700ms)
  expect ball_x(tab, 1) == -123.08 and ball_x(tab, 2) == -29.04
  wait(2s)
  expect ball_x(tab, 5) == 58.08
  wait(1s)
  expect ball_x(tab, 5) > 110.0
}

// The radii are 23.05, 8.49, 50.31 and 13.84 mm, and a center is written to a hundredth.
test "balls of all sizes are drawn in order, and clear of each other, as they swing" {
  tab = open_tab("/?row=right-2-40_steel-40-0_steel-2-0_wood-40-0_clay-2-0")
  tab.click("Off")
  for _ in 0..60 {
    wait(50ms)
    xs = [1, 2, 3, 4].map(number => ball_x(tab, number))
    for i, least in [31.54, 58.8, 64.15] { expect xs[i + 1] - xs[i] > least - 0.02 }
  }

  expect tab.count(css(".entries li")) > 1
}

test "the lift's settings choose the end, the number of balls and the angle" {
  tab = open_classic()
  tab.click("From right")
  tab.type("Balls lifted", "2")
  tab.type("Angle", "10")
  tab.click("Swing")
  wait(700ms)
  expect [3, 4, 5].map(number => ball_x(tab, number)) == [0.0, 51.61, 80.65]
}

test "a swing can be paused, resumed and stopped" {
  tab = open_classic()
  tab.click("Off")
  swing_by(tab, "Swing")
  tab.click("Pause")
  paused_at = ball_x(tab, 5)
  wait(1s)
  expect paused_at > 90.0 and ball_x(tab, 5) == paused_at
  tab.click("Resume")
  wait(50ms)
  expect ball_x(tab, 5) > paused_at
  tab.click("Stop")
  expect ball_x(tab, 5) == 58.08 and tab.is_disabled("Stop") and tab.is_disabled("Pause")
}

test "a lift can be paused, and goes on to an angle that was chosen meanwhile" {
  tab = open_tab("/")
  tab.click("The classic")
  wait(300ms)
  tab.click("Pause")
  paused_at = ball_x(tab, 1)
  wait(2s)
  expect tab.is_visible("Time is stopped") and paused_at < -58.08 and ball_x(tab, 1) == paused_at
  tab.type("Angle", "20")
  swing_by(tab, "Resume")
  expect arriving(tab)[0] == "38.4" and leaving(tab)[4] == "37.6"
}

// Drag alone stills the highest flight in 32 s.
test "a full row of the hardest and softest balls swings to a stop" {
  set_time_limit(120s)
  tab = open_tab(
    "/?row=left-1-40_steel-40-10_steel-2-0_steel-2-0_rubber-40-10_clay-40-0_steel-2-0_steel-2-10_rubber-40-0"
  )
  tab.click("Off")
  expect not tab.is_disabled("Stop")
  wait(33s)
  expect tab.is_disabled("Stop")
}

test "the widest row fits a phone, where a button under the settings brings the cradle into view" {
  tab = open_tab("/?row=left-1-30" + "_wood-40-10".repeat(8))
  tab.resize(360, 700)
  wait(1500ms)
  expect not tab.overflows_horizontally(css("html"))
  tab.click("Swing this row")
  wait(500ms)
  expect tab.bounding_box(css(".stage")).y >= 0.0
}

test "the angle's slider follows the row's limit, down and up again" {
  tab = open_tab("/")
  tab.click("The whip")
  expect tab.value("Angle") == "25"
  expect tab.is_visible("Up to 25° here, so that the lightest ball can’t fly over the bar.")
  tab.click("The classic")
  expect tab.value("Angle") == "30"
}

test "the page survives being used at random" {
  set_time_limit(120s)
  tab = open_page("/", frame_rate: 10)
  for _ in 0..6 {
    wait(1200ms)
    tab.run_random_steps(15)
  }
}
