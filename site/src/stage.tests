// Measures in Chromium that a flying ball isn't cut off.
import test_tabs { BrowserTab, css, wait }
import ./driving { open_page, whip }
import ./read_picture { ball_degrees, is_all_in_picture }

with test_tabs

const long_whip =
  "right-1-17_steel-2-2_steel-3-2_steel-5-2_steel-8-2_steel-12-2_steel-18-2_steel-27-2_steel-40-2"

// Watches a flight, which has to stay in the picture, and returns the greatest angle that the ball
// reached.
fn highest_in_flight(tab: BrowserTab, ball: Int) -> F64 {
  var highest = 0.0
  for _ in 0..12 {
    expect is_all_in_picture(tab)
    highest = max(highest, ball_degrees(tab, ball).abs())
    wait(33ms)
  }

  highest
}

test "a ball that's whipped high stays wholly in the picture on a phone" {
  set_time_limit(120s)
  (row, ball, degrees) = each((whip, 5, 63.0), (long_whip, 1, 60.0))
  tab = open_page("/?row={row}", frame_rate: 30, window: (each(360, 390), 800))
  tab.click("Off")
  wait(1s)
  expect highest_in_flight(tab, ball).is_near(degrees, 2.0)
}

// A test skips the camera's glide, which takes 0.3 s, so this looks at when that begins.
test "the camera has time to pull back before slow motion lets the balls fly" {
  set_time_limit(120s)
  tab = open_page("/?row={whip}", frame_rate: 30, window: (360, 800))
  tab.click(each("Slow", "Slower"))
  wait(2s)
  expect tab.count(css(".camera.close")) == 1
  while tab.count(css(".camera.close")) == 1 { wait(33ms) }
  wait(250ms)
  expect tab.is_visible("Into impact 1")
  wait(100ms)
  expect not tab.is_visible("Into impact 1")
}
