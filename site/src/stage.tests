import test_tabs { BrowserTab, css, wait }
import ./driving { drag_first_ball, open_classic, open_page }
import ./read_chart { arriving }
import ./read_picture { ball_degrees, ball_x, is_all_in_picture, numbers }

with test_tabs

fn point_at(tab: BrowserTab, millimeters: F64) { tab.point_at(css(".stage"), millimeters, 130.0) }

fn drag_second_ball() -> BrowserTab {
  tab = open_classic()
  point_at(tab, -29.0)
  tab.pointer_down()
  point_at(tab, -73.5)
  tab
}

test "a dragged ball follows the pointer, pushes the ball ahead and leaves the rest" {
  tab = drag_second_ball()
  expect (ball_x(tab, 2) + 73.5).abs() < 1.0 and (ball_x(tab, 1) + 102.5).abs() < 1.0
  expect ball_x(tab, 3) == 0.0
  tab.pointer_up()
  expect tab.value("Balls lifted") == "2" and tab.value("Angle") == "20"
  wait(300ms)
  expect ball_x(tab, 2) > -30.0
}

// From 23.4°, it would arrive at 44.9 cm/s.
test "a dragged ball is let go from the whole degree that Angle shows" {
  tab = open_classic()
  drag_first_ball(tab, 23.4)
  expect tab.value("Angle") == "23"
  wait(500ms)
  expect arriving(tab)[0] == "44.1"
}

test "a ball that is dragged back to its place doesn't swing" {
  tab = drag_second_ball()
  point_at(tab, -30.0)
  tab.pointer_up()
  expect ball_x(tab, 2) == -29.04 and tab.is_disabled("Stop")
}

test "a drag ends if a swing is started from the keyboard meanwhile" {
  tab = drag_second_ball()
  tab.press_in("Swing", "enter")
  point_at(tab, 40.0)
  tab.pointer_up()
  wait(700ms)
  expect ball_x(tab, 3) == 0.0 and ball_x(tab, 2) == -73.5
}

test "a second finger doesn't take over a drag" {
  tab = open_classic()
  tab.finger_down(css(".stage"), -58.0, 130.0)
  tab.finger_move(css(".stage"), -110.0, 130.0)
  tab.finger_down(css(".stage"), 58.0, 130.0, finger: 2)
  tab.finger_move(css(".stage"), 110.0, 130.0, finger: 2)
  tab.finger_up(finger: 2)
  wait(100ms)
  expect (ball_x(tab, 1) + 110.0).abs() < 1.0 and ball_x(tab, 5) == 58.08
}

test "a finger that scrolls the page from a ball neither lifts nor selects it" {
  tab = open_classic()
  tab.resize(390, 600)
  tab.finger_down(css(".stage"), 58.0, 130.0)
  tab.finger_move(css(".stage"), 58.0, 20.0)
  tab.finger_up()
  expect ball_x(tab, 5) == 58.08 and tab.is_disabled("Stop")
  expect tab.attribute("Ball 1: steel, 100 g", "aria-pressed") == "true"
}

const whip = "left-1-25_steel-40-2_steel-23-2_steel-13-2_steel-7-2_steel-4-2"

const long_whip =
  "right-1-17_steel-2-2_steel-3-2_steel-5-2_steel-8-2_steel-12-2_steel-18-2_steel-27-2_steel-40-2"

// Watches a flight, which has to stay in the picture, and returns the greatest angle that the ball
// reached.
fn highest_in_flight(tab: BrowserTab, ball: Int) -> F64 {
  var highest = 0.0
  for _ in 0..12 {
    expect is_all_in_picture(tab)
    highest = max(highest, ball_degrees(tab, ball).abs())
    wait(33ms)
  }

  highest
}

test "a ball that's whipped high stays wholly in the picture on a phone" {
  set_time_limit(120s)
  (row, ball, degrees) = each((whip, 5, 63.0), (long_whip, 1, 60.0))
  tab = open_page("/?row={row}", frame_rate: 30, window: (each(360, 390), 800))
  tab.click("Off")
  wait(1s)
  expect highest_in_flight(tab, ball).is_near(degrees, 2.0)
}

// A test skips the camera's glide, which takes 0.3 s, so this looks at when that begins.
test "the camera has time to pull back before slow motion lets the balls fly" {
  set_time_limit(120s)
  tab = open_page("/?row={whip}", frame_rate: 30, window: (360, 800))
  tab.click(each("Slow", "Slower"))
  wait(2s)
  expect tab.count(css(".camera.close")) == 1
  while tab.count(css(".camera.close")) == 1 { wait(33ms) }
  wait(250ms)
  expect tab.is_visible("Into impact 1")
  wait(100ms)
  expect not tab.is_visible("Into impact 1")
}

// The whip needs room at 25° and none at 10°, so each drag changes what the next swing needs.
test "a dragged ball stays under the finger, and the room is fitted to its swing once it's let go" {
  set_time_limit(120s)
  (angle, pixels) = each(("25", 18.0), ("10", 53.0))
  tab = open_page("/?row={whip}", frame_rate: 30, window: (390, 800))
  tab.click("Stop")
  tab.type("Angle", angle)
  (before, picture) = (tab.bounding_box(css("#ball-1 .body")), tab.bounding_box(css(".stage")))
  (x, width) = (ball_x(tab, 1), numbers(tab, ".stage", "viewBox")[2])
  tab.finger_down(css(".stage"), x, 130.0)
  tab.finger_move(css(".stage"), x - pixels * width / picture.width, 130.0)

  held = tab.bounding_box(css("#ball-1 .body"))
  expect (held.x + held.width / 2.0).is_near(before.x + before.width / 2.0 - pixels, 1.0)
  tab.finger_up()
  expect (numbers(tab, ".stage", "viewBox")[2] > width) == (angle == "10")
  expect numbers(tab, ".stage", "viewBox")[2] != width
}
