import test_tabs { BrowserTab, css, wait }
import ./reading { ball_x, open_classic }

with test_tabs

fn point_at(tab: BrowserTab, millimeters: F64) { tab.point_at(css(".stage"), millimeters, 130.0) }

fn drag_second_ball() -> BrowserTab {
  tab = open_classic()
  point_at(tab, -29.0)
  tab.pointer_down()
  point_at(tab, -73.5)
  tab
}

test "a dragged ball follows the pointer, pushes the ball ahead and leaves the rest" {
  tab = drag_second_ball()
  expect (ball_x(tab, 2) + 73.5).abs() < 1.0 and (ball_x(tab, 1) + 102.5).abs() < 1.0
  expect ball_x(tab, 3) == 0.0
  tab.pointer_up()
  expect tab.value("Balls lifted") == "2" and tab.value("Angle") == "20"
  wait(300ms)
  expect ball_x(tab, 2) > -30.0
}

test "a ball that is dragged back to its place doesn't swing" {
  tab = drag_second_ball()
  point_at(tab, -30.0)
  tab.pointer_up()
  expect ball_x(tab, 2) == -29.04 and tab.is_disabled("Stop")
}

test "a drag ends if a swing is started from the keyboard meanwhile" {
  tab = drag_second_ball()
  tab.press_in("Swing", "enter")
  point_at(tab, 40.0)
  tab.pointer_up()
  wait(700ms)
  expect ball_x(tab, 3) == 0.0 and ball_x(tab, 2) == -73.5
}

test "a second finger doesn't take over a drag" {
  tab = open_classic()
  tab.finger_down(css(".stage"), -58.0, 130.0)
  tab.finger_move(css(".stage"), -110.0, 130.0)
  tab.finger_down(css(".stage"), 58.0, 130.0, finger: 2)
  tab.finger_move(css(".stage"), 110.0, 130.0, finger: 2)
  tab.finger_up(finger: 2)
  wait(100ms)
  expect (ball_x(tab, 1) + 110.0).abs() < 1.0 and ball_x(tab, 5) == 58.08
}

test "a finger that scrolls the page from a ball neither lifts nor selects it" {
  tab = open_classic()
  tab.resize(390, 600)
  tab.finger_down(css(".stage"), 58.0, 130.0)
  tab.finger_move(css(".stage"), 58.0, 20.0)
  tab.finger_up()
  expect ball_x(tab, 5) == 58.08 and tab.is_disabled("Stop")
  expect tab.attribute("Ball 1: steel, 100 g", "aria-pressed") == "true"
}
