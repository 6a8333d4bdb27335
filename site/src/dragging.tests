// Grabbing a ball, dragging it aside and letting it go.
import test_tabs { BrowserTab, css, wait }
import ./driving { choose_impact, drag_first_ball, open_classic, open_page, whip }
import ./read_chart { arriving }
import ./read_picture { ball_degrees, ball_x, is_all_in_picture, numbers }

with test_tabs

fn point_at(tab: BrowserTab, millimeters: F64) { tab.point_at(css(".stage"), millimeters, 130.0) }

fn drag_second_ball() -> BrowserTab {
  tab = open_classic()
  point_at(tab, -29.0)
  tab.pointer_down()
  point_at(tab, -73.5)
  tab
}

test "a dragged ball follows the pointer, pushes the ball ahead and leaves the rest" {
  tab = drag_second_ball()
  expect (ball_x(tab, 2) + 73.5).abs() < 1.0 and (ball_x(tab, 1) + 102.5).abs() < 1.0
  expect ball_x(tab, 3) == 0.0
  tab.pointer_up()
  expect tab.value("Balls lifted") == "2" and tab.value("Angle") == "20"
  wait(300ms)
  expect ball_x(tab, 2) > -30.0
}

// From 23.4°, it would arrive at 44.9 cm/s.
test "a dragged ball is let go from the whole degree that Angle shows" {
  tab = open_classic()
  drag_first_ball(tab, 23.4)
  expect tab.value("Angle") == "23"
  wait(500ms)
  expect arriving(tab)[0] == "44.1"
}

test "a ball that is dragged back to its place doesn't swing" {
  tab = drag_second_ball()
  point_at(tab, -30.0)
  tab.pointer_up()
  expect ball_x(tab, 2) == -29.04 and tab.is_disabled("Stop")
}

test "a drag ends if a swing is started from the keyboard meanwhile" {
  tab = drag_second_ball()
  tab.press_in("Swing", "enter")
  point_at(tab, 40.0)
  tab.pointer_up()
  wait(700ms)
  expect ball_x(tab, 3) == 0.0 and ball_x(tab, 2) == -73.5
}

test "a second finger doesn't take over a drag" {
  tab = open_classic()
  tab.finger_down(css(".stage"), -58.0, 130.0)
  tab.finger_move(css(".stage"), -110.0, 130.0)
  tab.finger_down(css(".stage"), 58.0, 130.0, finger: 2)
  tab.finger_move(css(".stage"), 110.0, 130.0, finger: 2)
  tab.finger_up(finger: 2)
  wait(100ms)
  expect (ball_x(tab, 1) + 110.0).abs() < 1.0 and ball_x(tab, 5) == 58.08
}

test "a finger that scrolls the page from a ball neither lifts nor selects it" {
  tab = open_classic()
  tab.resize(390, 600)
  tab.finger_down(css(".stage"), 58.0, 130.0)
  tab.finger_move(css(".stage"), 58.0, 20.0)
  tab.finger_up()
  expect ball_x(tab, 5) == 58.08 and tab.is_disabled("Stop")
  expect tab.attribute("Ball 1: steel, 100 g", "aria-pressed") == "true"
}

// The whip needs room at 25° and none at 10°, so each drag changes what the next swing needs.
test "a dragged ball stays under the finger, and the room is fitted to its swing once it's let go" {
  set_time_limit(120s)
  (angle, pixels) = each(("25", 18.0), ("10", 53.0))
  tab = open_page("/?row={whip}", frame_rate: 30, window: (390, 800))
  tab.click("Stop")
  tab.type("Angle", angle)
  (before, picture) = (tab.bounding_box(css("#ball-1 .body")), tab.bounding_box(css(".stage")))
  (x, width) = (ball_x(tab, 1), numbers(tab, ".stage", "viewBox")[2])
  tab.finger_down(css(".stage"), x, 130.0)
  tab.finger_move(css(".stage"), x - pixels * width / picture.width, 130.0)

  held = tab.bounding_box(css("#ball-1 .body"))
  expect (held.x + held.width / 2.0).is_near(before.x + before.width / 2.0 - pixels, 1.0)
  tab.finger_up()
  expect (numbers(tab, ".stage", "viewBox")[2] > width) == (angle == "10")
  expect numbers(tab, ".stage", "viewBox")[2] != width
}

// How many of the window's pixels the picture gives to a millimeter.
fn scale(tab: BrowserTab) -> F64 {
  tab.bounding_box(css(".base")).width / numbers(tab, ".base", "width")[0]
}

// Where a ball's center is, from the top left corner of the theater.
fn center(tab: BrowserTab, ball: Int) -> (F64, F64) {
  (base, theater) = (tab.bounding_box(css(".base")), tab.bounding_box(css(".theater")))
  above_base = numbers(tab, ".base", "y")[0] - numbers(tab, "#ball-{ball}", "transform")[1]
  (
    base.x + base.width / 2.0 + ball_x(tab, ball) * scale(tab) - theater.x,
    base.y - above_base * scale(tab) - theater.y,
  )
}

test "a ball that's grabbed in slow motion doesn't jump away, and swings when it's let go" {
  set_time_limit(120s)
  tab = open_page("/", frame_rate: 20, window: (1280, 800))
  tab.click("The classic")
  whole = scale(tab)
  wait(1600ms)
  ((x, y), zoomed) = (center(tab, 1), scale(tab))
  expect tab.is_visible("Into impact 1") and zoomed > 2.0 * whole

  tab.point_at(css(".theater"), x, y)
  tab.pointer_down()
  tab.point_at(css(".theater"), x - 60.0, y)
  wait(1s)
  expect scale(tab).is_near(zoomed, 0.01) and center(tab, 1).0.is_near(x - 60.0, 1.0)
  expect tab.value("Angle") == "7"

  tab.pointer_up()
  expect ball_degrees(tab, 1).is_near(7.0, 0.01)
  expect scale(tab).is_near(whole, 0.01) and is_all_in_picture(tab)
  wait(500ms)
  expect arriving(tab)[0] == "13.4"
}

type Occasion = lifted | first_impact | later_impact | replay | paused | replay_with_less_motion

// The whip's swing needs a wider picture at 25° than at 10°, so its replay has one of its own.
fn whip_at(occasion: Occasion, width: Int) -> BrowserTab {
  tab = open_page("/?row={whip}", frame_rate: 10, window: (width, 900))
  if occasion == :later_impact { tab.click("Off") }
  wait(match occasion {
    :lifted => 800ms
    :later_impact => 2500ms
    else => 1500ms
  })

  if occasion is :lifted | :first_impact { return tab }
  if occasion == :replay_with_less_motion { tab.set_reduced_motion(true) }
  tab.click("Stop")
  tab.type("Angle", "10")
  choose_impact(tab, if occasion == :later_impact { 3 } else { 1 })
  wait(300ms)
  if occasion == :paused { tab.click("Pause") }
  tab
}

// By the time that the pointer moves, slow motion may have begun or ended.
test "whenever a ball is grabbed, the picture stays as it is and the ball follows the pointer" {
  set_time_limit(120s)
  occasion = each(Occasion.all)
  (width, ball, hesitation) = each((1280, 2, 0s), (390, 5, 6s))
  tab = whip_at(occasion, width)
  ((x, y), base) = (center(tab, ball), tab.bounding_box(css(".base")))
  tab.point_at(css(".theater"), x, y)
  tab.pointer_down()
  wait(hesitation)
  for pixels in [-12.0, 5.0] {
    tab.point_at(css(".theater"), x + pixels, y)
    wait(500ms)
    expect center(tab, ball).0.is_near(x + pixels, 1.0)
    held = tab.bounding_box(css(".base"))
    expect [held.x - base.x, held.y - base.y, held.width - base.width].all(
      shift => shift.abs() < 0.5
    )
  }

  tab.pointer_up()
  expect is_all_in_picture(tab)
}

test "the picture is whole again once a drag from slow motion is canceled, or stopped by a key" {
  set_time_limit(120s)
  tab = whip_at(:first_impact, 390)
  ((x, y), zoomed) = (center(tab, 1), scale(tab))
  tab.finger_down(css(".theater"), x, y)
  if each(true, false) {
    tab.finger_move(css(".theater"), x - 6.0, y)
    expect scale(tab).is_near(zoomed, 0.01) and not tab.is_visible("Into impact 1")

    // The browser takes over to scroll.
    tab.finger_move(css(".theater"), x - 6.0, y - 110.0)
  } else {
    tab.finger_move(css(".theater"), x - 60.0, y)
    expect scale(tab).is_near(zoomed, 0.01) and not is_all_in_picture(tab)
    tab.press("x")
  }

  expect scale(tab) < zoomed / 1.5 and is_all_in_picture(tab) and ball_degrees(tab, 1) == 0.0
}
