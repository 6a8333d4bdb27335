// A ball that's grabbed stays under the pointer. All of this is measured in the window's pixels.
import test_tabs { BrowserTab, css, wait }
import ./driving { choose_impact, open_page }
import ./read_chart { arriving }
import ./read_picture { ball_degrees, ball_x, is_all_in_picture, numbers }

with test_tabs

// How many pixels the picture gives to a millimeter.
fn scale(tab: BrowserTab) -> F64 {
  tab.bounding_box(css(".base")).width / numbers(tab, ".base", "width")[0]
}

// Where a ball's center is, from the top left corner of the theater.
fn center(tab: BrowserTab, ball: Int) -> (F64, F64) {
  (base, theater) = (tab.bounding_box(css(".base")), tab.bounding_box(css(".theater")))
  above_base = numbers(tab, ".base", "y")[0] - numbers(tab, "#ball-{ball}", "transform")[1]
  (
    base.x + base.width / 2.0 + ball_x(tab, ball) * scale(tab) - theater.x,
    base.y - above_base * scale(tab) - theater.y,
  )
}

test "a ball that's grabbed in slow motion doesn't jump away, and swings when it's let go" {
  set_time_limit(120s)
  tab = open_page("/", frame_rate: 20, window: (1280, 800))
  tab.click("The classic")
  whole = scale(tab)
  wait(1600ms)
  ((x, y), zoomed) = (center(tab, 1), scale(tab))
  expect tab.is_visible("Into impact 1") and zoomed > 2.0 * whole

  tab.point_at(css(".theater"), x, y)
  tab.pointer_down()
  tab.point_at(css(".theater"), x - 60.0, y)
  wait(1s)
  expect scale(tab).is_near(zoomed, 0.01) and center(tab, 1).0.is_near(x - 60.0, 1.0)
  expect tab.value("Angle") == "7"

  tab.pointer_up()
  expect ball_degrees(tab, 1).is_near(7.0, 0.01)
  expect scale(tab).is_near(whole, 0.01) and is_all_in_picture(tab)
  wait(500ms)
  expect arriving(tab)[0] == "13.4"
}

type Occasion = lifted | first_impact | later_impact | replay | paused | replay_with_less_motion

// The whip's swing needs a wider picture at 25° than at 10°, so its replay has one of its own.
fn whip_at(occasion: Occasion, width: Int) -> BrowserTab {
  tab = open_page(
    "/?row=left-1-25_steel-40-2_steel-23-2_steel-13-2_steel-7-2_steel-4-2",
    frame_rate: 10,
    window: (width, 900),
  )
  if occasion == :later_impact { tab.click("Off") }
  wait(match occasion {
    :lifted => 800ms
    :later_impact => 2500ms
    else => 1500ms
  })

  if occasion is :lifted | :first_impact { return tab }
  if occasion == :replay_with_less_motion { tab.set_reduced_motion(true) }
  tab.click("Stop")
  tab.type("Angle", "10")
  choose_impact(tab, if occasion == :later_impact { 3 } else { 1 })
  wait(300ms)
  if occasion == :paused { tab.click("Pause") }
  tab
}

// By the time that the pointer moves, slow motion may have begun or ended.
test "whenever a ball is grabbed, the picture stays as it is and the ball follows the pointer" {
  set_time_limit(120s)
  occasion = each(Occasion.all)
  (width, ball, hesitation) = each((1280, 2, 0s), (390, 5, 6s))
  tab = whip_at(occasion, width)
  ((x, y), base) = (center(tab, ball), tab.bounding_box(css(".base")))
  tab.point_at(css(".theater"), x, y)
  tab.pointer_down()
  wait(hesitation)
  for pixels in [-12.0, 5.0] {
    tab.point_at(css(".theater"), x + pixels, y)
    wait(500ms)
    expect center(tab, ball).0.is_near(x + pixels, 1.0)
    held = tab.bounding_box(css(".base"))
    expect [held.x - base.x, held.y - base.y, held.width - base.width].all(
      shift => shift.abs() < 0.5
    )
  }

  tab.pointer_up()
  expect is_all_in_picture(tab)
}

test "the picture is whole again once a drag from slow motion is canceled, or stopped by a key" {
  set_time_limit(120s)
  tab = whip_at(:first_impact, 390)
  ((x, y), zoomed) = (center(tab, 1), scale(tab))
  tab.finger_down(css(".theater"), x, y)
  if each(true, false) {
    tab.finger_move(css(".theater"), x - 6.0, y)
    expect scale(tab).is_near(zoomed, 0.01) and not tab.is_visible("Into impact 1")

    // The browser takes over to scroll.
    tab.finger_move(css(".theater"), x - 6.0, y - 110.0)
  } else {
    tab.finger_move(css(".theater"), x - 60.0, y)
    expect scale(tab).is_near(zoomed, 0.01) and not is_all_in_picture(tab)
    tab.press("x")
  }

  expect scale(tab) < zoomed / 1.5 and is_all_in_picture(tab) and ball_degrees(tab, 1) == 0.0
}
