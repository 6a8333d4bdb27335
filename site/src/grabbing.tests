// A ball that's grabbed stays under the pointer. All of this is measured in the window's pixels.
import test_tabs { BrowserTab, css, open_tab, wait }
import ./reading { ball_x, numbers }

with test_tabs

// How many pixels the picture gives to a millimeter.
fn scale(tab: BrowserTab) -> F64 {
  tab.bounding_box(css(".base")).width / numbers(tab, ".base", "width")[0]
}

// Where a ball's center is, from the top left corner of the theater.
fn center(tab: BrowserTab, ball: Int) -> (F64, F64) {
  (base, theater) = (tab.bounding_box(css(".base")), tab.bounding_box(css(".theater")))
  above_base = numbers(tab, ".base", "y")[0] - numbers(tab, "#ball-{ball}", "transform")[1]
  (
    base.x + base.width / 2.0 + ball_x(tab, ball) * scale(tab) - theater.x,
    base.y - above_base * scale(tab) - theater.y,
  )
}

fn is_all_in_picture(tab: BrowserTab) -> Bool {
  picture = tab.bounding_box(css(".stage"))
  tab.bounding_boxes(css(".stage .body")).all(body => {
    picture.x <= body.x
      and body.x + body.width <= picture.x + picture.width
      and picture.y <= body.y
      and body.y + body.height <= picture.y + picture.height
  })
}

test "a ball that's grabbed in slow motion doesn't jump away, and swings when it's let go" {
  set_time_limit(120s)
  tab = open_tab("/")
  tab.resize(1280, 800)
  tab.set_frame_rate(20)
  tab.click("The classic")
  whole = scale(tab)
  wait(1600ms)
  ((x, y), zoomed) = (center(tab, 1), scale(tab))
  expect tab.is_visible("Into impact 1") and zoomed > 2.0 * whole

  tab.point_at(css(".theater"), x, y)
  tab.pointer_down()
  tab.point_at(css(".theater"), x - 60.0, y)
  wait(1s)
  expect scale(tab).is_near(zoomed, 0.01) and center(tab, 1).0.is_near(x - 60.0, 1.0)
  expect tab.value("Angle") == "7"

  tab.pointer_up()
  expect numbers(tab, "#ball-1", "transform")[2].is_near(7.0, 0.01)
  expect scale(tab).is_near(whole, 0.01) and is_all_in_picture(tab)
  wait(500ms)
  expect tab.texts(css(".figures tbody :is(th, td)"))[1].starts_with("13.4 → ")
}
