import test_tabs { BrowserTab, css, open_tab, wait }
import ./driving { open_classic }
import ./read_picture { ball_x, hanging }

with test_tabs

test "a ball's material, weight and gap change the cradle" {
  tab = open_classic()
  tab.click("Ball 2: steel, 100 g")
  tab.click("Wood")
  tab.type("Weight", "40")
  tab.type("Gap to next", "7")
  expect hanging(tab) == "steel wood steel steel steel"
  expect tab.is_visible("400 g") and tab.is_visible("0.7 mm")

  // The radii are 14.52 mm and 50.31 mm.
  expect (ball_x(tab, 2) - ball_x(tab, 1) - 64.83).abs() < 0.02
  expect (ball_x(tab, 3) - ball_x(tab, 2) - 65.53).abs() < 0.02
}

test "a row has from two balls to eight" {
  tab = open_classic()
  tab.click("Clay")
  for _ in 0..3 { tab.click("Add a ball") }
  expect hanging(tab) == "clay clay clay clay steel steel steel steel"
  expect tab.is_disabled("Add a ball")

  tab.type("Balls lifted", "8")
  for _ in 0..6 { tab.click("Remove") }
  expect hanging(tab) == "clay clay" and tab.is_disabled("Remove")
  expect tab.value("Balls lifted") == "2"
}

test "Undo takes back one change, or one run of a slider" {
  tab = open_tab("/")
  tab.click("Steel")
  expect tab.is_disabled("Undo")
  tab.click("Rubber")
  for weight in ["11", "12", "13"] { tab.type("Weight", weight) }
  tab.click("Undo")
  expect tab.is_visible("Ball 1: rubber, 80 g")
  tab.click("Undo")
  expect tab.is_visible("Ball 1: steel, 80 g") and tab.is_disabled("Undo")
}

test "removing a ball in slow motion stops the swing, and marks the chart as out of date" {
  tab = open_classic()
  tab.click("Swing")
  wait(2s)
  tab.click("Remove")
  expect tab.count(css(".baton")) == 0 and tab.count(css(".lanes li")) == 5
  tab.click("The row has changed. Swing it")
  wait(2s)
  expect tab.count(css(".lanes li")) == 4 and tab.is_visible("Replay")
}

test "clicking a ball on the cradle selects it" {
  tab = open_classic()
  tab.click(css("#ball-4"))
  tab.click("Clay")
  expect hanging(tab) == "steel steel steel clay steel"
}

test "a ball can be rehung in another place" {
  tab = open_classic()
  tab.click("Wood")
  tab.press_in("Move ball 1", "space")
  tab.press("right")
  tab.press("right")
  tab.press("space")
  expect hanging(tab) == "steel steel wood steel steel"
}

test "Undo leaves an angle that was chosen after the change" {
  tab = open_classic()
  tab.click("Clay")
  tab.type("Angle", "12")
  tab.click("Undo")
  expect tab.is_visible("Ball 1: steel, 100 g") and tab.value("Angle") == "12"
}

test "Undo goes back to a weight that was swung" {
  tab = open_classic()
  tab.type("Weight", "20")
  tab.click("Swing")
  wait(1s)
  tab.type("Weight", "30")
  tab.click("Undo")
  expect tab.is_visible("Ball 1: steel, 200 g")
}

type Change = material | weight | gap | add | remove

fn change_row(tab: BrowserTab, change: Change, is_second: Bool) {
  match change {
    :material => tab.click(if is_second { "Wood" } else { "Clay" })
    :weight => tab.type("Weight", if is_second { "12" } else { "11" })
    :gap => tab.type("Gap to next", if is_second { "2" } else { "1" })
    :add => tab.click("Add a ball")
    :remove => tab.click("Remove")
  }
}

// The lift and the row, as the address has them once it has settled.
fn addressed(tab: BrowserTab) -> (Text, Text) {
  wait(500ms)
  address = tab.address()
  (start, row) = address.cut('_')
  (start.strip_prefix("/?row=") else panic("no lift"), row else panic("no row"))
}

test "after any change to a row that was swung, Undo brings back that row and does nothing else" {
  (first, second) = (each(Change.all), each(Change.all))
  tab = open_classic()
  change_row(tab, first, false)
  tab.click("Swing")
  (_, swung) = addressed(tab)
  change_row(tab, second, true)
  tab.click("From right")
  tab.type("Balls lifted", "2")
  tab.type("Angle", "12")
  tab.click("Undo")
  expect addressed(tab) == ("right-2-12", swung)
}

test "undoing a ready-made row brings back the lift that it replaced" {
  tab = open_tab("/?row=right-1-12_wood-5-0_clay-7-0")
  tab.click("Two for two")
  tab.click("Undo")
  expect addressed(tab) == ("right-1-12", "wood-5-0_clay-7-0")
}

test "a ball that's added is a copy of the selected one, and is selected in its place" {
  tab = open_tab("/")
  tab.click("Ball 3: rubber, 60 g")
  tab.click("Add a ball")
  expect tab.attribute("Ball 4: rubber, 60 g", "aria-pressed") == "true"
  expect addressed(tab)
    == ("left-1-30", "steel-8-0_wood-6-0_rubber-6-3_rubber-6-3_steel-30-3_clay-30-0")
  tab.click("Undo")
  expect hanging(tab) == "steel wood rubber steel clay"
}

test "the last ball's gap is hidden until it has a neighbor" {
  tab = open_tab("/?row=left-1-30_steel-10-0_wood-10-0_clay-10-7")
  tab.click("Ball 3: clay, 100 g")
  expect not tab.is_visible("Gap to next")
  tab.click("Add a ball")
  tab.click("Ball 3: clay, 100 g")
  expect tab.is_visible("Gap to next") and tab.is_visible("0.7 mm")
}
