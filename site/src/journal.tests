import test_tabs { BrowserTab, css, wait }
import ./driving { open_classic, open_swung, swing_by, until_first_impact }
import ./read_picture { numbers }

with test_tabs

// Swings 100 g of steel into 400 g.
fn light_into_heavy() -> BrowserTab {
  tab = open_classic()
  for _ in 0..3 { tab.click("Remove") }
  tab.click("Ball 2: steel, 100 g")
  tab.type("Weight", "40")
  tab.click("Off")
  tab.click("Swing")
  tab
}

// From 30°, the ball arrives at 59.13 cm/s less 2.7% for drag. With a restitution of 0.995, it
// comes back at 0.596 of that, and the heavy ball leaves at 0.399.
test "the table has each ball's figures, and the row's" {
  tab = light_into_heavy()
  wait(until_first_impact)
  expect tab.texts(css(".figures tbody :is(th, td)")).chunks(4).map(cells => cells.join(" | ")) == [
    "1. Steel, 100 g | 57.5 → −34.3 | 57.5 → −34.3 | 16.5 → 5.9",
    "2. Steel, 400 g | 0.0 → 23.0 | 0.0 → 91.8 | 0.0 → 10.5",
    "The whole row |  | 57.5 → 57.5 | 16.5 → 16.4",
  ]
}

// After 0.8 s of lifting, the balls meet at 0.18 s, and then every 0.36 s.
test "each impact gets a line, and choosing one charts it" {
  tab = light_into_heavy()
  wait(1900ms)
  expect tab.is_visible("3 impacts in this swing") and tab.count(css(".entries li")) == 3
  expect tab.is_visible("Impact 1: The pulse split at 1–2. 35% came back.")
  expect numbers(tab, ".entries li:nth-child(2) path", "transform") == [-1.0, 1.0]

  tab.click(css(".entries li:nth-child(2) button"))
  expect tab.is_visible("Before and after impact 2") and tab.is_visible("Impact 2")
  expect tab.is_visible("−54.5 → −54.5")

  swing_by(tab, "Swing")
  expect tab.is_visible("1 impact in this swing") and tab.is_visible("Impact 1")
}

// From 5°, the heavy ball is sent off at 3.8 cm/s with 64% of the energy, and takes 26 ms to cross
// the gap. By then the first impact is over.
test "a gentle impact that passes on most of the swing's energy is listed" {
  tab = open_swung("/?row=left-1-5_steel-10-0_steel-40-10_steel-40-0", time: 1200ms)
  expect tab.is_visible("2 impacts in this swing")
  expect tab.is_visible("Impact 2: The pulse went through at 2–3.")
}
