// Helpers that open the page and work its controls.
import test_tabs { BrowserTab, css, open_tab, wait }
import ./read_picture { ball_degrees, ball_x }

pub const classic = "left-1-30_steel-10-0_steel-10-0_steel-10-0_steel-10-0_steel-10-0"
pub const whip = "left-1-25_steel-40-2_steel-23-2_steel-13-2_steel-7-2_steel-4-2"

// A lift takes 0.8 s and the fall takes 0.18 s, so by now a swing's first impact has begun.
pub const until_first_impact = 1100ms

// Fewer frames a second make a test quicker. `window` is a width and a height in pixels.
pub fn open_page(address: Str, frame_rate: Int? = none, window: (Int, Int)? = none) -> BrowserTab {
  tab = open_tab(address)
  if window is some((width, height)) { tab.resize(width, height) }
  if frame_rate is some(rate) { tab.set_frame_rate(rate) }
  tab
}

// The page has five steel balls of 100 g, hanging still.
pub fn open_classic() -> BrowserTab {
  tab = open_page("/")
  tab.click("The classic")
  tab.click("Stop")
  tab
}

// The page has swung for a while, with slow motion off.
pub fn open_swung(address: Str, time: Duration = 3s, frame_rate: Int? = none) -> BrowserTab {
  tab = open_page(address, frame_rate: frame_rate)
  tab.click("Off")
  wait(time)
  tab
}

// The page is showing its first impact in slow motion.
pub fn open_to_impact(address: Str) -> BrowserTab {
  tab = open_page(address, frame_rate: 20)
  wait(until_first_impact)
  tab
}

// Likewise, and that impact has been kept.
pub fn open_kept(address: Str) -> BrowserTab {
  tab = open_to_impact(address)
  tab.click("Keep")
  tab
}

// Presses a button that starts a swing, and waits for its first impact.
pub fn swing_by(tab: BrowserTab, button: Str) {
  tab.click(button)
  wait(until_first_impact)
}

// Opens a link, and waits for its swing's first impact.
pub fn follow_link(tab: BrowserTab, address: Str) {
  tab.visit(address)
  wait(until_first_impact)
}

pub fn choose_impact(tab: BrowserTab, number: Int) {
  tab.click(css(".entries li:nth-child({number}) button"))
}

pub fn make_third_ball(tab: BrowserTab, material: Str) {
  tab.click(css(".ball-chip[aria-label^='Ball 3']"))
  tab.click(material)
}

// Drags the first ball out to the left, and lets go.
pub fn drag_first_ball(tab: BrowserTab, degrees: F64) {
  x = ball_x(tab, 1)
  tab.point_at(css(".stage"), x, 130.0)
  tab.pointer_down()
  tab.point_at(css(".stage"), x - 130.0 * degrees.to_radians().sin(), 130.0)
  expect ball_degrees(tab, 1).is_near(degrees, 0.09)
  tab.pointer_up()
}
