import test_tabs { css, wait }
import ./driving { open_classic }
import ./read_picture { hanging }

with test_tabs

test "the keys do what the help says" {
  tab = open_classic()
  tab.press("s")
  wait(1500ms)
  tab.press("p")
  expect tab.is_visible("Time is stopped")
  tab.press("x")
  expect tab.is_disabled("Stop") and tab.count(css(".baton")) == 0
  tab.press("r")
  expect tab.count(css(".baton")) == 1
  tab.press("m")
  expect tab.attribute("Sound", "aria-pressed") == "true"
  tab.click("Clay")
  tab.press("ctrl+z")
  expect hanging(tab) == "steel steel steel steel steel"
  tab.press("?")
  expect tab.is_visible("Reading the chart") and tab.is_visible("Keeping and comparing")
  expect tab.is_visible("Swinging from both ends")
  expect tab.has_text(css(".help"), "then reads “quiet”, and the balls may meet in a later impact")
  tab.click("Close")
  expect not tab.is_visible("Reading the chart")
}
