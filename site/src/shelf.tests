import test_tabs { css, open_blank_tab, open_tab, wait }
import ./read_picture { hanging }

with test_tabs

test "the page opens by swinging a mixed row" {
  tab = open_tab("/")
  wait(2s)
  expect hanging(tab) == "steel wood rubber steel clay"
  expect tab.texts(css(".headline")) == ["The pulse split at 3–4 and mostly died at 4–5."]
}

test "it waits to be swung if the person prefers less motion" {
  tab = open_blank_tab()
  tab.set_reduced_motion(true)
  tab.visit("/")
  expect tab.is_disabled("Stop")
  expect tab.is_visible("Swing a ball, and the path of its pulse will be charted here.")
}

test "a lesson goes when its row is changed, and Undo brings back a row that was replaced" {
  tab = open_tab("/")
  tab.click("The classic")
  expect tab.has_text(css(".lesson"), "One in, one out")
  tab.click("Clay")
  expect tab.has_text(css(".lesson"), "This setup is your own")
  tab.click("The courier")
  tab.click("Undo")
  expect hanging(tab) == "clay steel steel steel steel"
}
