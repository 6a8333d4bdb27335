import test_tabs { css, open_tab, wait }

with test_tabs

test "a challenge is met once its impact has been shown, and is remembered" {
  tab = open_tab("/?row=left-1-30_steel-2-0_steel-40-0")
  wait(2s)
  expect tab.is_visible("0 of 5")
  wait(2s)
  expect tab.is_visible("Challenge met: Return to sender") and tab.is_visible("1 of 5")

  tab.reload()
  wait(4s)
  expect tab.texts(css(".met strong")) == ["Return to sender"]
  expect not tab.is_visible("Challenge met: Return to sender")

  tab.click("Clay")
  tab.click("Off")
  tab.click("Swing")
  wait(1100ms)
  expect tab.texts(css(".met strong")) == ["Return to sender", "Thud"]
}
