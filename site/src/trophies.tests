import test_tabs { css, open_blank_tab, open_tab, wait }

with test_tabs

test "a challenge is met once its impact has been shown, and is remembered" {
  tab = open_tab("/?row=left-1-30_steel-2-0_steel-40-0")
  wait(2s)
  expect tab.is_visible("0 of 5")
  wait(2s)
  expect tab.is_visible("Challenge met: Return to sender") and tab.is_visible("1 of 5")

  tab.reload()
  wait(4s)
  expect tab.texts(css(".met strong")) == ["Return to sender"]
  expect not tab.is_visible("Challenge met: Return to sender")

  tab.click("Clay")
  tab.click("Off")
  tab.click("Swing")
  wait(1100ms)
  expect tab.texts(css(".met strong")) == ["Return to sender", "Thud"]
}

test "a challenge that was met stays met, though the same swing wouldn't meet it now" {
  tab = open_blank_tab()
  tab.store(:local, "challenges", `{"names":["team"]}`)
  tab.visit("/?row=left-2-5_steel-40-10_rubber-20-0_clay-10-0_wood-2-0")
  tab.click("Off")
  wait(2s)
  expect tab.is_visible("25% went on") and tab.texts(css(".met strong")) == ["Mixed team"]
}
