import test_tabs { open_tab, wait }

test "a swing plays through with the sound on, slowed or not" with test_tabs {
  tab = open_tab("/")
  expect tab.attribute("Sound", "aria-pressed") == "false"
  tab.click("Sound")
  wait(3s)
  tab.click("Off")
  tab.click("Swing")
  wait(1500ms)
  expect tab.attribute("Sound", "aria-pressed") == "true"
    and tab.is_visible("2 impacts in this swing")
}
