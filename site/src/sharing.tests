import test_tabs { css, open_tab, wait }
import ./reading { hanging }

with test_tabs

test "a link opens its row, and swings it" {
  tab = open_tab("/?row=right-1-20_steel-40-0_steel-4-0_steel-4-0")
  wait(1500ms)
  expect tab.texts(css(".story")) == ["The pulse turned back at 1–2."]
    and tab.value("Angle") == "20"
}

test "a row outlasts a reload" {
  tab = open_tab("/")
  tab.click("Clay")
  wait(500ms)
  tab.reload()
  expect hanging(tab) == "clay wood rubber steel clay"
}

test "the copied link has a change that was only just made" {
  tab = open_tab("/?row=left-1-30_steel-10-0_steel-10-0")
  tab.click("Wood")
  tab.click("Copy link")
  address = tab.copied() else panic("nothing was copied")
  expect address.starts_with("http") and address.ends_with("/?row=left-1-30_wood-10-0_steel-10-0")
}

test "a damaged link says so, and shows the usual row" {
  tab = open_tab("/?row=left-1-30_ste")
  expect tab.is_visible("That link’s row couldn’t be read, so here is another.")
  expect hanging(tab) == "steel wood rubber steel clay"
}
