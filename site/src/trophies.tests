import test_tabs { css, open_blank_tab, open_tab, wait }
import ./driving { open_page, open_swung, open_to_impact, swing_by }
import ./read_chart { totals }

with test_tabs

test "a challenge is met once its impact has been shown, and is remembered" {
  tab = open_tab("/?row=left-1-30_steel-2-0_steel-40-0")
  wait(2s)
  expect tab.is_visible("0 of 5")
  wait(2s)
  expect tab.is_visible("Challenge met: Return to sender") and tab.is_visible("1 of 5")

  tab.reload()
  wait(4s)
  expect tab.texts(css(".met strong")) == ["Return to sender"]
  expect not tab.is_visible("Challenge met: Return to sender")

  tab.click("Clay")
  tab.click("Off")
  swing_by(tab, "Swing")
  expect tab.texts(css(".met strong")) == ["Return to sender", "Thud"]
}

test "a challenge that was met stays met, though the same swing wouldn't meet it now" {
  tab = open_blank_tab()
  tab.store(:local, "challenges", `{"names":["team"]}`)
  tab.visit("/?row=left-2-5_steel-40-10_rubber-20-0_clay-10-0_wood-2-0")
  tab.click("Off")
  wait(2s)
  expect tab.is_visible("25% went on") and tab.texts(css(".met strong")) == ["Mixed team"]
}

// In the first row, the impact ends while ball 2 is still on its way to the wood.
test "Mixed team isn't met by a pulse that only touches steel" {
  (code, onward, count) = each(
    ("left-1-5_steel-2-0_steel-4-10_wood-10-0_rubber-10-0_clay-10-0", "88% went on", 0),
    ("left-1-17_steel-40-0_rubber-20-0_wood-6-0_clay-2-0", "85% went on", 1),
  )
  tab = open_swung("/?row={code}")
  expect tab.is_visible(onward) and tab.count(css(".met strong", text: "Mixed team")) == count
  expect tab.is_visible("Have a ball of each material take part, and at least 80% go on.")
}

// Five steel balls have the figures for Fifty–fifty, and two of clay those for Thud.
test "a swing from both ends meets no challenge, but can be kept" {
  (row, shares) =
    each(("_steel-10-0".repeat(5), "49 / 50 / 1"), ("_clay-10-0".repeat(2), "1 / 1 / 98"))
  tab = open_page("/?row=both-1-30{row}", frame_rate: 20)
  wait(8s)
  expect totals(tab) == shares and not tab.is_visible("Into impact 1")
  expect tab.is_visible("0 of 5") and not tab.is_disabled("Keep")
}

// The choice changes while the first impact is in slow motion, which is before it's judged.
test "a challenge goes by the ends that were swung, and not by those that are chosen since" {
  (code, chosen, count) = each(
    ("both-1-30_clay-10-0_clay-10-0", "From left", "0 of 5"),
    ("left-1-30_steel-2-0_clay-40-0", "Both ends", "1 of 5"),
  )
  tab = open_to_impact("/?row={code}")
  expect tab.is_visible("Into impact 1") and tab.is_visible("0 of 5")
  tab.click(chosen)
  wait(7s)
  expect tab.is_visible(count) and not tab.is_visible("Into impact 1")
}
