import test_tabs { BrowserTab, css, open_tab, role, wait }
import ./driving {
  choose_impact, classic, follow_link, make_third_ball, open_kept, open_swung, swing_by,
  until_first_impact,
}
import ./read_chart { leaving, totals }
import ./read_picture { hanging }
import ./read_results { baseline_name, letters }

with test_tabs

fn card(tab: BrowserTab, letter: Str) -> List<Text> {
  tab.texts(css("#result-{letter} :is(.balls li, p, .legend li)"))
}

test "Keep takes the first impact, and the row and lift that made it, whatever has changed since" {
  set_time_limit(120s)
  tab = open_swung("/?row={classic}")
  choose_impact(tab, 2)
  tab.type("Angle", "20")
  make_third_ball(tab, "Clay")
  tab.click("Keep")
  expect tab.is_visible("Kept as A.") and letters(tab) == "A"
  expect card(tab, "a")
    == List.filled(5, Text("steel 100 g")) + [
      "1 lifted from the left to 30°. No gaps.",
      "The pulse went all the way through.",
      "98% went on",
      "0% came back",
      "2% became heat",
    ]

  swing_by(tab, "Rehang A")
  expect hanging(tab) == "steel steel steel steel steel" and tab.value("Angle") == "30"
  expect totals(tab) == "98 / 0 / 2" and not tab.is_disabled("Stop")
  tab.click("Undo")
  expect hanging(tab) == "steel steel clay steel steel" and tab.value("Angle") == "20"
}

test "Keep is disabled until the latest swing has had an impact" {
  tab = open_tab("/")
  expect tab.is_disabled("Keep") and tab.count(css(".result")) == 0
  wait(until_first_impact)
  expect not tab.is_disabled("Keep")

  // By now the ball has been let go, and hasn't arrived.
  tab.click("Swing")
  wait(900ms)
  tab.click("Stop")
  expect tab.is_disabled("Keep")
}

test "six results are kept by letter, none of them twice, and they outlast a reload" {
  set_time_limit(120s)
  tab = open_swung("/?row={classic}")
  tab.click("Keep")
  follow_link(tab, "/?row=left-1-30{"_steel-10-0".repeat(4)}_steel-10-7")
  tab.click("Keep")
  expect letters(tab) == "A" and tab.is_visible("This row and lift are already kept as A.")

  for title in ["Odds and ends", "Two for two", "The wall", "The whip", "Rubber heart"] {
    swing_by(tab, title)
    tab.click("Keep")
    expect totals(tab, within: ".result:last-child") == totals(tab)
  }

  six = tab.texts(css(".result"))
  swing_by(tab, "Dead center")
  tab.click("Keep")
  expect tab.is_visible("Six results are kept already. Remove one to keep this.")
  expect letters(tab) == "ABCDEF" and tab.texts(css(".result")) == six
  expect baseline_name(tab) == "F"

  tab.click("Remove B")
  expect letters(tab) == "ACDEF"
  tab.click("Keep")
  expect letters(tab) == "ABCDEF" and totals(tab, within: "#result-b") == totals(tab)
  expect card(tab, "b")[2] == "clay 200 g"

  expect baseline_name(tab) == "B"

  now = tab.texts(css(".result"))
  expect now[0] == six[0] and now[2..] == six[2..]
  tab.reload()
  expect tab.texts(css(".result")) == now
}

test "a card gives the gaps, the side, the heat's sentence and what took no part" {
  set_time_limit(120s)
  tab = open_swung("/?row=left-1-30" + "_wood-10-0".repeat(5))
  tab.click("Keep")
  expect card(tab, "a")[6] == "The pulse went all the way through. 44% became heat on the way."

  follow_link(tab, "/?row=right-2-5_wood-2-0_clay-10-0_rubber-20-10_steel-40-3")
  tab.click("Keep")
  expect card(tab, "b")[4] == "2 lifted from the right to 5°. Gaps of 0, 0 and 1.0 mm."
  expect totals(tab, within: "#result-b") == "25 / 0 / 12 / 63"
}

test "two tabs share the list, and neither loses the other's result" {
  set_time_limit(120s)
  (first, second) = (open_swung("/?row={classic}"), open_swung("/"))
  first.click("Keep")
  second.click("Keep")
  first.click("Remove A")
  first.click("Keep")
  for tab in [first, second] {
    expect totals(tab, within: "#result-a") == "98 / 0 / 2"
      and totals(tab, within: "#result-b") == "34 / 18 / 48"
  }
}

test "a card follows its letter when another tab gives that to another result" {
  tab = open_kept("/?row={classic}")
  tab.store(:local, "results", `{"codes":[["a","left-1-30_steel-2-0_steel-40-0"]]}`)
  expect totals(tab, within: "#result-a") == "18 / 81 / 1" and baseline_name(tab) is none
}

test "if the browser can't save a result, the page says so and still compares it" {
  tab = open_tab("/?row={classic}")
  tab.set_storage_full(true)
  wait(until_first_impact)
  tab.click("Keep")
  expect tab.has_text(role(:alert), "couldn't be saved") and baseline_name(tab) == "A"
}

test "a card gives a single gap, and leaves out the last ball's" {
  tab = open_kept("/?row=right-1-25_rubber-12-4_wood-30-9")
  expect leaving(tab) == ["−65.8", "−21.6"]
  expect card(tab, "a")[2..] == [
    "1 lifted from the right to 25°. A gap of 0.4 mm.",
    "The pulse went all the way through.",
    "96% went on",
    "0% came back",
    "4% became heat",
  ]
}

test "a card gives the lift and gaps of a mirrored row that was swung from both ends" {
  tab = open_kept("/?row=both-2-20_wood-10-2_steel-20-5_steel-20-2_wood-10-9")
  expect leaving(tab) == ["−55.6", "−8.7", "8.7", "55.6"]
  expect card(tab, "a")[4] == "2 lifted from each end to 20°. Gaps of 0.2, 0.5 and 0.2 mm."
}
