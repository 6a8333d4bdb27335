import json
import test_tabs { css, open_blank_tab, open_tab, wait }
import ./album { Letter }
import ./driving { classic, follow_link, open_kept, open_to_impact, swing_by, until_first_impact }
import ./read_chart { totals }
import ./read_picture { hanging }
import ./read_results { baseline_name, letters, table_lines, what_differs }

with test_tabs

test "a link opens its row, and swings it" {
  tab = open_tab("/?row=right-1-20_steel-40-0_steel-4-0_steel-4-0")
  wait(1500ms)
  expect tab.texts(css(".headline")) == ["The pulse turned back at 1–2."]
    and tab.value("Angle") == "20"
}

test "a row outlasts a reload" {
  tab = open_tab("/")
  tab.click("Clay")
  wait(500ms)
  tab.reload()
  expect hanging(tab) == "clay wood rubber steel clay"
}

test "the copied link has a change that was only just made" {
  tab = open_tab("/?row=left-1-30_steel-10-0_steel-10-0")
  tab.click("Wood")
  tab.click("Copy link")
  address = tab.copied() else panic("nothing was copied")
  expect address.starts_with("http") and address.ends_with("/?row=left-1-30_wood-10-0_steel-10-0")
}

test "a damaged link says so, and shows the usual row" {
  tab = open_tab("/?row=left-1-30_ste")
  expect tab.is_visible("That link’s row couldn’t be read, so here is another.")
  expect hanging(tab) == "steel wood rubber steel clay"
}

const rebound = "left-1-30_steel-2-0_steel-40-0"

test "the address and the copied link have the baseline while there is one" {
  tab = open_kept("/?row={rebound}")
  swing_by(tab, "The classic")
  expect tab.address() == "/?row={classic}&vs={rebound}"
  tab.click("Stop comparing")
  wait(500ms)
  expect tab.address() == "/?row={classic}"

  tab.click("Baseline A")
  tab.click("Copy link")
  address = tab.copied() else panic("nothing was copied")
  expect address.ends_with("/?row={classic}&vs={rebound}")
  tab.reload()
  expect baseline_name(tab) == "A"

  // An old link has no baseline, whatever has been kept.
  follow_link(tab, "/?row={classic}")
  expect baseline_name(tab) is none and letters(tab) == "A"
}

test "a friend who opens the link sees the same figures" {
  tab = open_kept("/?row=right-2-17_clay-7-2_wood-33-0_rubber-12-5_steel-21-0")
  swing_by(tab, "Odds and ends")
  friend = open_tab(tab.address(), browser: "phone")
  wait(until_first_impact)
  shown = css("#comparison :is(.half > :not(header), .findings)")
  expect baseline_name(friend) == "Shared" and friend.texts(shown) == tab.texts(shown)
}

test "a shared baseline of another length has its totals compared, but no ball or contact" {
  tab = open_to_impact("/?row=left-2-5_steel-40-10_rubber-20-0_clay-10-0_wood-2-0&vs={classic}")
  expect baseline_name(tab) == "Shared" and letters(tab) == ""
  expect what_differs(tab)
    == ["The row: 5 balls → 4 balls", "Balls lifted: 1 → 2", "Angle: 30° → 5°"]
  expect totals(tab, within: "#baseline") == "98 / 0 / 2 / 0"
    and totals(tab, within: "#latest") == "25 / 0 / 12 / 63"
  expect table_lines(tab, "changes") == [
    "Went on 98% 25% −73",
    "Came back 0% 0% 0",
    "Became heat 2% 12% +10",
    "Took no part 0% 63% +63",
  ]
  expect table_lines(tab, "velocities").is_empty() and tab.count(css(".differs")) == 0
}

test "a shared result meets no challenge, even once it's kept, until it's rehung" {
  set_time_limit(120s)
  tab = open_to_impact("/?row={classic}&vs={rebound}")
  expect totals(tab, within: "#baseline") == "18 / 81 / 1"
  expect table_lines(tab, "changes")
    == ["Went on 18% 98% +80", "Came back 81% 0% −81", "Became heat 1% 2% +1"]
  wait(4s)
  tab.click("Keep the shared result")
  wait(4s)
  expect baseline_name(tab) == "A" and totals(tab, within: "#result-a") == "18 / 81 / 1"
  expect tab.is_visible("0 of 5") and not tab.is_visible("Keep the shared result")

  tab.click("Rehang A")
  wait(4s)
  expect tab.texts(css(".met strong")) == ["Return to sender"]
  tab.click("Remove A")
  expect baseline_name(tab) is none
}

test "a baseline that's unreadable or has no impact gets a warning, and the row swings alone" {
  (code, fault) = each(
    ("nonsense", "couldn’t be read"),
    ("", "couldn’t be read"),
    ("left-2-30_steel-10-0_steel-10-0", "has no impact"),
  )
  tab = open_to_impact("/?row={classic}&vs={code}")
  expect tab.is_visible("That link’s baseline {fault}, so there’s no comparison.")
  expect baseline_name(tab) is none and totals(tab) == "98 / 0 / 2"
  expect tab.address() == "/?row={classic}"
}

test "gaps can change the velocities and no total, and with every ball lifted there's no impact" {
  tab = open_to_impact("/?row=left-1-30{"_steel-10-1".repeat(5)}&vs={classic}")
  expect what_differs(tab) == [1, 2, 3, 4].map(ball => "Gap after ball {ball}: touching → 0.1 mm")
  expect table_lines(tab, "changes")
    == ["Went on 98% 98% 0", "Came back 0% 0% 0", "Became heat 2% 2% 0"]
  expect table_lines(tab, "velocities")[0] == "1 −3.9 0.1" and tab.count(css(".differs")) == 0

  tab.type("Balls lifted", "5")
  swing_by(tab, "Swing")
  expect tab.is_disabled("Keep") and what_differs(tab).is_empty()
  expect tab.is_visible("This swing has no impact, so there’s nothing to compare.")
}

test "a link's baseline that's already kept goes by its letter and its code" {
  tab = open_kept("/?row={rebound}")
  follow_link(tab, "/?row={classic}&vs=left-1-30_steel-2-0_steel-40-7")
  expect baseline_name(tab) == "A" and tab.address() == "/?row={classic}&vs={rebound}"
}

test "a shared baseline stays when it's refused as a seventh, and when another result is removed" {
  tab = open_blank_tab()
  codes = Letter.all.map(letter => (letter.name, "left-1-{10 + Int(letter)}_steel-10-0_steel-10-0"))
  tab.store(:local, "results", json.fill(`{"codes":?}`, codes))
  tab.visit("/?row={classic}&vs={rebound}")
  tab.click("Keep the shared result")
  expect tab.is_visible("Six results are kept already. Remove one to keep this.")
  tab.click("Remove C")
  expect baseline_name(tab) == "Shared" and letters(tab) == "ABDEF"
  tab.click("Keep the shared result")
  expect baseline_name(tab) == "C"
}

test "with less motion, a link shows its baseline and waits to be swung" {
  tab = open_blank_tab()
  tab.set_reduced_motion(true)
  tab.visit("/?row={classic}&vs={rebound}")
  expect totals(tab, within: "#baseline") == "18 / 81 / 1"
  expect tab.is_visible("There’s no swing to compare yet. Press Swing.")
}

test "a link with a baseline but no row, or an unreadable one, compares the usual row with it" {
  (query, warnings): (Str, List<Text>) =
    each(("", []), ("row=nonsense&", ["That link’s row couldn’t be read, so here is another."]))
  tab = open_tab("/?{query}vs={classic}")
  wait(until_first_impact)
  expect tab.count(css(".toast")) == warnings.size and warnings.all(text => tab.is_visible(text))
  expect hanging(tab) == "steel wood rubber steel clay" and baseline_name(tab) == "Shared"
  expect table_lines(tab, "changes")
    == ["Went on 98% 34% −64", "Came back 0% 18% +18", "Became heat 2% 48% +46"]
  expect tab.texts(css("#marked-verdicts li"))
    == ["At 3–4: through → split", "At 4–5: through → died"]
}
