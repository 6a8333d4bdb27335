import test_tabs { css, wait }
import ./driving { classic, drag_first_ball, make_third_ball, open_classic, open_kept, swing_by }
import ./read_results { baseline_name, table_lines, what_differs }

with test_tabs

test "one other ball is the one difference, and the totals and velocities show what it changed" {
  set_time_limit(120s)
  tab = open_kept("/?row={classic}")
  expect what_differs(tab) == ["Nothing differs."]

  // Only a swing changes the comparison.
  make_third_ball(tab, "Wood")
  expect what_differs(tab) == ["Nothing differs."]
  swing_by(tab, "Swing")
  expect what_differs(tab) == ["Ball 3: steel → wood"]
  expect table_lines(tab, "changes")
    == ["Went on 98% 67% −31", "Came back 0% 3% +3", "Became heat 2% 30% +28"]
  expect table_lines(tab, "velocities")[3..] == ["4 7.3 31.1", "5 56.4 35.4"]
  expect tab.texts(css("#marked-verdicts li")) == ["At 4–5: through → split"]

  tab.click("Clay")
  swing_by(tab, "Swing")
  expect table_lines(tab, "changes")
    == ["Went on 98% 26% −72", "Came back 0% 0% 0", "Became heat 2% 74% +72"]
  expect tab.texts(css("#marked-verdicts li")).map(line => Text(line.cut(':').0))
    == ["At 2–3", "At 3–4", "At 4–5"]
}

test "a dragged swing that's kept is repeated exactly by Rehang, after a reload" {
  set_time_limit(120s)
  tab = open_classic()
  drag_first_ball(tab, 23.4)
  wait(500ms)
  tab.click("Keep")
  dragged = table_lines(tab, "velocities")
  tab.reload()
  if baseline_name(tab) is none { tab.click("Baseline A") }
  swing_by(tab, "Rehang A")

  expect what_differs(tab) == ["Nothing differs."] and tab.value("Angle") == "23"
  expect table_lines(tab, "changes").map(line => line.ends_with("% 0")) == [true, true, true]
  expect table_lines(tab, "velocities") == dragged and dragged.size == 5
  for line in dragged {
    cells = line.split(' ').list()
    expect cells[1] == cells[2]
  }
}

test "balls are matched by number, whichever side was lifted" {
  tab = open_kept("/?row={classic}")
  tab.click("From right")
  swing_by(tab, "Swing")
  expect what_differs(tab) == ["Lifted from: left → right"] and tab.count(css(".differs")) == 0
  velocities = table_lines(tab, "velocities")
  expect velocities[0] == "1 −3.9 −56.4" and velocities[4] == "5 56.4 3.9"
}
