// Swings with a hand at each end of the row, as the page shows them.
import test_tabs { BrowserTab, css, open_tab, wait }
import ./reading { ball_x, figures, open_classic, swing_by }

with test_tabs

const both_classic = "both-1-30_steel-10-0_steel-10-0_steel-10-0_steel-10-0_steel-10-0"

const classic_velocities: List<Text> = [
  "57.5 → −56.6", "0.0 → −7.6", "0.0 → 0.0", "0.0 → 7.6", "−57.5 → 56.6",
]

fn velocities(tab: BrowserTab) -> List<Text> {
  tab.texts(css(".figures tbody tr:not(:last-child) > :nth-child(2)"))
}

fn chosen_ends(tab: BrowserTab) -> List<Text> {
  tab.texts(css("[aria-label='The ends to lift'] [aria-pressed='true']"))
}

fn classic_from_both_ends() -> BrowserTab {
  tab = open_classic()
  tab.click("Both ends")
  tab
}

// A contact's mark faces the way that's called on.
test "one ball from each end of the classic bounces off, and on is rightward" {
  tab = classic_from_both_ends()
  swing_by(tab, "Swing")
  expect velocities(tab) == classic_velocities
  expect tab.attribute(css("#fate-1 path"), "transform") == "scale(1 1)"
  expect tab.address() == "/?row={both_classic}"
}

// The balls hang 29.04 mm apart, and 30° is 65 mm aside.
test "two are lifted from each end together, and the middle one hangs still" {
  tab = classic_from_both_ends()
  tab.type("Balls lifted", "2")
  tab.click("Swing")
  for _ in 0..7 {
    wait(100ms)
    expect ball_x(tab, 3) == 0.0
    expect ball_x(tab, 1) == -ball_x(tab, 5) and ball_x(tab, 2) == -ball_x(tab, 4)
  }

  expect ball_x(tab, 4) == 94.04 and ball_x(tab, 5) == 123.08
  wait(400ms)
  expect velocities(tab)
    == ["57.5 → −66.1", "57.5 → −46.5", "0.0 → 0.0", "−57.5 → 46.5", "−57.5 → 66.1"]
}

test "a link swings from both ends, and on is the way that the heavier ball was heading" {
  tab = open_tab("/?row=both-1-20_steel-10-0_steel-20-0")
  wait(1100ms)
  expect chosen_ends(tab) == ["Both ends"]
  expect velocities(tab) == ["38.4 → −63.7", "−38.4 → 12.7"]
  expect figures(tab, ".chart") == "92 / 7 / 1"
  expect tab.attribute(css("#fate-1 path"), "transform") == "scale(-1 1)"
}

test "Balls lifted goes up to half of the row, and follows the row's length" {
  tab = open_classic()
  tab.type("Balls lifted", "5")
  tab.click("Both ends")
  expect tab.value("Balls lifted") == "2" and tab.attribute("Balls lifted", "max") == "2"
  for _ in 0..2 { tab.click("Remove") }
  expect tab.value("Balls lifted") == "1" and tab.attribute("Balls lifted", "max") == "1"
  swing_by(tab, "Swing")
  expect velocities(tab)[1] == "0.0 → 0.0" and not tab.is_disabled("Keep")

  tab.click("From right")
  expect tab.attribute("Balls lifted", "max") == "3"
}
