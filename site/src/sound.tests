import test_tabs { BrowserTab, becomes_true, css, open_tab, wait }
import ./ball { Material }
import ./experiments
import ./pulse { Pulse }
import ./samples { are_near, listed_pulses }
import ./setup { Setup }

test "a swing plays through with the sound on, slowed or not" with test_tabs {
  tab = open_tab("/")
  expect tab.attribute("Sound", "aria-pressed") == "false"
  tab.click("Sound")
  wait(3s)
  tab.click("Off")
  tab.click("Swing")
  wait(1500ms)
  expect tab.attribute("Sound", "aria-pressed") == "true"
    and tab.is_visible("2 impacts in this swing")
}

type Ear {}

Ear is Speaker {
  fn wake(self) {}

  fn play(self, _clack: Clack) {}
}

fn heard() -> List<Clack> { Speaker.play.calls.map(call => call.args.clack) }

// An impact's clacks at full speed, when they come together and share the volume.
fn clacks_of(pulse: Pulse) -> List<Clack> {
  clacks = clacks_between(pulse, 0.0, 1.0)
  clacks.map(clack => Clack { ..clack, loudness: clack.loudness / F64(clacks.size) })
}

fn ready_made(title: Str) -> Setup {
  (experiments.all.first_where(row => row.title == title) else panic("no such row")).setup
}

fn listed(tab: BrowserTab) -> Int { tab.count(css(".entries li")) }

fn loudnesses(clacks: [Clack]) -> List<F64> { clacks.map(clack => clack.loudness) }

// In impact 4 of The courier, every contact is quiet.
test "with slow motion off, impacts that come in the same frame each sound their own clacks"
    with test_tabs, Speaker = Ear {} {
  cases: List<(Text, List<Int>)> = [
    ("The courier", [2, 1, 2, 0, 2]),
    ("Two for two", [5, 5, 5, 5, 1, 5, 5]),
  ]
  (title, counts) = cases[each(0, 1)]
  tab = open_tab("/")
  tab.click("Sound")
  tab.click("Off")
  tab.click(title)
  expect becomes_true(5s, () => listed(tab) >= counts.size)

  due = listed_pulses(ready_made(title), 50)[..listed(tab)].map(clacks_of)
  expect due[..counts.size].map(clacks => clacks.size) == counts
  expect heard().size == due.sum(clacks => clacks.size)
  expect are_near(loudnesses(heard()), due.flat_map(clacks => loudnesses(clacks)), 1e-6)
}
