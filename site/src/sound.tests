import random { Rng }
import test_tabs { BrowserTab, becomes_true, css, open_tab, wait }
import ./ball { Material }
import ./clack { clacks_between }
import ./driving { choose_impact, classic, open_page, swing_by, until_first_impact }
import ./lift { Ends }
import ./link
import ./pulse { Pulse }
import ./read_picture { ball_x }
import ./samples { any_material, are_near, drawn_close_row, drawn_setup, listed_pulses, ready_made }

test "a swing plays through with the sound on, slowed or not" with test_tabs {
  tab = open_tab("/")
  expect tab.attribute("Sound", "aria-pressed") == "false"
  tab.click("Sound")
  wait(3s)
  tab.click("Off")
  tab.click("Swing")
  wait(1500ms)
  expect tab.attribute("Sound", "aria-pressed") == "true"
    and tab.is_visible("2 impacts in this swing")
}

type Ear {}

Ear is Speaker {
  fn wake(self) {}

  fn play(self, _clack: Clack) {}
}

fn heard() -> List<Clack> { Speaker.play.calls.map(call => call.args.clack) }

// An impact's clacks at full speed, when they come together and share the volume.
fn clacks_of(pulse: Pulse) -> List<Clack> {
  clacks = clacks_between(pulse, 0.0, 1.0)
  clacks.map(clack => Clack { ..clack, loudness: clack.loudness / F64(clacks.size) })
}

fn listed(tab: BrowserTab) -> Int { tab.count(css(".entries li")) }

fn loudnesses(clacks: [Clack]) -> List<F64> { clacks.map(clack => clack.loudness) }

// In impact 4 of The courier, every contact is quiet.
test "with slow motion off, impacts that come in the same frame each sound their own clacks"
    with test_tabs, Speaker = Ear {} {
  set_time_limit(120s)
  cases: List<(Text, List<Int>)> = [
    ("The courier", [2, 1, 2, 0, 2]),
    ("Two for two", [5, 5, 5, 5, 1, 5, 5]),
  ]
  (title, counts) = cases[each(0, 1)]
  tab = open_tab("/")
  tab.click("Sound")
  tab.click("Off")
  tab.click(title)
  expect becomes_true(5s, () => listed(tab) >= counts.size)

  due = listed_pulses(ready_made(title), 50)[..listed(tab)].map(clacks_of)
  expect due[..counts.size].map(clacks => clacks.size) == counts
  expect heard().size == due.sum(clacks => clacks.size)
  expect are_near(loudnesses(heard()), due.flat_map(clacks => loudnesses(clacks)), 1e-6)
}

fn voices(clacks: [Clack]) -> List<Int> {
  Material.all.map(material => clacks.count(clack => clack.material == material))
}

// Waits until slow motion has left this impact, or any impact if there's no number.
fn sit_out(tab: BrowserTab, number: Str = "") {
  expect becomes_true(20s, () => not tab.has_text(css(".stopwatch"), "Into impact {number}"))
}

fn mostly_steel(edit rng: Rng) -> Material {
  if rng.below(2) == 0 { :steel } else { any_material(edit rng) }
}

test "every listed impact is heard once, and again if it's replayed, however it's watched"
    with test_tabs, Speaker = Ear {} {
  set_time_limit(120s)
  seed = each(0..8)
  var rng = random.new(seed)
  balls = drawn_close_row(edit rng, 3 + seed % 3, mostly_steel)
  setup = drawn_setup(balls, Ends.all[seed % 2], u8(rng.below(256)), 0)
  tab = open_page("/?row={link.write(setup)}", frame_rate: [10, 30][seed / 4])
  tab.click("Sound")

  var replays = 0
  for _ in 0..12 {
    wait(Duration.from_ms(100 + rng.below(700)))
    if tab.is_disabled("Stop") { break }
    match rng.below(4) {
      0 => tab.click("Off")
      1 => tab.click("Slow")
      2 => {
        tab.click("Pause")
        wait(200ms)
        tab.click("Resume")
      }
      else => if listed(tab) > 1 {
        // This breaks into the latest impact's slow motion, if that's showing.
        replays += 1
        choose_impact(tab, 1)
        sit_out(tab, "1")
      }
    }
  }

  tab.click("Off")
  sit_out(tab)
  wait(200ms)
  due = listed_pulses(setup, 100)[..listed(tab)].map(clacks_of)
  expect voices(heard()) == voices((due + List.filled(replays, due[0])).flat_map(clacks => clacks))
}

test "turning sound on, or slow motion off, doesn't sound the impacts that are past"
    with test_tabs, Speaker = Ear {} {
  set_time_limit(120s)
  tab = open_page("/", frame_rate: 30)
  tab.click(each("Slow", "Off"))
  tab.click("The courier")
  expect becomes_true(20s, () => listed(tab) == 2)
  sit_out(tab)
  tab.click("Sound")
  wait(50ms)
  tab.click("Off")
  wait(50ms)
  expect listed(tab) == 2 and heard().is_empty()

  expect becomes_true(5s, () => listed(tab) == 5)
  expect heard().size == 4
}

test "dragging forward through an impact sounds the clacks that are passed"
    with test_tabs, Speaker = Ear {} {
  tab = open_tab("/")
  tab.click("Off")
  swing_by(tab, "The classic")
  tab.click("Sound")
  tab.type("Moment in the impact", "0")
  expect heard().is_empty()
  tab.type("Moment in the impact", "100")
  expect heard().size == 4
  tab.type("Moment in the impact", "0")
  expect heard().size == 4
}

// Both tabs swing the same row at the same time, but only one is meddled with, and has its sound
// on.
test "keeping, comparing and removing don't disturb a swing, make a clack or meet a challenge"
    with test_tabs, Speaker = Ear {} {
  set_time_limit(120s)
  pace = each("Slow", "Off")
  plain = open_tab("/?row={classic}", browser: "phone")
  busy = open_tab("/?row={classic}&vs=left-1-30_steel-2-0_steel-40-0")
  for tab in [plain, busy] { tab.click(pace) }
  busy.click("Sound")
  wait(until_first_impact)

  watched = css(":is(.stopwatch, .chart, .records)")
  for button in [
    "Keep the shared result", "Keep", "Baseline A", "Keep", "Stop comparing", "Baseline B",
    "Remove A", "Remove B",
  ] {
    before = heard().size
    busy.click(button)
    expect heard().size == before
    wait(500ms)
    expect ball_x(busy, 5) == ball_x(plain, 5) and busy.texts(watched) == plain.texts(watched)
  }

  busy.click("Off")
  sit_out(busy)
  wait(50ms)
  due = listed_pulses(ready_made("The classic"), 100)[..listed(busy)].flat_map(clacks_of)
  expect heard().size == due.size and busy.is_visible("0 of 5") and busy.is_disabled("Undo")
}
