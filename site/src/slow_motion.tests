import test_tabs { css, open_tab, wait }
import ./driving { open_classic }
import ./read_picture { ball_x, numbers }

with test_tabs

test "the squeeze and the baton travel from the first ball to the last" {
  tab = open_classic()
  tab.click("Swing")
  wait(1020ms)
  expect tab.texts(css(".baton")) == ["100%"]

  var squeezed = List<Int>(), x = ball_x(tab, 1)
  while tab.count(css(".baton")) > 0 {
    for number in 1..=5 {
      if tab.count(css("#ball-{number} .stress")) > 0 and not squeezed.has(number) {
        squeezed.push(number)
      }
    }

    if squeezed.size <= 2 { expect x < -29.0 }
    expect numbers(tab, ".baton.onward", "transform")[0] >= x
    x = numbers(tab, ".baton.onward", "transform")[0]
    wait(40ms)
  }

  expect squeezed == [1, 2, 3, 4, 5] and x > 56.0
}

test "the stopwatch runs as much slower as it says" {
  tab = open_classic()
  tab.click("Slower")
  tab.click("Swing")
  wait(3s)
  from = microseconds(tab)
  wait(500ms)
  factor = tab.texts(css(".stopwatch span"))[1].replace(",", "").cut_text("×").0.to_float() else 0.0
  wait(500ms)
  expect 0.8 < (microseconds(tab) - from) * factor / 1e6 < 1.2

  tab.click("Pause")
  expect tab.is_visible("Time is stopped")
}

fn microseconds(tab: test_tabs.BrowserTab) -> F64 {
  tab.texts(css(".stopwatch strong"))[0].strip_suffix(" µs")?.to_float() else panic("no time shows")
}

// Steel gives 55.3% of its energy to a ball five times its weight, and comes back with 43.9%.
test "a pulse that splits has a baton for each part, pointing the way that it goes" {
  tab = open_tab("/?row=right-1-30_steel-40-0_steel-8-0")
  wait(1500ms)
  tab.type("Moment in the impact", "100")
  expect tab.texts(css(".baton.onward")) == ["55%"] and tab.texts(css(".baton.back")) == ["44%"]
  expect numbers(tab, ".baton.onward", "transform")[0] == ball_x(tab, 1)
  expect numbers(tab, ".baton.onward path", "d")[0] < 0.0 < numbers(tab, ".baton.back path", "d")[0]
}
