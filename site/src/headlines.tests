// The headline of a swing's first impact, wherever the page shows it.
import test_tabs { BrowserTab, css }
import ./driving { open_kept }
import ./read_chart { totals }

with test_tabs

// It's on the chart, on the kept result's card, in both halves of the comparison and in the list.
fn expect_headline(tab: BrowserTab, headline: Text) {
  expect tab.texts(css(".headline")) == List.filled(4, headline)
  expect tab.is_visible("Impact 1: {headline}")
}

test "a little clay behind the ball that struck keeps its verdict, but isn't in the headline" {
  tab = open_kept("/?row=left-2-15_clay-3-0_steel-40-0_steel-40-0")
  expect_headline(tab, "The pulse went through at 2–3.")
  expect tab.texts(css("#verdict-1 :is(strong, small)")) == ["died", "1% on", "6% heat"]
  expect totals(tab) == "93 / 0 / 7"
}

test "a headline passes over a slight setback, and goes on to where the energy was" {
  (code, headline): (Str, Text) = each(
    ("left-2-17_rubber-2-5_steel-40-0_rubber-40-6", "The pulse went through at 2–3."),
    ("right-2-15_steel-40-0_steel-40-0_clay-3-0", "The pulse went through at 1–2."),
    ("right-2-30_clay-40-0_steel-10-6_rubber-10-10_clay-2-0", "The pulse mostly died at 1–2."),
  )
  expect_headline(open_kept("/?row={code}"), headline)
}

test "a pulse has split, and not mostly died, if over twice as much went on as became heat" {
  (code, shares, headline): (Str, Str, Text) = each(
    (
      "left-2-21_clay-10-0_steel-10-0_steel-10-0",
      "75 / 0 / 25",
      "The pulse split at 1–2 and split at 2–3.",
    ),
    ("left-1-30_clay-10-0_clay-10-0", "51 / 0 / 49", "The pulse mostly died at 1–2."),
  )
  tab = open_kept("/?row={code}")
  expect_headline(tab, headline)
  expect totals(tab) == shares and tab.texts(css("#verdict-1 strong")) == ["died"]
}

test "a headline that doesn't say that the pulse turned back tells how much came back" {
  (code, headline): (Str, Text) = each(
    (
      "left-1-30_steel-2-3_steel-5-3_steel-14-3_steel-39-0",
      "The pulse went all the way through. 50% came back.",
    ),
    ("left-1-40_steel-2-0_steel-10-0", "The pulse split at 1–2. 44% came back."),
  )
  expect_headline(open_kept("/?row={code}"), headline)
}
