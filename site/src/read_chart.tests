// Helpers that read back the figures of an impact.
import test_tabs { BrowserTab, css }

const total_words = ["% went on", "% came back", "% became heat", "% took no part"]

// The totals inside an element, as in "98 / 0 / 2". Each has to have the right words.
pub fn totals(tab: BrowserTab, within: Str = ".chart") -> Text {
  items = tab.texts(css("{within} .legend li:not(.tone-squeeze)"))
  figures = List.filled_by(items.size, i => {
    Text(items[i].strip_suffix(total_words[i]) else panic("{items[i]} is out of place"))
  })

  figures.join(" / ")
}

// Each ball's velocity in the charted impact, as in "57.5 → −3.9".
pub fn velocities(tab: BrowserTab) -> List<Text> {
  tab.texts(css(".figures tbody tr:not(:last-child) > :nth-child(2)"))
}

pub fn arriving(tab: BrowserTab) -> List<Text> {
  velocities(tab).map(change => Text(change.cut_text(" → ").0))
}

pub fn leaving(tab: BrowserTab) -> List<Text> {
  velocities(tab).map(change => Text(change.cut_text(" → ").1 else panic("{change} has no arrow")))
}
