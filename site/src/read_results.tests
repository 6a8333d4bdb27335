// Helpers that read back the kept results and the comparison.
import test_tabs { BrowserTab, css }

pub fn letters(tab: BrowserTab) -> Text { tab.texts(css(".result h3")).join("") }

// The baseline's name, or none if there's no comparison.
pub fn baseline_name(tab: BrowserTab) -> Text? {
  heading = try tab.texts(css("#baseline h3")).first()
  try heading.strip_prefix("Baseline: ")
}

// The verdicts that are marked in one half of the comparison, as in "4 split" for the fourth.
pub fn marks(tab: BrowserTab, half: Str) -> List<Text> {
  var found = List<Text>()
  for i, verdict in tab.texts(css("#{half} .verdicts strong")) {
    if tab.texts(css("#{half}-verdict-{i + 1} .differs")) == ["≠"] {
      found.push("{i + 1} {verdict}")
    }
  }

  found
}

pub fn what_differs(tab: BrowserTab) -> List<Text> { tab.texts(css("#differences li")) }

// The lines of one of the comparison's tables, with a space between cells.
pub fn table_lines(tab: BrowserTab, id: Str) -> List<Text> {
  columns = tab.count(css("#{id} thead th"))
  if columns == 0 { return [] }
  tab.texts(css("#{id} tbody :is(th, td)")).chunks(columns).map(cells => cells.join(" "))
}
