// Helpers that read the page back.
import test_tabs { BrowserTab, css }
import ./ball { Material }

// All the numbers in an attribute such as a path or a transform.
pub fn numbers(tab: BrowserTab, selector: Str, attribute: Str) -> List<F64> {
  text = tab.attribute(css(selector), attribute) else panic("{selector} has no {attribute}")
  spaced = text.replace("(", " ").replace(")", " ")
  spaced.split(' ').list().filter_map(word => word.to_float())
}

// How many millimeters a ball is to the right of the middle of the bar.
pub fn ball_x(tab: BrowserTab, number: Int) -> F64 {
  numbers(tab, "#ball-{number}", "transform")[0]
}

// The materials of the balls on the cradle, from left to right.
pub fn hanging(tab: BrowserTab) -> Text {
  materials = List.filled_by(tab.count(css(".ball")), at => {
    Material.all.filter(material => tab.count(css("#ball-{at + 1} .ball-of-{material.name}")) == 1)
  })

  materials.map(found => Text(found[0].name)).join(" ")
}

// Drags the first ball out to the left, and lets go.
pub fn drag_first_ball(tab: BrowserTab, degrees: F64) {
  x = ball_x(tab, 1)
  tab.point_at(css(".stage"), x, 130.0)
  tab.pointer_down()
  tab.point_at(css(".stage"), x - 130.0 * degrees.to_radians().sin(), 130.0)
  expect numbers(tab, "#ball-1", "transform")[2].is_near(degrees, 0.09)
  tab.pointer_up()
}

// The totals under the chart. The legend's last item isn't one.
pub fn totals(tab: BrowserTab) -> List<Text> {
  tab.texts(css(".chart .legend li:not(:last-child)"))
}

// Each ball's velocity in the charted impact, as in "57.5 → −3.9".
pub fn velocities(tab: BrowserTab) -> List<Text> {
  tab.texts(css(".figures tbody tr:not(:last-child) > :nth-child(2)"))
}

pub fn leaving(tab: BrowserTab) -> List<Text> {
  velocities(tab).map(change => Text(change.cut_text(" → ").1 else panic("{change} has no arrow")))
}

pub fn letters(tab: BrowserTab) -> Text { tab.texts(css(".result h3")).join("") }

// The totals inside an element, as in "98 / 0 / 2".
pub fn figures(tab: BrowserTab, selector: Str) -> Text {
  items = tab.texts(css("{selector} .legend li:not(.tone-squeeze)"))
  items.map(item => Text(item.cut('%').0)).join(" / ")
}

// The baseline's name, or none if there's no comparison.
pub fn baseline_name(tab: BrowserTab) -> Text? {
  heading = try tab.texts(css("#baseline h3")).first()
  try heading.strip_prefix("Baseline: ")
}

// The verdicts that are marked in one half of the comparison, as in "4 split" for the fourth.
pub fn marks(tab: BrowserTab, half: Str) -> List<Text> {
  var found = List<Text>()
  for i, verdict in tab.texts(css("#{half} .verdicts strong")) {
    if tab.texts(css("#{half}-verdict-{i + 1} .differs")) == ["≠"] {
      found.push("{i + 1} {verdict}")
    }
  }

  found
}

pub fn what_differs(tab: BrowserTab) -> List<Text> { tab.texts(css("#differences li")) }

// The lines of one of the comparison's tables, with a space between cells.
pub fn table_lines(tab: BrowserTab, id: Str) -> List<Text> {
  columns = tab.count(css("#{id} thead th"))
  if columns == 0 { return [] }
  tab.texts(css("#{id} tbody :is(th, td)")).chunks(columns).map(cells => cells.join(" "))
}
