// Helpers that read the page's drawings back.
import test_tabs { BrowserTab, css }

// All the numbers in an attribute such as a path or a transform.
pub fn numbers(tab: BrowserTab, selector: Str, attribute: Str) -> List<F64> {
  text = tab.attribute(css(selector), attribute) else panic("{selector} has no {attribute}")
  spaced = text.replace("(", " ").replace(")", " ")
  spaced.split(' ').list().filter_map(word => word.to_float())
}

// How many millimeters a ball is to the right of the middle of the bar.
pub fn ball_x(tab: BrowserTab, number: Int) -> F64 {
  numbers(tab, "#ball-{number}", "transform")[0]
}
