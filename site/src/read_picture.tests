// Helpers that read back what the page has drawn.
import test_tabs { BrowserTab, css }
import ./ball { Material }

// All the numbers in an attribute such as a path or a transform.
pub fn numbers(tab: BrowserTab, selector: Str, attribute: Str) -> List<F64> {
  text = tab.attribute(css(selector), attribute) else panic("{selector} has no {attribute}")
  spaced = text.replace("(", " ").replace(")", " ")
  spaced.split(' ').list().filter_map(word => word.to_float())
}

// How many millimeters a ball is to the right of the middle of the bar.
pub fn ball_x(tab: BrowserTab, number: Int) -> F64 {
  numbers(tab, "#ball-{number}", "transform")[0]
}

// The materials of the balls on the cradle, from left to right.
pub fn hanging(tab: BrowserTab) -> Text {
  materials = List.filled_by(tab.count(css(".ball")), at => {
    Material.all.filter(material => tab.count(css("#ball-{at + 1} .ball-of-{material.name}")) == 1)
  })

  materials.map(found => Text(found[0].name)).join(" ")
}

// How many degrees a ball is to the left of hanging.
pub fn ball_degrees(tab: BrowserTab, number: Int) -> F64 {
  numbers(tab, "#ball-{number}", "transform")[2]
}

// This goes by the window's pixels, so it allows for the camera's zoom.
pub fn is_all_in_picture(tab: BrowserTab) -> Bool {
  picture = tab.bounding_box(css(".stage"))
  tab.bounding_boxes(css(".stage .body")).all(body => {
    picture.x <= body.x
      and body.x + body.width <= picture.x + picture.width
      and picture.y <= body.y
      and body.y + body.height <= picture.y + picture.height
  })
}
