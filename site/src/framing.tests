// Whatever is done on the page, the balls stay within the picture's viewBox, all of which shows in
// a window of any shape.
import random { Rng }
import test_tabs { BrowserTab, css, wait }
import ./ball { Ball, Material }
import ./driving { choose_impact, open_page }
import ./lift { Ends }
import ./link
import ./read_picture { numbers }
import ./samples { drawn_close_row, drawn_setup }

with test_tabs

fn watch_in_view(tab: BrowserTab, balls: [Ball], frames: Int) {
  for _ in 0..frames {
    [left, top, width, height] = numbers(tab, ".stage", "viewBox") else panic("a bad viewBox")
    for i, ball in balls {
      [x, y, ..] = numbers(tab, "#ball-{i + 1}", "transform") else panic("a bad transform")
      radius = ball.radius() * 1000.0
      expect left <= x - radius and x + radius <= left + width
      expect top <= y - radius and y + radius <= top + height
    }

    wait(50ms)
  }
}

fn steel_or_rubber(edit rng: Rng) -> Material {
  if rng.below(4) == 0 { :rubber } else { :steel }
}

// The balls get lighter along the row, so the far one flies high.
test "every ball stays in the picture, though the lift is changed under a swing or its replay" {
  set_time_limit(120s)
  (size, ends) = (each(2, 3, 5, 8), each(Ends.left, Ends.right, Ends.both))
  var rng = random.new(2 * size + Int(ends))
  var balls: List<Ball> = drawn_close_row(edit rng, size, steel_or_rubber)
  balls.sort_by(ball => if ends == :left { -Int(ball.weight) } else { Int(ball.weight) })
  tab = open_page(
    "/?row={link.write(drawn_setup(balls, ends, u8(rng.below(2)), 0))}",
    frame_rate: 20,
  )
  tab.click("Off")
  wait(900ms)
  tab.type("Angle", "5")
  watch_in_view(tab, balls, 25)

  tab.click("Stop")
  for number in 1..=tab.count(css(".entries li")) {
    choose_impact(tab, number)
    watch_in_view(tab, balls, 1)
  }
}
