// A setup as it's written in the page's address, such as "left-1-30_steel-10-0_clay-25-3". The lift
// comes first, and then each ball's material, weight and gap.
import ./ball { Ball, Gap, Material, Weight }
import ./cradle { Row }
import ./lift { Ends, Lift }
import ./setup { Setup }

pub fn write(shared: Setup) -> Text {
  var code = "{shared.lift.ends.name}-{shared.lift.count}-{shared.lift.degrees}"
  for ball in shared.balls { code.add("_{ball.material.name}-{ball.weight}-{ball.gap}") }
  code
}

pub fn parse(code: Str) -> Setup? {
  (first, rest) = code.cut('_')
  var balls = List<Ball>()
  for part in (try rest).split('_') { balls.push(try parse_ball(part)) }
  row = try Row.of(balls)

  (ends, count, degrees) = try parse_part(first)
  Setup { balls: row, lift: Lift { ends: try Ends.from_name(ends), count, degrees }.fitted(row) }
}

fn parse_ball(part: Str) -> Ball? {
  (material, weight, gap) = try parse_part(part)
  Ball {
    material: try Material.from_name(material),
    weight: try Weight.of(weight),
    gap: try Gap.of(gap),
  }
}

fn parse_part(part: Str) -> (Text, Int, Int)? {
  [word, first, second] = part.split('-').list() else return none
  (word, try first.to_int(), try second.to_int())
}
