import ./plain_model { Start, pair }
import ./samples { are_near, clay, rubber, steel, strike, wood }

fn speeds(impact: Impact) -> List<F64> { impact.after.map(body => body.meters_a_second()) }

fn seconds(impact: Impact) -> F64 { impact.frames[impact.frames.size - 1].seconds }

test "any two balls part as the textbook's formula says" (left: Ball, right: Ball) {
  restitution = pair(left, right).springiness.sqrt()
  (a, b) = (F64(left.weight), F64(right.weight))
  expected = [(a - restitution * b) / (a + b), a * (1.0 + restitution) / (a + b)]
  expect are_near(speeds(strike([left, right])), expected, 0.005)
}

test "the softer of two materials decides how they bounce" {
  expect are_near(speeds(strike([steel(100), steel(100)])), [0.003, 0.997], 0.003)
  expect are_near(speeds(strike([steel(100), rubber(100)])), [0.039, 0.961], 0.003)
  expect are_near(speeds(strike([wood(100), steel(100)])), [0.079, 0.921], 0.003)
  expect are_near(speeds(strike([steel(100), clay(100)])), [0.429, 0.571], 0.003)
}

// Hertz's time is 2.87 (m² / (R E² v))^(1/5), in the pair's reduced mass, radius and modulus.
test "two balls touch for as long as Hertz's formula says" {
  expect (seconds(strike([steel(100), steel(100)])) - 89e-6).abs() < 3e-6
  expect (seconds(strike([steel(100), steel(100)], velocities: [0.1])) - 141e-6).abs() < 5e-6
}

type Centimeters = Int where 1 <= it <= 200

// Half of Hertz's time goes by as the balls come to their deepest dent. They part over a shorter
// distance and at a lower speed, which together shorten the other half by the restitution.
test "any two balls dent as deeply and touch for as long as Hertz's formulas say" (
  left: Ball,
  right: Ball,
  centimeters_a_second: Centimeters,
) {
  (reduced, speed) = (pair(left, right), F64(centimeters_a_second) / 100.0)
  stiffness = reduced.modulus * reduced.radius.sqrt()
  depth = (15.0 * reduced.mass * speed * speed / (16.0 * stiffness)).pow(0.4)
  time = 2.943 * depth / speed * (1.0 + reduced.springiness.sqrt()) / 2.0

  found = strike([Ball { ..left, gap: 0 }, right], velocities: [speed])
  deepest = found.frames.map(frame => -frame.clearances[0]).max() else panic("no frames")
  expect (deepest / depth - 1.0).abs() < 0.01
  expect (seconds(found) / time - 1.0).abs() < 0.025
}

// These are the well-known figures for five lossless spheres. This steel loses a quarter of a
// percent of the pulse's speed at each of the four contacts.
test "five touching steel balls leave as a Hertzian chain does" {
  found = speeds(strike(List.filled(5, steel(100))))
  expect are_near(found, [-0.071, -0.030, -0.015, 0.127, 0.989 * 0.9975.powi(4)], 0.012)
}

test "with gaps, the same balls pass the pulse on one pair at a time" {
  found = speeds(strike(List.filled(5, steel(100, gap: 5))))
  expect are_near(found, [0.003, 0.003, 0.003, 0.003, 0.99], 0.003)
}

test "balls that are moving apart leave each other alone" {
  expect speeds(strike([clay(100), clay(100)], velocities: [-0.5, 0.25])) == [-0.5, 0.25]
}

test "a row struck from the right is the mirror of one struck from the left" (
  a: Ball,
  b: Ball,
  c: Ball,
) {
  balls = [a, b, c].map(ball => Ball { ..ball, gap: 0 })
  reversed = speeds(strike(balls.reversed(), velocities: [0.0, 0.0, -1.0]))
  expect are_near(speeds(strike(balls)), reversed.reversed().map(speed => -speed), 0.01)
}

test "the order in which the contacts push doesn't favor either end" {
  rightward = speeds(strike([clay(20), wood(20), steel(40)]))
  leftward = speeds(strike([steel(40), wood(20), clay(20)], velocities: [0.0, 0.0, -1.0]))
  expect are_near(rightward, leftward.reversed().map(speed => -speed), 0.002)
}

// The first ball is just touching the second, at a meter a second. A row with many bounces can be
// chaotic, so where the two disagree, this also allows for how far the model strays from itself.
fn agrees_with_plain_model(balls: [Ball]) -> Bool {
  velocities = List.filled_by(balls.size, i => if i == 0 { 1.0 } else { 0.0 })
  gaps = List.filled_by(balls.size - 1, i => if i == 0 { 0.0 } else { F64(balls[i].gap) * 1e-4 })
  (found, start) = (strike(balls), Start(balls, velocities, gaps))
  plain = start.after(seconds(found)).velocities
  are_near(speeds(found), plain, 0.02)
    or are_near(speeds(found), plain, 0.02 + start.spread(seconds(found), share: 0.005))
}

test "the ledger doesn't bend the physics" (a: Ball, b: Ball, c: Ball, d: Ball) {
  expect agrees_with_plain_model([a, b, c, d])
}

test "rows in which light balls rattle agree with the plain model too" {
  expect agrees_with_plain_model([
    rubber(390),
    Ball { ..clay(20), gap: 10 },
    steel(20, gap: 1),
    steel(370),
  ])
  expect agrees_with_plain_model([steel(270), steel(30, gap: 1), steel(20), clay(190)])
}

// Each of the seven bounces passes on 0.961 of the speed.
test "the slowest pulse is followed to the end of the longest row" {
  row = List.filled(8, Ball { ..rubber(400), gap: 10 })
  speed = each(0.09, 0.3)
  expect (speeds(strike(row, velocities: [speed]))[7] / speed - 0.757).abs() < 0.005
}

// Stuck together, the three would move at 170 / 330 of the speed.
test "light clay between two heavy balls is crushed once, and doesn't chatter" {
  rightward = strike([steel(170), clay(20), steel(140)])
  leftward = strike([steel(140), clay(20), steel(170)], velocities: [0.0, 0.0, -1.0])
  expect are_near(speeds(rightward), speeds(leftward).reversed().map(speed => -speed), 0.01)
  expect seconds(rightward) < 0.006 and speeds(rightward)[0] < 0.515 < speeds(rightward)[2]
}

test "no dent is half as deep as a ball's radius" (a: Ball, b: Ball, c: Ball, d: Ball) {
  balls = [a, b, c, d]
  for frame in strike(balls).frames {
    for i, clearance in frame.clearances {
      expect -clearance < min(balls[i].radius(), balls[i + 1].radius()) / 2.0
    }
  }
}

test "errors don't add up over several bounces between soft balls" {
  expect agrees_with_plain_model([rubber(60), steel(20), Ball { ..clay(160), gap: 2 }, clay(120)])
}

test "a bounce that comes after a long drift agrees with the plain model" {
  expect agrees_with_plain_model([
    rubber(40),
    steel(40, gap: 2),
    Ball { ..clay(30), gap: 6 },
    rubber(330),
  ])
}

test "an impact that leaves a faint bounce to the next one agrees with the plain model" {
  expect agrees_with_plain_model([rubber(280), Ball { ..wood(20), gap: 8 }, wood(100), rubber(400)])
}
