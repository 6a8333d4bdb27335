import ./samples { clay, steel, strike }

test "a story follows the pulse's own direction, and ends where the pulse dies" {
  balls = [steel(100, gap: 5), steel(400, gap: 5), clay(400), clay(400)]
  expect story(Pulse(strike(balls))) == "The pulse split at 1–2 and mostly died at 2–3."

  mirrored = [clay(400), clay(400), steel(400, gap: 5), steel(100)]
  leftward = Pulse(strike(mirrored, velocities: [0.0, 0.0, 0.0, -1.0]))
  expect story(leftward) == "The pulse split at 3–4 and mostly died at 2–3."
}
