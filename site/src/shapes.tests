fn instant(squeeze: F64, clearance: F64) -> Instant {
  Instant {
    seconds: 0.0,
    heading: :right,
    motion: [-0.25, 0.375],
    stored: [0.125],
    heat: [0.25],
    squeezes: [squeeze],
    clearances: [clearance],
  }
}

test "the batons are at the middle of the energy that goes each way, and leave out the heat" {
  (onward, back) = batons(instant(0.0, 0.0), [-20.0, 16.0], [20.0, 16.0])
  expect onward == Baton { share: 0.5, x: 12.0 } and back == Baton { share: 0.25, x: -20.0 }
}

test "each ball reaches across half of a gap, and no further" {
  start = instant(0.0, 0.001)
  expect flank_at(0, start, instant(0.0, 0.0005)) == Flank { strain: 0.0, stretch: 0.25 }
  expect flank_at(0, start, instant(1.0, -0.002)) == Flank { strain: 1.0, stretch: 0.5 }
  expect flank_at(-1, start, start) == Flank {} and flank_at(1, start, start) == Flank {}

  far = instant(0.0, F64.infinity())
  expect flank_at(0, far, far) == Flank {}
}
