fn verdict_of(onward: F64, back: F64, heat: F64, trails: F64) -> Verdict {
  Passage { heading: :right, onward, back, heat, trails }.verdict()
}

test "a verdict changes where the help says that it does" {
  expect verdict_of(onward: 0.75, back: 0.25, heat: 0.0, trails: 0.0) == :through
  expect verdict_of(onward: 0.74, back: 0.26, heat: 0.0, trails: 0.0) == :split
  expect verdict_of(onward: 0.25, back: 0.25, heat: 0.0, trails: 0.0) == :split
  expect verdict_of(onward: 0.24, back: 0.26, heat: 0.0, trails: 0.0) == :back
  expect verdict_of(onward: 0.2, back: 0.2, heat: 0.21, trails: 0.0) == :died
  expect verdict_of(onward: 0.2, back: 0.2, heat: 0.21, trails: 0.3) == :split
  expect verdict_of(onward: 0.125, back: 0.0, heat: 0.25, trails: 0.375) == :died
  expect verdict_of(onward: 0.125, back: 0.0, heat: 0.25, trails: 0.376) == :split
  expect verdict_of(onward: 0.26, back: 0.0, heat: 0.25, trails: 0.0) == :split
  expect verdict_of(onward: 0.02, back: 0.0, heat: 0.0, trails: 0.0) == :through
  expect verdict_of(onward: 0.019, back: 0.0, heat: 0.0, trails: 0.0) == :quiet
}
