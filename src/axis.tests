import ./numbers { largest }

fn axis_of(breakpoints: [F64]) -> Axis {
  Axis.from_breakpoints(breakpoints) else panic("the test's breakpoints are in order")
}

test "breakpoints have to be numbers that rise" {
  expect Axis.from_breakpoints([]) is none
  expect Axis.from_breakpoints([1.0, each(1.0, 0.5, 0.0 / 0.0, F64.infinity(), 1e41)]) is none
  expect Axis.from_breakpoints([0.0 / 0.0]) is none
  expect Axis.from_breakpoints([-0.0, 0.0]) is none
}

test "a value lies between two breakpoints, on one, or beyond the ends" {
  axis = axis_of([10.0, 20.0, 60.0])
  expect axis.locate(30.0) == Span { first: 1, last: 2, fraction: 0.25 }

  (value, index) = each((5.0, 0), (10.0, 0), (20.0, 1), (60.0, 2), (99.0, 2))
  expect axis.locate(value) == Span { first: index, last: index, fraction: 0.0 }
  expect axis.covers(value) == (value != 5.0 and value != 99.0)
}

test "the widest and the narrowest gaps can be split" {
  end = each(largest, F64.from_bits(1))
  expect axis_of([-end, end]).locate(0.0) == Span { first: 0, last: 1, fraction: 0.5 }
}
