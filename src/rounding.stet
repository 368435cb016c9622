// Lemmas about rounding. They take plain numbers, since the prover gets lost if it has a whole
// table in view as well.
import ./axis { Span }
import ./grid { Patch }

// A value for each corner of a patch. A patch of one or two cells has some of them twice.
type Corners = [[F64; 2]; 2]

internal spec fn corners_of(patch: Patch, value_at: fn(Size, Size) -> F64) -> Corners {
  Patch { rows, columns } = patch
  [
    [value_at(rows.first, columns.first), value_at(rows.first, columns.last)],
    [value_at(rows.last, columns.first), value_at(rows.last, columns.last)],
  ]
}

internal spec fn blend(patch: Patch, corners: Corners) -> F64 {
  patch.rows.blend(
    patch.columns.blend(corners[0][0], corners[0][1]),
    patch.columns.blend(corners[1][0], corners[1][1]),
  )
}

spec fn are_between(corners: Corners, low: F64, high: F64) -> Bool {
  low <= corners[0][0] <= high
    and low <= corners[0][1] <= high
    and low <= corners[1][0] <= high
    and low <= corners[1][1] <= high
}

internal proof fn blend_at_an_end(span: Span, value: F64) {
  require span.first == span.last, value.abs() <= 1e41

  claim span.blend(value, value) == value
}

internal proof fn blend_is_between(patch: Patch, corners: Corners, low: F64, high: F64) {
  require low.abs() <= 1e41, high.abs() <= 1e41, are_between(corners, low, high)

  claim blend(patch, corners) >= low - (1e-14 * low.abs() + 1e-15)
  claim blend(patch, corners) <= high + (1e-14 * high.abs() + 1e-15)

  blend_rises(patch, [[low, low], [low, low]], corners)
  blend_rises(patch, corners, [[high, high], [high, high]])
  blend_of_equals(patch, low)
  blend_of_equals(patch, high)
}

proof fn blend_rises(patch: Patch, lower: Corners, upper: Corners) {
  require are_between(lower, -1e41, 1e41), are_between(upper, -1e41, 1e41)
  require lower[0][0] <= upper[0][0], lower[0][1] <= upper[0][1]
  require lower[1][0] <= upper[1][0], lower[1][1] <= upper[1][1]

  claim blend(patch, lower) <= blend(patch, upper)

  span_blend_rises(patch.columns, lower[0], upper[0])
  span_blend_rises(patch.columns, lower[1], upper[1])
  span_blend_rises(
    patch.rows,
    [patch.columns.blend(lower[0][0], lower[0][1]), patch.columns.blend(lower[1][0], lower[1][1])],
    [patch.columns.blend(upper[0][0], upper[0][1]), patch.columns.blend(upper[1][0], upper[1][1])],
  )
}

proof fn span_blend_rises(span: Span, lower: [F64; 2], upper: [F64; 2]) {
  require -1e42 <= lower[0] <= upper[0] <= 1e42, -1e42 <= lower[1] <= upper[1] <= 1e42

  claim span.blend(lower[0], lower[1]) <= span.blend(upper[0], upper[1])
}

proof fn blend_of_equals(patch: Patch, value: F64) {
  require value.abs() <= 1e41

  claim blend(patch, [[value, value], [value, value]]) >= value - (1e-14 * value.abs() + 1e-15)
  claim blend(patch, [[value, value], [value, value]]) <= value + (1e-14 * value.abs() + 1e-15)
}
