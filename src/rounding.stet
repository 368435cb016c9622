// Lemmas about rounding. They take plain numbers, since the prover gets lost if it has a whole
// table in view as well.
import ./axis { Span }
import ./grid { Patch }

// A value for each corner of a patch. A patch of one or two cells has some of them twice.
// `a` and `b` are in its first row, and `c` and `d` in its last.
internal spec data Corners { a: F64, b: F64, c: F64, d: F64 }

internal spec fn corners_of(patch: Patch, value_at: fn(Size, Size) -> F64) -> Corners {
  Patch { rows, columns, .. } = patch
  Corners {
    a: value_at(rows.first, columns.first),
    b: value_at(rows.first, columns.last),
    c: value_at(rows.last, columns.first),
    d: value_at(rows.last, columns.last),
  }
}

spec fn all_of(value: F64) -> Corners { Corners { a: value, b: value, c: value, d: value } }

internal spec fn blend(patch: Patch, corners: Corners) -> F64 {
  patch.rows.blend(
    patch.columns.blend(corners.a, corners.b),
    patch.columns.blend(corners.c, corners.d),
  )
}

spec fn are_between(corners: Corners, low: F64, high: F64) -> Bool {
  low <= corners.a <= high
    and low <= corners.b <= high
    and low <= corners.c <= high
    and low <= corners.d <= high
}

spec fn weigh(span: Span, weights: (F64, F64), first: F64, last: F64) -> F64 {
  if span.first == span.last { weights.0 * first } else { weights.0 * first + weights.1 * last }
}

spec fn has_weights(span: Span, weights: (F64, F64)) -> Bool {
  weights.0 == span.nearness(span.first) and weights.1 == span.nearness(span.last)
}

// A blend is the sum of the values times their weights, counting each cell once.
internal proof fn blend_weighs(
  patch: Patch,
  down: (F64, F64),
  across: (F64, F64),
  corners: Corners,
) {
  require has_weights(patch.rows, down),
    has_weights(patch.columns, across),
    are_between(corners, -1e41, 1e41)

  spec first = weigh(patch.columns, across, corners.a, corners.b)
  spec last = weigh(patch.columns, across, corners.c, corners.d)
  claim blend(patch, corners) == weigh(patch.rows, down, first, last)

  span_blend_weighs(patch.columns, across, corners.a, corners.b)
  span_blend_weighs(patch.columns, across, corners.c, corners.d)
  mixes_agree(
    patch.rows.fraction,
    patch.columns.blend(corners.a, corners.b),
    patch.columns.blend(corners.c, corners.d),
    first,
    last,
  )
  span_blend_weighs(patch.rows, down, first, last)
}

proof fn span_blend_weighs(span: Span, weights: (F64, F64), first: F64, last: F64) {
  require has_weights(span, weights), first.abs() <= 1e42, last.abs() <= 1e42

  claim span.blend(first, last) == weigh(span, weights, first, last)

  products_agree(weights.0, 1.0 - span.fraction, first)
  if span.first != span.last {
    sums_agree(span.fraction * last, weights.0 * first, (1.0 - span.fraction) * first)
  }
}

proof fn products_agree(a: F64, b: F64, value: F64) {
  require a == b, 0.0 <= b <= 1.0, value.abs() <= 1e42

  claim a * value == b * value
}

internal proof fn blend_at_an_end(span: Span, value: F64) {
  require span.first == span.last, value.abs() <= 1e41

  claim span.blend(value, value) == value
}

internal proof fn blend_is_between(patch: Patch, corners: Corners, low: F64, high: F64) {
  require low.abs() <= 1e41, high.abs() <= 1e41, are_between(corners, low, high)

  claim blend(patch, corners) >= low - (1e-14 * low.abs() + 1e-15)
  claim blend(patch, corners) <= high + (1e-14 * high.abs() + 1e-15)

  blend_rises(patch, all_of(low), corners)
  blend_rises(patch, corners, all_of(high))
  blend_of_equals(patch, low)
  blend_of_equals(patch, high)
}

internal proof fn need_is_bounded(patch: Patch, trims: Corners, correction: F64) {
  require are_between(trims, -1e40, 1e40), correction.abs() <= 1e40

  claim (blend(patch, trims) + correction).abs() <= 2.1e40

  blend_is_between(patch, trims, -1e40, 1e40)
}

proof fn blend_rises(patch: Patch, lower: Corners, upper: Corners) {
  require are_between(lower, -1e41, 1e41), are_between(upper, -1e41, 1e41)
  require lower.a <= upper.a, lower.b <= upper.b
  require lower.c <= upper.c, lower.d <= upper.d

  claim blend(patch, lower) <= blend(patch, upper)

  span_blend_rises(patch.columns, [lower.a, lower.b], [upper.a, upper.b])
  span_blend_rises(patch.columns, [lower.c, lower.d], [upper.c, upper.d])
  span_blend_rises(
    patch.rows,
    [patch.columns.blend(lower.a, lower.b), patch.columns.blend(lower.c, lower.d)],
    [patch.columns.blend(upper.a, upper.b), patch.columns.blend(upper.c, upper.d)],
  )
}

proof fn span_blend_rises(span: Span, lower: [F64; 2], upper: [F64; 2]) {
  require -1e42 <= lower[0] <= upper[0] <= 1e42, -1e42 <= lower[1] <= upper[1] <= 1e42

  claim span.blend(lower[0], lower[1]) <= span.blend(upper[0], upper[1])
}

proof fn blend_of_equals(patch: Patch, value: F64) {
  require value.abs() <= 1e41

  claim blend(patch, all_of(value)) >= value - (1e-14 * value.abs() + 1e-15)
  claim blend(patch, all_of(value)) <= value + (1e-14 * value.abs() + 1e-15)
}

// The sum of the four corners' sizes.
internal spec fn size_of(corners: Corners) -> F64 {
  corners.a.abs() + corners.b.abs() + corners.c.abs() + corners.d.abs()
}

// What rounding can add up to, in a few dozen operations on numbers of this size.
internal spec fn rounding(size: F64) -> F64 { 1e-12 * size + 1e-15 }

internal spec fn plus(x: Corners, y: Corners) -> Corners {
  Corners { a: x.a + y.a, b: x.b + y.b, c: x.c + y.c, d: x.d + y.d }
}

// Each corner's weight in the blend, times `step`. A corner that repeats another has no weight.
spec fn shares_of(down: F64, across: F64, step: F64) -> Corners {
  Corners {
    a: (1.0 - down) * (1.0 - across) * step,
    b: (1.0 - down) * across * step,
    c: down * (1.0 - across) * step,
    d: down * across * step,
  }
}

spec fn mix(fraction: F64, first: F64, last: F64) -> F64 {
  (1.0 - fraction) * first + fraction * last
}

spec fn mix_corners(down: F64, across: F64, corners: Corners) -> F64 {
  mix(down, mix(across, corners.a, corners.b), mix(across, corners.c, corners.d))
}

spec fn squares(fraction: F64) -> F64 { 0.5 + 2.0 * ((fraction - 0.5) * (fraction - 0.5)) }

// If each trim moves by its weight times `step`, the blend moves by the concentration times `step`.
// The prover only finds this with the formulas written out, as `mix` and `squares` have them.
proof fn blend_follows_step(down: F64, across: F64, base: Corners, trims: Corners, step: F64) {
  require 0.0 <= down <= 1.0, 0.0 <= across <= 1.0, step.abs() <= 5e40
  require are_between(base, -1e40, 1e40), are_between(trims, -1e40, 1e40)

  spec before = mix_corners(down, across, plus(base, trims))
  spec after = mix_corners(down, across, plus(base, plus(trims, shares_of(down, across, step))))
  claim (after - before - squares(down) * squares(across) * step).abs()
    <= rounding(size_of(base) + size_of(trims) + step.abs())
}

// Equal floats can still differ in the sign of a zero, so this lemma and the next three say that
// one can stand in for the other.
proof fn blends_agree(down: F64, across: F64, x: Corners, y: Corners) {
  require 0.0 <= down <= 1.0,
    0.0 <= across <= 1.0,
    are_between(x, -1e41, 1e41),
    are_between(y, -1e41, 1e41)
  require x.a == y.a
  require x.b == y.b or across == 0.0
  require x.c == y.c or down == 0.0
  require x.d == y.d or down == 0.0 or across == 0.0

  claim mix_corners(down, across, x) == mix_corners(down, across, y)

  mixes_agree(across, x.a, x.b, y.a, y.b)
  mixes_agree(across, x.c, x.d, y.c, y.d)
  mixes_agree(
    down,
    mix(across, x.a, x.b),
    mix(across, x.c, x.d),
    mix(across, y.a, y.b),
    mix(across, y.c, y.d),
  )
}

proof fn mixes_agree(fraction: F64, a: F64, b: F64, c: F64, d: F64) {
  require 0.0 <= fraction <= 1.0, a.abs() <= 1e42, b.abs() <= 1e42, c.abs() <= 1e42, d.abs() <= 1e42

  claim if a == c and (b == d or fraction == 0.0) { mix(fraction, a, b) == mix(fraction, c, d) }
}

proof fn sums_agree(a: F64, b: F64, c: F64) {
  require a.abs() <= 1e43, b.abs() <= 1e43

  claim if b == c { a + b == a + c }
}

proof fn errors_agree(after: F64, ideal: F64, before: F64, wanted: F64) {
  require after == ideal, after.abs() <= 1e42, before.abs() <= 1e42, wanted.abs() <= 1e42

  claim (after - before - wanted).abs() == (ideal - before - wanted).abs()
}

proof fn division_is_undone(moved: F64, wanted: F64, concentration: F64, size: F64) {
  require 0.25 <= concentration <= 1.0,
    wanted.abs() <= 1e40,
    moved.abs() <= 1e43,
    0.0 <= size <= 1e42

  spec step = wanted / concentration

  require (moved - concentration * step).abs() <= rounding(size + step.abs())

  claim (moved - wanted).abs() <= 3.0 * rounding(size + step.abs())

  errors_add_up(moved, concentration * step, wanted, rounding(size + step.abs()))
}

proof fn errors_add_up(a: F64, b: F64, c: F64, error: F64) {
  require a.abs() <= 1e44, b.abs() <= 1e44, c.abs() <= 1e44, 1e-15 <= error <= 1e43
  require (a - b).abs() <= error, (b - c).abs() <= error

  claim (a - c).abs() <= 3.0 * error by {
    cases a - b >= 0.0
    cases b - c >= 0.0
  }
}

// Each corner's trim has moved by its nearness times `step`.
internal spec fn have_moved(patch: Patch, before: Corners, after: Corners, step: F64) -> Bool {
  Patch { rows, columns, .. } = patch
  after.a == before.a + patch.nearness(rows.first, columns.first) * step
    and after.b == before.b + patch.nearness(rows.first, columns.last) * step
    and after.c == before.c + patch.nearness(rows.last, columns.first) * step
    and after.d == before.d + patch.nearness(rows.last, columns.last) * step
}

// So dividing by the concentration makes the blend move as far as was wanted.
internal proof fn blend_moves_as_wanted(
  patch: Patch,
  base: Corners,
  before: Corners,
  after: Corners,
  wanted: F64,
) {
  require are_between(base, -1e40, 1e40),
    are_between(before, -1e40, 1e40),
    are_between(after, -1e40, 1e40),
    wanted.abs() <= 1e40

  spec step = wanted / patch.concentration()

  require have_moved(patch, before, after, step)

  spec moved = blend(patch, plus(base, after)) - blend(patch, plus(base, before))
  spec size = size_of(base) + size_of(before)
  claim (moved - wanted).abs() <= 3.0 * rounding(size + step.abs())

  prove 0.25 <= patch.concentration() <= 1.0
  spec down = patch.rows.fraction
  spec across = patch.columns.fraction
  spec shares = shares_of(down, across, step)
  spec ideal = plus(base, plus(before, shares))
  blend_follows_step(down, across, base, before, step)
  sums_agree(base.a, after.a, before.a + shares.a)
  sums_agree(base.b, after.b, before.b + shares.b)
  sums_agree(base.c, after.c, before.c + shares.c)
  sums_agree(base.d, after.d, before.d + shares.d)
  prove after.a == before.a + shares.a
  prove after.b == before.b + shares.b or across == 0.0
  prove after.c == before.c + shares.c or down == 0.0
  prove after.d == before.d + shares.d or down == 0.0 or across == 0.0
  blends_agree(down, across, plus(base, after), ideal)
  prove identical(blend(patch, plus(base, after)), mix_corners(down, across, plus(base, after)))
  prove identical(blend(patch, plus(base, before)), mix_corners(down, across, plus(base, before)))
  errors_agree(
    blend(patch, plus(base, after)),
    mix_corners(down, across, ideal),
    blend(patch, plus(base, before)),
    patch.concentration() * step,
  )
  division_is_undone(moved, wanted, patch.concentration(), size)
}
