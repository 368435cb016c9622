// One side of the grid: its breakpoints, and where a value lies among them.
import ./numbers { Number, Share, are_numbers }

pub type Axis { pub readonly breakpoints: List<F64> } where is_axis(breakpoints)

// The breakpoints around a value, which lies `fraction` of the way from `first` to `last`. There's
// only one if the value is on a breakpoint, or beyond an end of the axis.
internal data Span { first: Size, last: Size, fraction: Share }
  where last == first + 1 or (last == first and fraction == 0.0)

internal fn is_axis(breakpoints: [F64]) -> Bool {
  breakpoints.size > 0
    and are_numbers(breakpoints)
    and every i in 1..breakpoints.size { breakpoints[i - 1] < breakpoints[i] }
}

internal fn Axis.from_breakpoints(breakpoints: [F64]) -> Axis? {
  claim (result is not none) == is_axis(breakpoints)
  claim if result is some(axis) { identical(axis.breakpoints, breakpoints) }

  if is_axis(breakpoints) { Axis { breakpoints } } else { none }
}

pub fn Axis.size(self) -> Size { @breakpoints.size }

pub fn Axis.covers(self, value: F64) -> Bool {
  @breakpoints[0] <= value <= @breakpoints[@size() - 1]
}

// How far a value is beyond the nearer end of the axis, or zero if the axis covers it.
internal fn Axis.overhang(self, value: F64) -> F64 {
  max(max(@breakpoints[0] - value, value - @breakpoints[@size() - 1]), 0.0)
}

// A breakpoint is beside a value unless the value is at or past one of its neighbors.
internal spec fn Axis.is_beside(self, index: Int, value: F64) -> Bool {
  0 <= index < @breakpoints.size
    and (index == 0 or @breakpoints[index - 1] < value)
    and (index == @breakpoints.size - 1 or value < @breakpoints[index + 1])
}

// A breakpoint's weight is 1 on it, and falls in a straight line to 0 at each of its neighbors.
// Beyond an end of the axis, that end has all the weight.
internal spec fn Axis.weight(self, index: Int, value: F64) -> F64 {
  if not @is_beside(index, value) { return 0.0 }

  here = @breakpoints[index]
  if value < here and @breakpoints.get(index - 1) is some(below) {
    (value - below) / (here - below)
  } else if value > here and @breakpoints.get(index + 1) is some(above) {
    1.0 - (value - here) / (above - here)
  } else {
    1.0
  }
}

// The last breakpoint that isn't above a value, or else the first.
internal spec fn Axis.floor(self, value: F64) -> Size {
  @breakpoints.find_last_where(breakpoint => breakpoint <= value) else 0
}

// Adds up what `value_at` gives for the one or two breakpoints beside a value, each times its
// weight.
internal spec fn Axis.interpolate(self, value: F64, value_at: fn(Size) -> F64) -> F64 {
  first = @floor(value)
  own = @weight(first, value) * value_at(first)
  if @is_beside(first + 1, value) {
    own + @weight(first + 1, value) * value_at(first + 1)
  } else {
    own
  }
}

proof fn breakpoints_rise(axis: Axis) {
  claim every high in 0..axis.breakpoints.size {
    every low in 0..high { axis.breakpoints[low] < axis.breakpoints[high] }
  }
}

internal fn Axis.locate(self, value: Number) -> Span {
  claim result.last < @size()
  claim @is_beside(result.first, value) and @is_beside(result.last, value)
  claim every index in 0..@size() {
    if @is_beside(index, value) { result.first <= index <= result.last }
  }

  claim result.first == @floor(value)
  claim result.nearness(result.first) == @weight(result.first, value)
  claim result.nearness(result.last) == @weight(result.last, value)

  proof breakpoints_rise(self)
  next = @breakpoints.partition_point(breakpoint => breakpoint <= value)
  if next == 0 { return Span { first: 0, last: 0, fraction: 0.0 } }

  first = next - 1
  low = @breakpoints[first]
  if next == @size() or value == low { return Span { first, last: first, fraction: 0.0 } }

  Span { first, last: next, fraction: (value - low) / (@breakpoints[next] - low) }
}

// How many times as large a span's breakpoints are as the gap between them. Their rounding is
// magnified by this much in its fraction.
internal fn Axis.crowding(self, span: Span) -> F64 {
  require span.last < @size()

  if span.first == span.last { return 0.0 }
  (low, high) = (@breakpoints[span.first], @breakpoints[span.last])
  max(low.abs(), high.abs()) / (high - low)
}

// No breakpoint is more than `ratio` times as large as its distance from a neighbor.
internal spec fn Axis.is_spaced(self, ratio: F64) -> Bool {
  every i in 1..@breakpoints.size {
    @breakpoints[i - 1].abs() / (@breakpoints[i] - @breakpoints[i - 1]) <= ratio
      and @breakpoints[i].abs() / (@breakpoints[i] - @breakpoints[i - 1]) <= ratio
  }
}

// Interpolates between the values at the span's two ends.
internal fn Span.blend(self, at_first: F64, at_last: F64) -> F64 {
  (1.0 - @fraction) * at_first + @fraction * at_last
}

// The weight that `blend` gives to one of the span's ends.
internal fn Span.nearness(self, index: Size) -> F64 {
  claim 0.0 <= result <= 1.0

  if index == @first { 1.0 - @fraction } else { @fraction }
}

// The sum of the squares of the two weights. It's 1 at an end, and a half midway.
internal fn Span.concentration(self) -> F64 {
  off_center = @fraction - 0.5
  0.5 + 2.0 * (off_center * off_center)
}
