// Compares the package with a slow model, which gives every cell of the grid a weight and keeps
// every report of a stay.
import selftrim { Point, TrimTable, Tuning }
import ./helpers { at, is_close, sample_grid, sample_tuning }

// The weight is 1 at a breakpoint, and falls to 0 at each of its neighbors.
fn tent(axis: [F64], index: Int, value: F64) -> F64 {
  neighbor = axis.get(if value < axis[index] { index - 1 } else { index + 1 }) else return 1.0
  max(0.0, (value - neighbor) / (axis[index] - neighbor))
}

fn weights(point: Point) -> List<F64> {
  grid = sample_grid()
  List.filled_by(12, i => {
    tent(grid.y.breakpoints, i / 4, point.y) * tent(grid.x.breakpoints, i % 4, point.x)
  })
}

fn dot(a: [F64], b: [F64]) -> F64 {
  var total = 0.0
  for i, value in a { total += value * b[i] }
  total
}

type Model { limits: List<F64>, trims: List<F64>, stay: List<(Point, Duration)> = [] }

// How far the trim and the correction together are above the fault level.
fn Model.excess(self, point: Point, correction: F64) -> F64 {
  (dot(weights(point), @trims) + correction).abs() - 0.8 * dot(weights(point), @limits)
}

// The part of a share that a cell's limit lets it take.
fn Model.part_allowed(self, i: Int, share: F64) -> F64 {
  room = if share > 0.0 { @limits[i] - @trims[i] } else { @limits[i] + @trims[i] }
  if share.abs() <= room { 1.0 } else { room / share.abs() }
}

// Returns how much was moved. The numbers here are those of the sample grid and tuning.
fn Model.learn(edit self, point: Point, correction: F64, elapsed: Duration, is_fault: Bool) -> F64 {
  if @stay.first() is some((start, _)) {
    has_left = (point.x - start.x).abs() > 1.0 or (point.y - start.y).abs() > 0.25
    if has_left or elapsed > 2s { @stay.clear() }
  }

  @stay.push((point, elapsed))
  is_steady = @stay[1..].sum(report => report.1.ms()) >= 2000
  if not (is_steady and 0.0 <= point.x <= 40.0 and 0.0 <= point.y <= 6.0) { return 0.0 }

  near = weights(point)
  before = dot(near, @trims)
  wanted = correction * elapsed.float_seconds() / (elapsed + 3s).float_seconds()
  shares = near.map(weight => wanted * weight / dot(near, near))
  allowed = List.filled_by(12, i => @part_allowed(i, shares[i]))
  for i, share in shares {
    var taken = allowed[i]
    for other, weight in near {
      if is_fault and weight > near[i] { taken = min(taken, allowed[other]) }
    }

    @trims[i] = (@trims[i] + taken * share).clamp(-@limits[i], @limits[i])
  }

  dot(near, @trims) - before
}

// Points are on a coarse lattice, so that they often fall on a grid line or at a tolerance.
type Position = Int where -1 <= it <= 13
type Jitter = Int where -1 <= it <= 1
type Ticks = Int where 0 <= it <= 5

data Report { x: Jitter, y: Jitter, correction: i8, ticks: Ticks }
data Visit { x: Position, y: Position, reports: List<Report>, is_interrupted: Bool }

test "a table agrees with the model" (visits: List<Visit>, is_limit_fixed: Bool) {
  base = sample_grid().rows.flat_map(row => copy row)
  tuning = Tuning {
    ..sample_tuning,
    limit: if is_limit_fixed { :fixed(5.0) } else { :share_of_base(0.1) },
  }

  var trims = TrimTable(sample_grid(), tuning)
  var model = Model {
    limits: base.map(setting => if is_limit_fixed { 5.0 } else { setting.abs() / 10.0 }),
    trims: base.map(_ => 0.0),
  }

  for visit in visits {
    // Each report is repeated, so that many of them are steady.
    for report in visit.reports.flat_map(once => List.filled(3, once)) {
      point = at(F64(visit.x * 5 + report.x), F64(visit.y * 2 + report.y) / 4.0)
      elapsed = 500ms * report.ticks
      var correction = F64(report.correction) / 4.0
      output = dot(weights(point), base) + dot(weights(point), model.trims) + correction

      needed = correction
      outcome = trims.learn(point, edit correction, elapsed)

      // Right at the fault level, rounding decides, so there the model takes the table's word.
      excess = model.excess(point, needed)
      is_fault = if is_close(excess, 0.0) { outcome.suggests_fault } else { excess > 0.0 }
      expect outcome.suggests_fault == (is_fault and outcome.activity == :learning)
      expect is_close(outcome.moved, model.learn(point, needed, elapsed, is_fault))
      expect is_close(trims.setting(point) + correction, output)
      for i, trim in model.trims { expect is_close(trims.cells[i / 4][i % 4].trim, trim) }
    }

    if visit.is_interrupted {
      trims.interrupt()
      model.stay.clear()
    }
  }
}
