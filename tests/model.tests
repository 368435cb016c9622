// Compares the package with a slow model, which gives every cell of the grid a weight and keeps
// every report of a stay.
import selftrim {
  Activity, Block, Cell, ConfirmedFault, Grid, Outcome, Period, Point, Steadiness, TrimTable,
  Tuning,
}
import ./helpers { Tenths, all_cells, at, bad_numbers, is_close, sample_grid, sample_tuning }

// This is greatest at a breakpoint, and falls to 0 at each of its neighbors.
fn tent(axis: [F64], index: Int, value: F64) -> F64 {
  if value < axis[index] {
    max(0.0, value - (axis.get(index - 1) else return 1.0))
  } else {
    max(0.0, (axis.get(index + 1) else return 1.0) - value)
  }
}

fn dot(a: [F64], b: [F64]) -> F64 {
  var total = 0.0
  for i, value in a { total += value * b[i] }
  total
}

// It has an item in each list for every cell, row by row.
type Model {
  x: List<F64>,
  y: List<F64>,
  tuning: Tuning,
  base: List<F64>,
  limits: List<F64>,
  trims: List<F64>,
  confidences: List<F64>,
  vouched_trims: List<F64>,
  suspect_times: List<Duration>,
  records: List<ConfirmedFault?>,
  stay: List<(Point, Duration)> = [],
}

fn Model.new(grid: Grid, tuning: Tuning) -> Model {
  base = grid.rows.flat_map(row => copy row)
  limits = base.map(setting => match tuning.limit {
    :fixed(amount) => F64(amount)
    :share_of_base(share) => share * setting.abs()
  })

  zeros = base.map(_ => 0.0)
  (x, y) = (grid.x.breakpoints, grid.y.breakpoints)
  Model {
    x,
    y,
    tuning,
    base,
    limits,
    trims: zeros,
    confidences: zeros,
    vouched_trims: zeros,
    suspect_times: base.map(_ => 0s),
    records: List.filled(base.size, none),
  }
}

fn Model.indexes(self) -> List<Int> { List.filled_by(@base.size, i => i) }

// Points and breakpoints are multiples of a quarter, so only the last division rounds, and cells
// that are equally near get exactly equal weights.
fn Model.weights(self, point: Point) -> List<F64> {
  heights = List.filled_by(@base.size, i => {
    tent(@y, i / @x.size, point.y) * tent(@x, i % @x.size, point.x)
  })

  total = dot(heights, heights.map(_ => 1.0))
  heights.map(height => height / total)
}

// What the table made of a report. The model only takes its word in a tie, which rounding decides.
data TableAnswer { suggests_fault: Bool, cells: List<Cell> }

// Returns none in a tie.
fn is_positive(excess: F64) -> Bool? {
  if is_close(excess, 0.0) { none } else { excess > 0.0 }
}

fn Model.is_excessive(self, amount: F64, limit: F64) -> Bool? {
  is_positive(amount.abs() - @tuning.fault_share * limit)
}

fn Model.suggests_fault(self, need: F64, limit: F64, if_tied: TableAnswer) -> Bool {
  level = max(@tuning.fault_share * limit, @tuning.accuracy)
  is_positive(need.abs() - level) else if_tied.suggests_fault
}

// Whether a share would carry a trim to the fault level, on the side that it pushes toward.
fn Model.overshoots(self, i: Int, share: F64, if_tied: TableAnswer) -> Bool {
  reach = if share > 0.0 { @trims[i] + share } else { -(@trims[i] + share) }
  level = @tuning.fault_share * @limits[i]
  is_positive(reach - level) else is_close(if_tied.cells[i].trim, @trims[i])
}

fn Model.is_well_learned(self, i: Int, if_tied: TableAnswer) -> Bool {
  is_positive(@confidences[i] - 0.5) else (if_tied.cells[i].confidence > 0.5)
}

// Whether a cell is well learned, and too far from its vouched trim.
fn Model.has_strayed(self, i: Int, if_tied: TableAnswer) -> Bool {
  excess = (@trims[i] - @vouched_trims[i]).abs() - @tuning.accuracy
  is_positive(min(excess, @confidences[i] - 0.5)) else (if_tied.cells[i].confidence == 0.0)
}

fn Model.watch(edit self, point: Point, elapsed: Duration) -> Activity {
  Steadiness { x_tolerance, y_tolerance, settle_time } = @tuning.steadiness
  if @stay.first() is some((start, _)) {
    has_left = (point.x - start.x).abs() > x_tolerance or (point.y - start.y).abs() > y_tolerance
    if has_left or elapsed > settle_time { @stay.clear() }
  }

  @stay.push((point, elapsed))
  if elapsed > settle_time { return :late }
  if @x.all(x => x < point.x) or @x.all(x => x > point.x) { return :off_grid }
  if @y.all(y => y < point.y) or @y.all(y => y > point.y) { return :off_grid }
  if @is_steady() { :learning } else { :settling }
}

fn Model.is_steady(self) -> Bool {
  @stay[1..].sum(report => report.1.ms()) >= @tuning.steadiness.settle_time.ms()
}

// The point is on the grid, or within the tolerances of it.
fn Model.is_in_reach(self, point: Point) -> Bool {
  Steadiness { x_tolerance, y_tolerance, .. } = @tuning.steadiness
  @x.any(x => x <= point.x + x_tolerance)
    and @x.any(x => x >= point.x - x_tolerance)
    and @y.any(y => y <= point.y + y_tolerance)
    and @y.any(y => y >= point.y - y_tolerance)
}

// Counts a report that was judged for a fault, and returns whether it confirmed one.
fn Model.count(
  edit self,
  point: Point,
  need: F64,
  elapsed: Duration,
  suggests_fault: Bool,
) -> Bool {
  confirmation_time = @tuning.confirmation_time else return false
  near = @weights(point)
  var has_confirmed = false
  for i, weight in near {
    if @records[i] is not none or near.any(other => other > weight) { continue }

    @suspect_times[i] = max(0s, @suspect_times[i] + if suggests_fault { elapsed } else { -elapsed })
    if suggests_fault and @suspect_times[i] >= confirmation_time {
      @records[i] = ConfirmedFault { row: i / @x.size, column: i % @x.size, point, need }
      has_confirmed = true
    }
  }

  has_confirmed
}

// Returns whether the cell had a confirmed fault.
fn Model.clear(edit self, row: Int, column: Int) -> Bool {
  i = @records.find_where(record => record?.row == row and record?.column == column)
    else return false
  @records[i] = none
  @suspect_times[i] = 0s
  @confidences[i] = 0.0
  true
}

// Returns how many cells changed, or none if the block is refused. Rounding decides whether a trim
// that has come back to zero is exactly zero, so there the model goes by `cells_if_tied`.
fn Model.forget(edit self, block: Block, cells_if_tied: [Cell]) -> Int? {
  Block { first_row, last_row, first_column, last_column } = block
  if not (0 <= first_row <= last_row < @y.size) { return none }
  if not (0 <= first_column <= last_column < @x.size) { return none }

  inside = @indexes().filter(i => {
    first_row <= i / @x.size <= last_row and first_column <= i % @x.size <= last_column
  })

  if inside.any(i => @records[i] is not none) { return none }

  var changed = 0
  for i in inside {
    tied = cells_if_tied[i]
    trim = if is_close(@trims[i], 0.0) { F64(tied.trim) } else { @trims[i] }
    vouched = if is_close(@vouched_trims[i], 0.0) {
      F64(tied.vouched_trim)
    } else {
      @vouched_trims[i]
    }

    if (trim, vouched, @confidences[i], @suspect_times[i]) != (0.0, 0.0, 0.0, 0s) { changed += 1 }
    @trims[i] = 0.0
    @vouched_trims[i] = 0.0
    @confidences[i] = 0.0
    @suspect_times[i] = 0s
  }

  @stay.clear()
  changed
}

fn Model.learn(
  edit self,
  point: Point,
  correction: F64,
  elapsed: Duration,
  if_tied: TableAnswer,
) -> Outcome {
  var activity = @watch(point, elapsed)
  if not (@is_steady() and @is_in_reach(point)) { return Outcome { activity } }

  near = @weights(point)
  before = dot(near, @trims)
  need = before + correction
  suggests_fault = @suggests_fault(need, dot(near, @limits), if_tied)
  if activity == :learning and @is_paused(near, suggests_fault) { activity = :paused }

  movable = @indexes().filter(i => near[i] > 0.0 and @records[i] is none)
  confirms_fault = @count(point, need, elapsed, suggests_fault)
  if confirms_fault {
    for i in movable { @take_back(i, if_tied) }
  }

  if activity == :learning {
    rate = elapsed.float_seconds() / (elapsed + @tuning.learning_time).float_seconds()
    is_accurate = correction.abs() <= @tuning.accuracy
    @share_out(rate * correction, near, suggests_fault, is_accurate, if_tied)
    for i in movable { @update_trust(i, near[i], rate, is_accurate, if_tied) }
  }

  Outcome { activity, moved: dot(near, @trims) - before, suggests_fault, confirms_fault }
}

fn Model.is_paused(self, near: [F64], suggests_fault: Bool) -> Bool {
  (suggests_fault and @tuning.confirmation_time is not none)
    or any i, weight in near { weight > 0.0 and @records[i] is not none }
}

fn Model.take_back(edit self, i: Int, if_tied: TableAnswer) {
  @trims[i] = @vouched_trims[i].clamp(-@limits[i], @limits[i])
  if @has_strayed(i, if_tied) { @confidences[i] = 0.0 }
}

// Offers the cells the shares that would move the setting by `amount`.
fn Model.share_out(
  edit self,
  amount: F64,
  near: [F64],
  suggests_fault: Bool,
  is_accurate: Bool,
  if_tied: TableAnswer,
) {
  shares = near.map(weight => amount * weight / dot(near, near))
  allowed = @indexes().map(i => @part_allowed(i, shares[i]))
  declined =
    @indexes().map(i => not suggests_fault and @declines(i, shares[i], is_accurate, if_tied))
  for i, share in shares {
    var taken = if declined[i] { 0.0 } else { allowed[i] }
    for nearer in @indexes().filter(other => near[other] > near[i]) {
      if suggests_fault { taken = min(taken, allowed[nearer]) }
      if declined[nearer] { taken = 0.0 }
    }

    @trims[i] = (@trims[i] + taken * share).clamp(-@limits[i], @limits[i])
  }
}

// The part of a share that a cell's limit lets it take.
fn Model.part_allowed(self, i: Int, share: F64) -> F64 {
  room = if share > 0.0 { @limits[i] - @trims[i] } else { @limits[i] + @trims[i] }
  if share.abs() <= room { 1.0 } else { room / share.abs() }
}

fn Model.declines(self, i: Int, share: F64, is_accurate: Bool, if_tied: TableAnswer) -> Bool {
  if @limits[i] == 0.0 { is_accurate } else { @overshoots(i, share, if_tied) }
}

// Updates a cell's confidence and vouched trim, once its trim has moved.
fn Model.update_trust(
  edit self,
  i: Int,
  nearness: F64,
  rate: F64,
  is_accurate: Bool,
  if_tied: TableAnswer,
) {
  @confidences[i] += rate
    * if is_accurate { max(0.0, nearness - @confidences[i]) } else { -nearness * @confidences[i] }
  if is_accurate and nearness > 0.5 and @is_well_learned(i, if_tied) {
    @vouched_trims[i] = @trims[i]
  } else if @has_strayed(i, if_tied) {
    @confidences[i] = 0.0
  }
}

fn expect_same_cells(trims: TrimTable, model: Model) {
  expect trims.confirmed_faults().size == model.records.count(record => record is not none)
  for fault in trims.confirmed_faults() {
    expect model.records[fault.row * model.x.size + fault.column] is some(record)
      and fault.point == record.point
      and is_close(fault.need, record.need)
  }

  faults = trims.faults()
  rows = trims.trimmed_rows()
  for i, trim in model.trims {
    (row, column) = (i / model.x.size, i % model.x.size)
    cell = trims.cells[row][column]
    expect is_close(cell.trim, trim) and is_close(rows[row][column], model.base[i] + trim)
    expect is_close(cell.confidence, model.confidences[i])
    expect is_close(cell.vouched_trim, model.vouched_trims[i])
    expect cell.suspect_time == model.suspect_times[i]

    is_listed = faults.any(fault => fault.point == at(model.x[column], model.y[row]))
    expect is_listed == (model.is_excessive(trim, model.limits[i]) else is_listed)
  }
}

// Points are on a coarse lattice, so that they often fall on a grid line or at a tolerance.
type Position = Int where -1 <= it <= 13
type Jitter = Int where -1 <= it <= 1
type Ticks = Int where 0 <= it <= 5

data Report { x: Jitter, y: Jitter, correction: i8, ticks: Ticks }
type Ending = moves_on | interrupted | bad_reading | restored
type Index = Int where -1 <= it <= 4
type Reach = Int where -1 <= it <= 3

// The last row or column is `reach` past the first, so that few blocks are reversed.
data Stretch { first: Index, reach: Reach }

type Repair =
  | no_repair
  | one(row: Index, column: Index)
  | every_cell
  | forget(rows: Stretch, columns: Stretch)
  | forget_all

data Visit { x: Position, y: Position, reports: List<Report>, repair: Repair, ending: Ending }

fn expect_same_forgetting(
  edit trims: TrimTable,
  edit model: Model,
  rows: Stretch,
  columns: Stretch,
) {
  block = Block {
    first_row: rows.first,
    last_row: rows.first + rows.reach,
    first_column: columns.first,
    last_column: columns.first + columns.reach,
  }

  if model.forget(block, all_cells(trims)) is some(changed) {
    expect trims.forget(block) == changed
  } else {
    expect trims.forget(block) fails _
  }
}

fn expect_same_repair(edit trims: TrimTable, edit model: Model, repair: Repair) {
  match repair {
    :no_repair => {}
    :one(row, column) => expect trims.clear_fault(row, column) == model.clear(row, column)
    :every_cell => {
      records = model.records.filter_map(record => record)
      expect trims.clear_all_faults() == not records.is_empty()
      for record in records { _ = model.clear(record.row, record.column) }
    }
    :forget(rows, columns) => expect_same_forgetting(edit trims, edit model, rows, columns)
    :forget_all => {
      rows = Stretch { first: 0, reach: model.y.size - 1 }
      columns = Stretch { first: 0, reach: model.x.size - 1 }
      expect_same_forgetting(edit trims, edit model, rows, columns)
    }
  }

  expect_same_cells(trims, model)
}

// Makes the visits twice: with no confirmation time, and then with one that changes whenever the
// table is restored. Zero ticks stand for none.
fn expect_agreement(
  grid: Grid,
  tuning: Tuning,
  visits: [Visit],
  stride: (Int, Int),
  confirmation_ticks: (Wait, Ticks),
) {
  expect_same_run(grid, tuning, visits, stride, [none])
  (first, second) = confirmation_ticks
  expect_same_run(grid, tuning, visits, stride, [
    Period.of(500ms * first),
    Period.of(500ms * second),
  ])
}

// `stride` is how many quarters apart the lattice's positions are, along x and along y.
fn expect_same_run(
  grid: Grid,
  tuning: Tuning,
  visits: [Visit],
  stride: (Int, Int),
  confirmation_times: [Period?],
) {
  tunings = confirmation_times.map(confirmation_time => Tuning { ..tuning, confirmation_time })
  var trims = TrimTable(grid, tunings[0]), model = Model(grid, tunings[0]), restores = 0
  for visit in visits {
    // Each report is repeated, so that many of them are steady.
    for report in visit.reports.flat_map(once => List.filled(3, once)) {
      point = at(
        model.x[0] + F64(visit.x * stride.0 + report.x) / 4.0,
        model.y[0] + F64(visit.y * stride.1 + report.y) / 4.0,
      )
      elapsed = 500ms * report.ticks
      needed = F64(report.correction) / 4.0
      near = model.weights(point)
      output = dot(near, model.base) + dot(near, model.trims) + needed

      var correction = needed
      outcome = trims.learn(point, edit correction, elapsed)
      answer = TableAnswer { suggests_fault: outcome.suggests_fault, cells: all_cells(trims) }
      expected = model.learn(point, needed, elapsed, answer)
      expect outcome.activity == expected.activity
      expect outcome.suggests_fault == expected.suggests_fault
      expect outcome.confirms_fault == expected.confirms_fault
      expect is_close(outcome.moved, expected.moved)
      expect is_close(trims.setting(point) + correction, output)
      expect_same_cells(trims, model)
    }

    expect_same_repair(edit trims, edit model, visit.repair)
    match visit.ending {
      :moves_on => continue
      :interrupted => trims.interrupt()
      :bad_reading => {
        var bad = bad_numbers[0]
        expect trims.learn(at(0.0, 0.0), edit bad, 1s) fails :bad_correction
      }
      :restored => {
        restores += 1
        model.tuning = tunings[restores % tunings.size]
        trims = TrimTable.restore(grid, model.tuning, trims.snapshot())
      }
    }

    model.stay.clear()
    expect_same_cells(trims, model)
  }
}

test "a table agrees with the model" (
  visits: List<Visit>,
  is_limit_fixed: Bool,
  confirmation_ticks: (Wait, Ticks),
) {
  tuning = Tuning {
    ..sample_tuning,
    limit: if is_limit_fixed { :fixed(5.0) } else { :share_of_base(0.1) },
  }

  expect_agreement(sample_grid(), tuning, visits, (5, 2), confirmation_ticks)
}

type Gap = Int where 1 <= it <= 7
type Gaps = List<Gap> where it.size <= 3
type Wait = Int where 1 <= it <= 5

data Side { start: i8, gaps: Gaps, tolerance: Ticks }

data Setup {
  x: Side,
  y: Side,
  settings: [[i8; 4]; 4],
  is_limit_fixed: Bool,
  limit: Tenths,
  fault_share: Tenths,
  accuracy: Tenths,
  settle_ticks: Wait,
  learning_ticks: Wait,
  confirmation_ticks: (Wait, Ticks),
}

fn Side.breakpoints(self) -> List<F64> {
  List.filled_by(@gaps.size + 1, i => F64(Int(@start) + @gaps[..i].sum()) / 2.0)
}

// Twelve strides cross the side.
fn Side.stride(self) -> Int { (2 * @gaps.sum()).ceil_div(12) }

test "a table agrees with the model, whatever its grid and tuning" (
  setup: Setup,
  visits: List<Visit>,
) {
  (x, y) = (setup.x.breakpoints(), setup.y.breakpoints())
  grid = Grid(x, y, setup.settings[..y.size].map(row => row[..x.size].map(n => F64(n))))
  limit = F64(setup.limit)
  tuning = Tuning {
    limit: if setup.is_limit_fixed { :fixed(limit) } else { :share_of_base(limit / 10.0) },
    steadiness: Steadiness {
      x_tolerance: F64(setup.x.tolerance) / 4.0,
      y_tolerance: F64(setup.y.tolerance) / 4.0,
      settle_time: 500ms * setup.settle_ticks,
    },
    learning_time: 500ms * setup.learning_ticks,
    accuracy: F64(setup.accuracy) / 4.0,
    fault_share: F64(setup.fault_share) / 10.0,
  }

  expect_agreement(
    grid,
    tuning,
    visits,
    (setup.x.stride(), setup.y.stride()),
    setup.confirmation_ticks,
  )
}
