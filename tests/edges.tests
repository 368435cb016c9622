// A steady point that's just off the grid is judged at the edge, and teaches nothing.
import selftrim { Grid, Outcome, Steadiness, TrimTable, Tuning }
import ./helpers {
  Ruler, all_cells, at, four_cells, has_trims, quick_tuning, report, saved_cell, table_of,
  two_cells, wary_tuning,
}

test "a large correction just off the grid suggests a fault once it's steady, and is left alone" {
  (x, needed) = each((-1.0, 4.0), (11.0, -4.0))
  var trims = TrimTable(two_cells(), quick_tuning), correction = needed
  blank = trims.cells
  for suggests_fault in [false, true] {
    expect trims.learn(at(x, 0.0), edit correction, 1s)
      == Outcome { activity: :off_grid, suggests_fault }
    expect correction == needed and trims.cells == blank
  }
}

test "a smaller correction there doesn't, and nor does a point that's farther off" {
  (x, needed) = each((-1.0, 3.9), (-1.5, 4.0))
  var trims = TrimTable(two_cells(), quick_tuning)
  for _ in 0..5 {
    expect not report(edit trims, at(x, 0.0), needed).suggests_fault
  }
}

test "the trim at the edge counts toward the fault level" {
  var trims = table_of(two_cells(), quick_tuning, [saved_cell(3.0)])
  _ = report(edit trims, at(-1.0, 0.0), 1.0)
  expect report(edit trims, at(-1.0, 0.0), 1.0).suggests_fault
}

test "beyond the grid, the trimmed setting at the edge holds" {
  trims =
    table_of(two_cells(), wary_tuning, [2.0, -1.0].map(trim => saved_cell(trim, vouched: 0.0)))
  expect trims.setting(at(-50.0, 0.0)) == 12.0
  expect trims.setting(at(99.0, 7.0)) == 9.0
  expect trims.setting(at(2.5, -7.0)) == 11.25
}

test "a point that jitters across the edge learns from its reports that are inside" {
  var trims = TrimTable(two_cells(), wary_tuning)
  for _ in 0..2 {
    expect report(edit trims, at(-0.5, 0.0), 1.0) == Outcome { activity: :off_grid }
    expect report(edit trims, at(0.0, 0.0), 1.0) == Outcome { activity: :learning, moved: 0.5 }
  }

  expect has_trims(trims, [1.0, 0.0])
}

type Counts = Int where 0 <= it <= 4

test "a point is judged up to each tolerance beyond every edge, and not a digit more" (
  across: Ruler,
  down: Ruler,
  x_counts: Counts,
  y_counts: Counts,
) {
  base =
    Grid([across.mark(-1), across.mark(1)], [down.mark(-1), down.mark(1)], [[1.0, 1.0], [1.0, 1.0]])
  steadiness = Steadiness {
    x_tolerance: across.length(x_counts),
    y_tolerance: down.length(y_counts),
    settle_time: 1s,
  }

  for x in -6..=6 {
    for y in -6..=6 {
      var trims = TrimTable(base, Tuning { ..quick_tuning, steadiness })
      point = at(across.mark(x), down.mark(y))
      expect not report(edit trims, point, 9.0).suggests_fault
      expect report(edit trims, point, 9.0).suggests_fault
        == (x.abs() <= 1 + x_counts and y.abs() <= 1 + y_counts)
    }
  }
}

type Trim = Int where -5 <= it <= 5
type Vouched = Int where -6 <= it <= 6
type Quarters = Int where 0 <= it <= 4

test "a fault leaves the same table just off any edge or corner as at the nearest point on it" (
  start: [(Trim, Vouched, Quarters); 4],
  is_negative: Bool,
) {
  cells = start.map(((trim, vouched, quarters)) => {
    saved_cell(F64(trim), confidence: F64(quarters) / 4.0, vouched: F64(vouched))
  })

  places = [-1.0, -0.01, 0.0, 3.0, 5.0, 10.0, 10.5]
  for x in places {
    for y in places {
      var outside = table_of(four_cells(), wary_tuning, cells), on_edge = copy outside
      var correction = if is_negative { -10.0 } else { 10.0 }, edge_correction = correction
      for _ in 0..5 {
        outcome = outside.learn(at(x, y), edit correction, 1s)
        expected =
          on_edge.learn(at(x.clamp(0.0, 10.0), y.clamp(0.0, 10.0)), edit edge_correction, 1s)
        expect Outcome { ..outcome, activity: expected.activity } == expected
        expect correction == edge_correction and learning_of(outside) == learning_of(on_edge)
      }

      expect not outside.confirmed_faults().is_empty()
    }
  }
}

fn learning_of(trims: TrimTable) -> List<[F64; 3]> {
  all_cells(trims).map(cell => [F64(cell.trim), F64(cell.confidence), F64(cell.vouched_trim)])
}
