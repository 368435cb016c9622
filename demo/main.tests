test "in a closed loop, the table takes over feedback's work, and only a leak is flagged" {
  var trims = TrimTable(factory_table(), tuning), motor = Engine {}
  first_effort = drive(edit trims, edit motor)
  for _ in 0..4 { _ = drive(edit trims, edit motor) }
  expect drive(edit trims, edit motor) < first_effort / 100.0
  expect trims.cells.sum(row => row.count(cell => cell.is_well_learned())) == route.size
  expect trims.faults().is_empty()

  motor.has_air_leak = true
  for _ in 0..2 { _ = drive(edit trims, edit motor) }
  expect trims.faults().map(fault => fault.point) == [Point { x: 1000.0, y: 20.0 }]
}
