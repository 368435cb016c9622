test "in a closed loop, the table takes over feedback's work, and only a leak is flagged" {
  var trims = TrimTable(factory_table(), tuning), motor = Engine {}
  first_effort = drive(edit trims, edit motor)
  for _ in 0..4 { _ = drive(edit trims, edit motor) }
  expect drive(edit trims, edit motor) < first_effort / 100.0
  expect trims.cells.sum(row => row.count(cell => cell.is_well_learned())) == route.size
  expect trims.faults().is_empty()

  motor.has_air_leak = true
  for _ in 0..2 { _ = drive(edit trims, edit motor) }
  expect trims.faults().map(fault => fault.point) == [Point { x: 1000.0, y: 20.0 }]
}

test "a long idle with a leak flags the nearest cell, and spares those around it" {
  var trims = TrimTable(factory_table(), tuning), correction = 0.7
  for _ in 0..30_000 {
    _ = trims.learn(Point { x: 1050.0, y: 21.0 }, edit correction, 20ms)
  }

  expect trims.cells[..2].map(row => row[..2].map(cell => cell.trim.to_fixed(4)))
    == [["0.5400", "0.0284"], ["0.0284", "0.0015"]]
  expect correction.to_fixed(4) == "0.2099"
  expect trims.faults().map(fault => fault.point) == [Point { x: 1000.0, y: 20.0 }]
}

test "a long idle with a leak that's just under the fault level spares the cells around it too" {
  idle = route[0]
  var trims = TrimTable(factory_table(), each(tuning, wary_tuning))
  right = trims.setting(idle) + 0.44

  // This engine has the demo's sensor, but none of its wear.
  var correction = 0.0, shortfall = 0.0
  for _ in 0..1h / tick {
    fuel = control(edit trims, idle, edit correction, shortfall)
    shortfall += (right - fuel - shortfall) / 6.0
  }

  expect trims.setting(Point { x: 1000.0, y: 40.0 }).to_fixed(2) == "4.42"
  expect trims.faults().is_empty() and trims.confirmed_faults().is_empty()
}

test "an engine that's 12% off everywhere has no fault listed, wherever it cruises" {
  point = Point { x: 1000.0 + 450.0 * F64(each(0..12)), y: 20.0 + 9.0 * F64(each(0..9)) }
  var trims = TrimTable(factory_table(), tuning), correction = 0.12 * trims.setting(point)
  for _ in 0..600 {
    expect not trims.learn(point, edit correction, 100ms).suggests_fault
  }

  expect trims.faults().is_empty()
}

test "with a confirmation time, a stuck sensor leaves a record and doesn't spoil the next visit" {
  var plain = TrimTable(factory_table(), tuning), motor = Engine {}
  for _ in 0..6 { _ = drive(edit plain, edit motor) }
  var wary = TrimTable.restore(factory_table(), wary_tuning, plain.snapshot())
  right = plain.setting(route[1])

  cruise_with_stuck_sensor(edit plain)
  cruise_with_stuck_sensor(edit wary)
  expect plain.setting(route[1]) > 1.1 * right
  expect (wary.setting(route[1]) - right).abs() <= tuning.accuracy
  expect wary.confirmed_faults().map(fault => fault.point) == [route[1]]

  expect wary.clear_fault(1, 1) and not wary.cells[1][1].is_well_learned()
  _ = drive(edit wary, edit motor)
  expect wary.cells[1][1].is_well_learned() and wary.confirmed_faults().is_empty()
}

test "a sensor that works for half a second between two stuck spells doesn't spoil it either" {
  point = route[1]
  var trims = TrimTable(factory_table(), wary_tuning), motor = Engine {}, correction = 0.0
  for (time, is_stuck) in [(2m, false), (10s, true), (500ms, false), (20s, true)] {
    for _ in 0..time / tick {
      reading = if is_stuck { stuck_shortfall } else { motor.shortfall }
      fuel = control(edit trims, point, edit correction, reading)
      motor.run(point, fuel, tick)
    }
  }

  expect trims.confirmed_faults().map(fault => fault.point) == [point]
  expect trims.setting(point).to_fixed(2) == "5.02"
}
