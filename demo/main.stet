// Drives a worn engine around the same route, while its fuel table trims itself. Then it springs
// an air leak. Last, a table with a confirmation time meets a sensor that sticks.
import selftrim { Point, Snapshot, Steadiness, TrimTable, Tuning }
import ./engine { Engine, factory_table }

const tick = 20ms
const time_at_each_point = 10s
const integral_gain = 4.0  // per second
const stuck_shortfall = 0.015

const tuning = Tuning {
  limit: :share_of_base(0.2),
  steadiness: Steadiness { x_tolerance: 100.0, y_tolerance: 3.0, settle_time: 1s },
  learning_time: 5s,
  accuracy: 0.03,
}

const wary_tuning = Tuning { ..tuning, confirmation_time: 5s }

const route = [
  Point { x: 1050.0, y: 21.0 },
  Point { x: 2100.0, y: 42.0 },
  Point { x: 3100.0, y: 68.0 },
  Point { x: 4400.0, y: 97.0 },
  Point { x: 2900.0, y: 39.0 },
]

// Runs the feedback loop for one tick, on the shortfall that the sensor shows, and returns the fuel
// to inject.
fn control(edit trims: TrimTable, point: Point, edit correction: F64, shortfall: F64) -> F64 {
  correction += integral_gain * shortfall * tick.float_seconds()
  _ = trims.learn(point, edit correction, tick)
  trims.setting(point) + correction
}

// Drives the route once, and returns the mean size of the correction that feedback had to make.
fn drive(edit trims: TrimTable, edit motor: Engine) -> F64 {
  ticks = time_at_each_point / tick
  var correction = 0.0, effort = 0.0
  for point in route {
    for _ in 0..ticks {
      fuel = control(edit trims, point, edit correction, motor.shortfall)
      motor.run(point, fuel, tick)
      effort += correction.abs()
    }
  }

  effort / F64(ticks * route.size)
}

// Cruises for 20 seconds while the sensor keeps saying that a little fuel is missing, so that the
// correction winds up.
fn cruise_with_stuck_sensor(edit trims: TrimTable) {
  var correction = 0.0
  for _ in 0..20s / tick {
    _ = control(edit trims, route[1], edit correction, stuck_shortfall)
  }
}

fn print_trims(trims: TrimTable) {
  Console.print("\nTrims in ms (* is well learned)")
  Console.print(
    "load " + trims.base.x.breakpoints.map(speed => "{speed} rpm".pad_start(10)).join("")
  )
  for row, load in trims.base.y.breakpoints {
    cells = trims.cells[row].map(cell => {
      mark = if cell.is_well_learned() { "*" } else { " " }
      "{cell.trim.to_fixed(3)}{mark}".pad_start(10)
    })

    Console.print("{load}% ".pad_start(5) + cells.join(""))
  }

  faults = trims.faults()
  confirmed = trims.confirmed_faults()
  if faults.is_empty() and confirmed.is_empty() { Console.print("Nothing suggests a fault.") }
  for fault in faults {
    Console.print("Possible fault at {fault.point.x} rpm and {fault.point.y}% load.")
  }

  for fault in confirmed {
    Console.print(
      "Confirmed fault at {fault.point.x} rpm and {fault.point.y}% load, "
        + "which needed {fault.need.to_fixed(3)} ms."
    )
  }
}

fn show_stuck_sensor(learned: Snapshot) {
  Console.print(
    "\nBack to before the leak, now with a confirmation time. The sensor sticks for 20 s."
  )
  var trims = TrimTable.restore(factory_table(), wary_tuning, learned), motor = Engine {}
  cruise_with_stuck_sensor(edit trims)
  print_trims(trims)

  Console.print(
    "\nThe sensor is replaced, the fault is cleared, and the engine makes another trip."
  )
  _ = trims.clear_all_faults()
  _ = drive(edit trims, edit motor)
  print_trims(trims)
}

fn main() {
  var trims = TrimTable(factory_table(), tuning), motor = Engine {}
  for trip in 1..=6 {
    effort = drive(edit trims, edit motor)
    Console.print("Trip {trip}: feedback's mean correction was {effort.to_fixed(4)} ms")
  }

  print_trims(trims)
  before_leak = trims.snapshot()

  Console.print("\nThe engine springs an air leak, and makes two more trips.")
  motor.has_air_leak = true
  for _ in 0..2 { _ = drive(edit trims, edit motor) }
  print_trims(trims)

  show_stuck_sensor(before_leak)
}
