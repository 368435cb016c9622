// A pretend engine, which needs more fuel than its base table says. x is its speed in rpm, y is its
// load in percent, and a setting is how long an injector opens, in milliseconds.
import selftrim { Grid, Point }

pub data Engine {
  has_air_leak: Bool = false,
  // How much fuel is missing, by a sensor in the exhaust that takes a moment to respond.
  shortfall: F64 = 0.0,
}

const sensor_lag = 100ms

pub fn factory_table() -> Grid {
  speeds = [1000.0, 2000.0, 3000.0, 4500.0, 6000.0]
  loads = [20.0, 40.0, 70.0, 100.0]
  Grid(speeds, loads, loads.map(y => speeds.map(x => fuel_when_new(Point { x, y }))))
}

pub fn Engine.run(edit self, point: Point, fuel: F64, time: Duration) {
  wear = 1.03 + point.y / 2500.0
  leak = if @has_air_leak { 800.0 / point.x * (1.0 - point.y / 100.0) } else { 0.0 }
  missing = fuel_when_new(point) * wear + leak - fuel
  @shortfall += (missing - @shortfall) * time.float_seconds() / (time + sensor_lag).float_seconds()
}

fn fuel_when_new(point: Point) -> F64 { 1.0 + point.y * (0.08 + point.x / 200_000.0) }
