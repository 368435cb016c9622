import selftrim { Grid, Point }

pub fn at(x: F64, y: F64) -> Point { Point { x, y } }

pub fn is_close(a: F64, b: F64) -> Bool { (a - b).abs() <= 1e-9 }

pub const bad_numbers: List<F64> = [0.0 / 0.0, F64.infinity(), -F64.infinity(), 1e41, -1e41]

// It isn't square or evenly spaced, so that a mix-up of rows and columns shows.
pub fn sample_grid() -> Grid {
  Grid(
    [0.0, 10.0, 30.0, 40.0],
    [0.0, 4.0, 6.0],
    [[0.0, 10.0, 20.0, 30.0], [20.0, 40.0, 60.0, 80.0], [-40.0, 50.0, 90.0, 100.0]],
  )
}
