// Turns a speed into a whole amount for each frame. Rounding each frame by itself would make the
// speed depend on the screen, so what's left over is carried into the next.

const million = 1_000_000

// `carried` is in millionths.
pub type Pace { carried: Int }
  claim 0 <= @carried < million

pub fn Pace.new() -> Pace { Pace { carried: 0 } }

pub fn Pace.advance(edit self, per_second: Int, microseconds: Int) -> Int {
  // Nothing is gained or lost, however time is cut into frames.
  claim result * million + @carried == old @carried + per_second * microseconds

  // A pole that's still doesn't creep, which would spoil twelve exact steps.
  claim if per_second == 0 { result == 0 }

  due = @carried + per_second * microseconds
  @carried = due.floor_mod(million)
  due.floor_div(million)
}
