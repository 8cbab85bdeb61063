// A pointer's hold on the pole, which remembers enough to tell how fast it's let go.

// Only this much of the end of a drag counts as its flick.
const flick_ms = 100.0

data Move { at_ms: F64, ticks: Int }

pub type Grip { pub readonly pointer: Int, recent: List<Move> }

pub fn Grip.new(pointer: Int) -> Grip { Grip { pointer, recent: [] } }

pub fn Grip.move(edit self, ticks: Int, at_ms: F64) {
  @recent.retain(move => at_ms - move.at_ms < flick_ms)
  @recent.push(Move { at_ms, ticks })
}

// In ticks a second. It's 0 if the pointer has come to rest.
pub fn Grip.speed(self, at_ms: F64) -> F64 {
  ticks = @recent.filter(move => at_ms - move.at_ms < flick_ms).sum(move => move.ticks)
  F64(ticks) * 1000.0 / flick_ms
}

test "only the end of a drag sets its speed" {
  var grip = Grip(1)
  grip.move(-5000, 0.0)
  grip.move(100, 500.0)
  grip.move(200, 550.0)
  expect grip.speed(560.0) == 3000.0 and grip.speed(700.0) == 0.0
}
