// Which of the page's screens is showing.
import ./keys
import ./pair
import ./performance

pub table Screen | title: Str {
  play           | "Play"
  listen         | "Listen"
  compare        | "Compare"
}

pub var current = Screen.play

// No sound carries over, since a chord under a pair would sway the answer.
pub fn show(screen: Screen) {
  if screen == @current { return }
  hush()
  @current = screen
}

pub fn hush() {
  keys.release_all()
  performance.stop_sound()
  pair.stop()
}
