// Which of the page's screens is showing.
import ./compared
import ./keys
import ./listeners
import ./pair
import ./performance

pub table Screen | title: Str {
  play           | "Play"
  listen         | "Listen"
  compare        | "Compare"
}

pub var current = Screen.play

// No sound carries over, since a chord under a pair would sway the answer.
pub fn show(screen: Screen) {
  if screen == @current { return }
  hush()
  @current = screen

  // The comparison opens on whoever is in the chair.
  if screen == :compare { compared.choose_left(listeners.seated?.id) }
}

pub fn compare(left_id: u32, right_id: u32) {
  show(:compare)
  compared.choose_left(left_id)
  compared.choose_right(right_id)
}

pub fn hush() {
  keys.release_all()
  performance.stop_sound()
  pair.stop()
}
