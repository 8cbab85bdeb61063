// Which of the page's screens is showing.
import ./keys
import ./listeners
import ./pair
import ./performance

pub table Screen | title: Str {
  play           | "Play"
  listen         | "Listen"
  compare        | "Compare"
}

pub var current = Screen.play

// Who the comparison opens on, if it isn't whoever is in the chair.
pub var featured_id: u32? = none

// No sound carries over, since a chord under a pair would sway the answer.
pub fn show(screen: Screen) {
  if screen == @current { return }
  hush()
  @current = screen
  @featured_id = none
}

pub fn compare(left_id: u32, right_id: u32) {
  show(:compare)
  @featured_id = left_id
  listeners.choose_rival(right_id)
}

pub fn hush() {
  keys.release_all()
  performance.stop_sound()
  pair.stop()
}
