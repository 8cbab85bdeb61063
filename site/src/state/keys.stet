// Which harmony keys are down. A part sings for as long as anything holds its key.
import ../rules/ensemble { Interval, Motion, Part }
import ./mixer { Gesture }
import ./performance

pub type Holder = keyboard | pointer(id: Int) | latch
data Hold { part: Part, holder: Holder }

var holds: List<Hold> = []
pub var is_latching = false

table row_letters(motion: Motion) -> Str {
  :rise   => "QWERTY"
  :follow => "ASDFGH"
  :fall   => "ZXCVBN"
}

pub fn letter(part: Part) -> Char { Char(row_letters(part.motion)[Int(part.interval)]) }

// This goes by a key's position, so that the rows are rows on every keyboard.
pub fn part_for(code: Str) -> Part? {
  for motion in Motion.all {
    for interval in Interval.all {
      part = Part { motion, interval }
      if code == "Key{letter(part)}" { return part }
    }
  }

  none
}

pub fn press(part: Part, holder: Holder, gesture: Gesture = :press) {
  if @holds.has(Hold { part, holder: :latch }) { return release(part, :latch) }
  @holds.push(Hold { part, holder: if @is_latching { :latch } else { holder } })
  performance.add_harmony(part, gesture)
}

pub fn release(part: Part, holder: Holder) {
  @holds.retain(hold => hold != Hold { part, holder })
  if not is_down(part) { performance.remove_harmony(part) }
}

pub fn is_down(part: Part) -> Bool { @holds.any(hold => hold.part == part) }

pub fn lift_fingers() {
  for hold in @holds.filter(it => it.holder != :latch) { release(hold.part, hold.holder) }
}

pub fn release_all() {
  for hold in copy @holds { release(hold.part, hold.holder) }
}

// Latching catches the keys that are down, and unlatching lets them go.
pub fn set_latching(is_on: Bool) {
  @is_latching = is_on
  if not is_on { return release_all() }
  for edit hold in @holds { hold.holder = :latch }
}

// A key that's let go in another window is never reported.
task lift_on_blur {
  loop {
    await Window.wait_for(["blur"])
    lift_fingers()
  }
}
