// Knows when a press began. A button is clicked as its press ends, perhaps a whole pair later.
import ../rules/pitch { Direction }
import ../rules/sitting { Seat }
import ./ear_test
import ./mixer { gesture_of }

// One of the four answer buttons in a round for two.
pub data Button { seat: Seat, heard: Direction }

// A finger or a pen on one of those buttons also makes a `touch`, since it may make no click.
type Press = pointer(id: Int) | space | touch(id: Int, on: Button)

// Those that have begun since the pair was over.
var fresh = Set<Press>()

// A click doesn't reliably say which pointer made it. This is the one that last went down or up,
// until it has clicked.
var clicker: Int? = none

task forget_early_presses {
  run while not ear_test.can_answer

  @fresh = Set()
}

// A click reaches the window after its button.
task forget_clicker {
  loop {
    await Window.wait_for(["click"])
    @clicker = none
  }
}

fn begin(press: Press) {
  if ear_test.can_answer { @fresh.add(press) }
}

// The whole page reports to these three, since a press may begin anywhere.
pub fn pointer_down(event: PointerEvent) {
  begin(:pointer(event.id))
  @clicker = event.id
}

pub fn pointer_up(event: PointerEvent) { @clicker = event.id }

pub fn key_down(event: KeyEvent) {
  if event.key == " " and not event.repeat { begin(:space) }
}

// Whether a click on an answer button counts. Only a pointer's can be early, and neither of the
// next two signs alone shows every click that no pointer made.
pub fn is_in_time(click: PointerEvent) -> Bool {
  // A key's click has no count. There may be a `clicker` even so, that's held or never clicked.
  if click.click_count == 0 { return true }

  // Some screen readers imitate a mouse's click, count and all, with no pointer going down.
  id = @clicker else return true
  @fresh.has(:pointer(id))
}

// Space clicks as it comes up, unless that's prevented. Enter clicks only as it first goes down.
pub fn refuse_early_space(key_up: KeyEvent) {
  if key_up.key == " " and not @fresh.has(:space) { key_up.prevent_default() }
}

// A button follows only the latest finger that came down on it.
pub fn begin_touch(button: Button, down: PointerEvent) {
  if gesture_of(down) != :touch { return }
  @fresh.retain(it => not (it is :touch(_, touched) and touched == button))
  begin(:touch(down.id, button))
}

// Whether this lift counts. It has to end a fresh touch on the button, and still be over it.
pub fn end_touch(button: Button, up: PointerEvent) -> Bool {
  was_fresh = @fresh.swap_remove(:touch(up.id, button))
  was_fresh and 0.0 <= up.x <= up.width and 0.0 <= up.y <= up.height
}
