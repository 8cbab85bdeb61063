// Knows when a press began. A button is clicked as its press ends, perhaps a whole pair later.
import ./ear_test

type Presser = pointer(id: Int) | space

// Those that have gone down since the pair was over.
var fresh = Set<Presser>()

// The pointer that last went down or up, until it has clicked.
var clicker: Int? = none

task forget_early_presses {
  run while not ear_test.can_answer

  @fresh = Set()
}

// A click reaches the window after its button.
task forget_clicker {
  loop {
    await Window.wait_for(["click"])
    @clicker = none
  }
}

fn begin(presser: Presser) {
  if ear_test.can_answer { @fresh.add(presser) }
}

// The whole page reports to these three, since a press may begin anywhere.
pub fn pointer_down(event: PointerEvent) {
  begin(:pointer(event.id))
  @clicker = event.id
}

pub fn pointer_up(event: PointerEvent) { @clicker = event.id }

pub fn key_down(event: KeyEvent) {
  if event.key == " " and not event.repeat { begin(:space) }
}

// Whether a click on an answer button counts. A key's or a screen reader's has no pointer.
pub fn is_in_time(click: PointerEvent) -> Bool {
  id = @clicker else return true
  click.click_count == 0 or @fresh.has(:pointer(id))
}

// Space clicks as it comes up, unless that's prevented. Enter clicks only as it first goes down.
pub fn refuse_early_space(key_up: KeyEvent) {
  if key_up.key == " " and not @fresh.has(:space) { key_up.prevent_default() }
}
