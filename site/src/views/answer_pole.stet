// The pole as a way to answer: twist it the way that the pair went, and let go.
import ../rules/pitch { Direction, moved, semitone }
import ../rules/twist { Twist }
import ../state/ear_test
import ../state/pair
import ./pole { Pole }

const flourish_ticks = 4 * semitone
const flourish_ms = 700.0

var turned = 0

// This is none unless a hand is on the pole.
var held: Twist? = none

// The answer that letting go now would give.
pub live leaning: Direction? = if ear_test.can_answer { @held?.answer() } else { none }

// A twist that's held over from one pair mustn't answer the next.
task await_each_pair {
  run while not ear_test.can_answer

  if edit @held is some(hand) { hand.await_pair() }
}

pub fn answer(heard: Direction) {
  if not ear_test.can_answer { return }
  ear_test.answer(0, heard)
  flourish(heard)
}

// This is over before the next pair plays, since moving stripes would suggest an answer.
action flourish(direction: Direction) {
  restart if running

  start_ms = await Window.next_frame()
  var done = 0
  while done < flourish_ticks {
    left = max(0.0, 1.0 - (await Window.next_frame() - start_ms) / flourish_ms)
    due = (F64(flourish_ticks) * (1.0 - left * left)).to_int_clamped()
    @turned += direction.sign * (due - done)
    done = due
  }
}

fn turn(ticks: Int) {
  // Both would see a twist, so in a round for two the pole stays still and answers nothing.
  if ear_test.is_together { return }
  @turned += ticks
  if edit @held is some(hand) { hand.turn(ticks, ear_test.can_answer) }
}

fn let_go() {
  if @leaning is some(heard) { answer(heard) }
  @held = none
}

pub view AnswerPole() {
  <Pole
    turn={moved(0, @turned)}
    is_lit={not pair.voices.is_empty()}
    shows_notes={false}
    on.grab={@held = Twist()}
    on.twist={turn(value)}
    on.release={let_go()}
    on.slip={@held = none}
  />
}
