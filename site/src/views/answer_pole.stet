// The pole as a way to answer: twist it the way that the pair went, and let go.
import ../rules/pitch { Direction, moved, semitone }
import ../state/ear_test
import ../state/pair
import ./pole { Pole }

// A smaller twist is taken for a slip of the hand.
const answer_ticks = semitone

const flourish_ticks = 4 * semitone
const flourish_ms = 700.0

var turned = 0

// The ticks that the pole has been twisted by since it was grabbed.
var twist: Int? = none

// The answer that letting go now would give.
pub live leaning: Direction? = if ear_test.can_answer { direction_of(@twist else 0) } else { none }

fn direction_of(ticks: Int) -> Direction? {
  if ticks.abs() < answer_ticks { return none }
  if ticks > 0 { :up } else { :down }
}

pub fn answer(heard: Direction) {
  if not ear_test.can_answer { return }

  // A hand that's still on the pole mustn't answer the next pair too.
  @twist = none
  ear_test.answer(heard)
  flourish(heard)
}

// This is over before the next pair plays, since moving stripes would suggest an answer.
action flourish(direction: Direction) {
  restart if running

  start_ms = await Window.next_frame()
  var done = 0
  while done < flourish_ticks {
    left = max(0.0, 1.0 - (await Window.next_frame() - start_ms) / flourish_ms)
    due = (F64(flourish_ticks) * (1.0 - left * left)).to_int_clamped()
    @turned += direction.sign * (due - done)
    done = due
  }
}

fn let_go() {
  if @leaning is some(heard) { answer(heard) }
  @twist = none
}

pub view AnswerPole() {
  <Pole
    turn={moved(0, @turned)}
    is_lit={not pair.voices.is_empty()}
    shows_notes={false}
    on.grab={@twist = 0}
    on.twist={
      @turned += value
      @twist = @twist.map(ticks => ticks + value)
    }
    on.release={let_go()}
    on.slip={@twist = none}
  />
}
