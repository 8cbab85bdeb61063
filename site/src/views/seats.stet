// Two listeners' own buttons. These show who has answered, and nothing of which way.
import widgets/shortcuts { KeyCaps, Keys }
import ../rules/pitch { Direction }
import ../rules/sitting { Seat }
import ../state/ear_test
import ../state/presses { Button }
import ./answer_button { AnswerButton }

pub table key_for(seat: Seat, heard: Direction) -> Keys {
  0 | :up   => "w"
  0 | :down => "s"
  _ | :up   => "up"
  _ | :down => "down"
}

// The focus also brings the buttons into view on a phone.
pub fn begin(left_id: u32, right_id: u32) {
  ear_test.begin_together(left_id, right_id)
  Window.focus("seats")
}

pub fn answer(seat: Seat, heard: Direction) {
  ear_test.answer(seat, heard)
  if ear_test.revealed is not none { Window.focus("finale") }
}

pub view Seats() {
  <div id="seats" class="seats" role="group" aria-label="Your answers" tabindex="-1">
    for seat, listener in ear_test.players { <Place seat={seat} name={listener.name}/> }
  </div>
}

view Place(seat: Seat, name: Str) {
  live has_answered = not ear_test.awaits(seat)

  <div class="place" class.answered={@has_answered} role="group" aria-label={name}>
    <h3>{name}</h3>
    <p role="status">
      if @has_answered { <span class="sr-only">"{name} "</span>"has answered" }
    </p>
    for heard in Direction.all { <SecretButton seat={seat} name={name} heard={heard}/> }
  </div>
}

view SecretButton(seat: Seat, name: Str, heard: Direction) {
  live is_open = ear_test.can_answer and ear_test.awaits(seat)
  live button = Button { seat, heard }

  // A focus that stayed on the button would show the answer, and a screen reader would say it.
  fn choose() {
    answer(seat, heard)
    if ear_test.is_together { Window.focus("seats") }
  }

  // Two fingers at once make no click, so this follows each finger itself. The browser mustn't act
  // on a press, as it might leave a focus or a hover here, or click whatever is drawn here next.
  <AnswerButton
    heard={heard}
    class="secret"
    aria-label="{name}: it went {heard.name}"
    disabled={not @is_open}
    on.answer={choose()}
    on.pointerdown={presses.begin_touch(@button, event)}
    on.pointerup={if presses.end_touch(@button, event) and @is_open { choose() }}
    on.touchstart.prevent={}
    on.mousedown.prevent={}
  >
    <span class="wide-only"><KeyCaps keys={key_for(seat, heard)}/></span>
  </AnswerButton>
}
