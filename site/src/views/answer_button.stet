// The button for "It went up" or "It went down". It takes no press that began too early.
import icons { Icon }
import ../rules/pitch { Direction }
import ../state/presses

pub view AnswerButton(heard: Direction, on.answer, children: view() = view() {}, ...button) {
  <button
    class="plain answer {heard.name}"
    on.click={if presses.is_in_time(event) { on.answer() }}
    on.keyup={presses.refuse_early_space(event)}
    ...
  >
    <Arrow heard={heard}/>
    "It went {heard.name}"
    children()
  </button>
}

pub view Arrow(heard: Direction) {
  <Icon name={if heard == :up { icons.arrow_up } else { icons.arrow_down }}/>
}
