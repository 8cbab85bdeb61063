// The screen on which the pole plays pairs, and asks which way they went.
import icons { Icon }
import ../rules/round
import ../state/ear_test
import ../state/pair
import ./pole { Pole }

pub view Listen() {
  <div class="stage">
    <div class="stand">
      <Pole turn={0} is_lit={not pair.voices.is_empty()} shows_notes={false}/>
    </div>
    if ear_test.sitting is some(sitting) {
      <Question answered={sitting.round.answers.size}/>
    } else {
      <Welcome/>
    }
  </div>
}

view Welcome() {
  <div class="beside">
    <h2>"Up or down?"</h2>
    <button class="primary large" on.click={ear_test.begin()}>"Start a round"</button>
  </div>
}

table prompt(beat: pair.Beat) -> Str {
  :idle => "Ready when you are."
  :done => "Did it go up or down?"
  else  => "Listen…"
}

// Nothing here names the notes, or depends on which they are.
view Question(answered: Int) {
  <div class="beside question">
    <p id="progress" class="muted">"Pair {answered + 1} of {round.length}"</p>
    <div class="pips">
      for i in 0..round.length { <span class="pip" class.answered={i < answered}></span> }
    </div>
    <div class="lamps" aria-hidden="true">
      <span class="lamp" class.on={pair.beat == :first_note}>"1"</span>
      <span class="lamp" class.on={pair.beat == :second_note}>"2"</span>
    </div>
    <h2 aria-live="polite">{prompt(pair.beat)}</h2>
  </div>
  <div class="under question">
    <div class="answers">
      <button
        class="plain answer voice-fall"
        disabled={not ear_test.can_answer}
        on.click={ear_test.answer(:down)}
      >
        <Icon name={icons.arrow_down}/>"It went down"
      </button>
      <button
        class="plain answer voice-rise"
        disabled={not ear_test.can_answer}
        on.click={ear_test.answer(:up)}
      >
        <Icon name={icons.arrow_up}/>"It went up"
      </button>
    </div>
    <div class="row">
      <button on.click={ear_test.play_question()}>
        <Icon name={icons.rotate_ccw}/>
        if pair.beat == :idle { "Play the pair" } else { "Hear it again" }
      </button>
      <button class="ghost" on.click={ear_test.end()}>"Drop this round"</button>
    </div>
    <small class="muted">
      "There's no right answer. A round counts once all twelve pairs are done."
    </small>
  </div>
}
