// The screen on which the pole plays pairs, and asks which way they went.
import icons { Icon }
import ../rules/pitch { Direction }
import ../rules/round
import ../state/ear_test
import ../state/listeners
import ../state/pair
import ./answer_button { AnswerButton }
import ./answer_pole { AnswerPole }
import ./finale { Finale }
import ./seats { Seats }
import ./welcome { Welcome }

pub view Listen() {
  <div class="stage" class.together={ear_test.is_together}>
    <div class="stand"><AnswerPole/></div>
    if ear_test.sitting is some(sitting) {
      <Question answered={sitting.pairs_done()} can_wait={sitting.is_early_enough_to_wait()}/>
    } else if ear_test.revealed is some(results)
        and results.sheets.filter_map(it => listeners.local(it.listener_id)) is [left, right] {
      <Finale left={left} right={right} hearings={results.hearings()}/>
    } else {
      <Welcome/>
    }
  </div>
}

table prompt(beat: pair.Beat) -> Str {
  :idle => "Ready when you are."
  :done => "Did it go up or down?"
  else  => "Listen…"
}

// Nothing here names the notes, depends on which they are, or marks a pair that was put off.
view Question(answered: Int, can_wait: Bool) {
  <div class="beside question">
    <p id="progress" class="muted">"Pair {answered + 1} of {round.length}"</p>
    <div class="pips">
      for i in 0..round.length { <span class="pip" class.answered={i < answered}></span> }
    </div>
    <div class="lamps" aria-hidden="true">
      <span class="lamp" class.on={pair.beat == :first_note}>"1"</span>
      <span class="lamp" class.on={pair.beat == :second_note}>"2"</span>
    </div>
    <h2 aria-live="polite">{prompt(pair.beat)}</h2>
    <p class="muted">
      if ear_test.is_together {
        "Answer in secret. The next pair plays once you both have."
      } else {
        "Twist the pole right for up, or left for down. The ↑ and ↓ keys work too."
      }
    </p>
  </div>
  <div class="under question">
    if ear_test.is_together {
      <Seats/>
    } else {
      <div class="answers"><SoloButton heard={:down}/><SoloButton heard={:up}/></div>
    }
    <div class="row">
      <button on.click={ear_test.play_question()}>
        <Icon name={icons.rotate_ccw}/>
        if pair.beat == :idle { "Play the pair" } else { "Hear it again" }
      </button>
      <button disabled={not ear_test.can_put_off} on.click={ear_test.put_off()}>
        <Icon name={icons.clock}/>"Ask me later"
      </button>
      <p class="no-waiting" role="status">
        if not can_wait { "This one can't wait." }
      </p>
      <button class="ghost" on.click={ear_test.drop()}>"Drop this round"</button>
    </div>
    <small class="muted">
      "There's no right answer. A round counts once all twelve pairs are done."
    </small>
  </div>
}

view SoloButton(heard: Direction) {
  <AnswerButton
    heard={heard}
    class.leaning={answer_pole.leaning == heard}
    disabled={not ear_test.can_answer}
    on.answer={answer_pole.answer(heard)}
  />
}
