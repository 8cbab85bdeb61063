// What the ear test shows between rounds.
import icons { Icon }
import ../rules/tally { Tally }
import ../state/ear_test
import ../state/listeners
import ../state/screens
import ./chair { Chair }
import ./circle { Circle }
import ./seating { ListenTogether }

pub view Welcome() {
  live answers = listeners.seated?.tally else Tally()

  <div class="beside">
    <h2>"Up or down?"</h2>
    <p class="muted">
      "The pole plays two notes, half an octave apart. Neither is really higher, yet you'll "
      "probably hear a clear step, and a friend may hear it go the other way."
    </p>
    if listeners.seated is not none { <Chair/> }
  </div>
  <div class="under">
    <Circle name={listeners.seated?.name else listeners.default_name} answers={@answers}/>
    <div class="next" class.first={@answers.rounds == 0}>
      if @answers.rounds == 0 {
        <p>
          "Twist the pole the way that you hear each pair go. A round is twelve pairs, and takes about a minute."
        </p>
      } else {
        <p>
          "A petal shows how often you heard its note as higher than the one across the circle. The circle is turned the way that agrees with the most answers."
        </p>
        <p class="muted">
          "Even guesses can fit one round quite well, so play a few and see whether the top stays put."
        </p>
      }
      <button class="primary large" on.click={ear_test.begin()}>
        <Icon name={icons.ear}/>
        if @answers.rounds == 0 { "Start a round" } else { "Play another round" }
      </button>
      <ListenTogether/>
      if @answers.rounds > 0 {
        <button class="large" on.click={screens.show(:compare)}>
          <Icon name={icons.users}/>"Compare with a friend"
        </button>
      }
    </div>
  </div>
}
