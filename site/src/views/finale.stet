// The reveal, which shows how two listeners heard the round that they've just finished.
import icons { Icon }
import ../rules/roster { Listener }
import ../rules/sitting { Hearing }
import ../state/ear_test
import ../state/screens
import ./answer_button { Arrow }
import ./pair_table { PairTable, Way }
import ./seats

pub view Finale(left: Listener, right: Listener, hearings: [Hearing]) {
  live differences = hearings.count(it => it.is_different())

  <div class="beside fanfare">
    <p class="muted">"{left.name} and {right.name}, with the very same sounds"</p>
    <h2 id="finale" tabindex="-1">
      if @differences == 0 {
        "You heard " <em>"all 12"</em> " the same way"
      } else {
        "You heard " <em>"{@differences} of 12"</em> " differently"
      }
    </h2>
    <div class="cards" aria-hidden="true">
      for place, hearing in hearings key place {
        <div
          class="turned"
          class.different={hearing.is_different()}
          style.animation-delay="{90 * place}ms"
        >
          <Arrow heard={hearing.left}/><Arrow heard={hearing.right}/>
        </div>
      }
    </div>
  </div>
  <div class="under results">
    <PairTable
      label="The twelve pairs"
      firsts={hearings.map(it => it.first)}
      left_name={left.name}
      right_name={right.name}
      verdict_heading="Heard"
    >
      view left_cell(place) { <Way heard={hearings[place].left}/> }
      view right_cell(place) { <Way heard={hearings[place].right}/> }
      view verdict_cell(place) {
        if hearings[place].is_different() {
          <mark>"differently"</mark>
        } else {
          <span class="muted">"alike"</span>
        }
      }
    </PairTable>
    <div class="row">
      <button class="primary large" on.click={seats.begin(left.id, right.id)}>
        <Icon name={icons.headphones}/>"Play another round together"
      </button>
      <button class="large" on.click={screens.compare(left.id, right.id)}>
        <Icon name={icons.users}/>"Compare your circles"
      </button>
      <button class="ghost large" on.click={ear_test.close_results()}>"Done"</button>
    </div>
  </div>
}
