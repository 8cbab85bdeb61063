// The reveal, which shows how two listeners heard the round that they've just finished.
import fields
import icons { Icon }
import extra/data_table
import ../rules/roster { Listener }
import ../rules/sitting { Hearing }
import ../state/ear_test
import ../state/screens
import ./answer_button { Arrow }
import ./differences { PairButton, Way, pair_title }
import ./seats

data HearingRow { place: Int, title: Text }
pub HearingRow is fields.Fields

pub view Finale(left: Listener, right: Listener, hearings: [Hearing]) {
  live differences = hearings.count(it => it.is_different())
  live columns = [
    data_table.column("title", "Pair", sortable: false),
    data_table.column("left", left.name, sortable: false, has_data: false),
    data_table.column("right", right.name, sortable: false, has_data: false),
    data_table.column("match", "Heard", sortable: false, has_data: false),
  ]
  live played = List.filled_by(hearings.size, place => HearingRow {
    place,
    title: pair_title(hearings[place].first),
  })

  live rows = data_table.table(@played, row => row.title, @columns)

  <div class="beside fanfare">
    <p class="muted">"{left.name} and {right.name}, with the very same sounds"</p>
    <h2 id="finale" tabindex="-1">
      if @differences == 0 {
        "You heard " <em>"all 12"</em> " the same way"
      } else {
        "You heard " <em>"{@differences} of 12"</em> " differently"
      }
    </h2>
    <div class="cards" aria-hidden="true">
      for place, hearing in hearings key place {
        <div
          class="turned"
          class.different={hearing.is_different()}
          style.animation-delay="{90 * place}ms"
        >
          <Arrow heard={hearing.left}/><Arrow heard={hearing.right}/>
        </div>
      }
    </div>
  </div>
  <div class="under results">
    <data_table.Table table={@rows} label="The twelve pairs" cards={false} class="pair-table">
      view cell(row, field) {
        hearing = hearings[row.place]
        match field {
          "title" => <PairButton first={hearing.first}/>
          "left" => <Way heard={hearing.left}/>
          "right" => <Way heard={hearing.right}/>
          else => if hearing.is_different() {
            <mark>"differently"</mark>
          } else {
            <span class="muted">"alike"</span>
          }
        }
      }
    </data_table.Table>
    <div class="row">
      <button class="primary large" on.click={seats.begin(left.id, right.id)}>
        <Icon name={icons.headphones}/>"Play another round together"
      </button>
      <button class="large" on.click={screens.compare(left.id, right.id)}>
        <Icon name={icons.users}/>"Compare your circles"
      </button>
      <button class="ghost large" on.click={ear_test.close_results()}>"Done"</button>
    </div>
  </div>
}
