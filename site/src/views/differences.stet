// Two listeners' answers, pair by pair, with a button to hear each pair together.
import fields
import icons { Icon }
import extra/data_table
import ../rules/comparison { Outcome, outcome, pairs }
import ../rules/pitch { Note, note_name, opposite }
import ../rules/roster { Listener }
import ../rules/tally { Tally }
import ../state/pair

data PairRow { first: Note }
pub PairRow is fields.Fields

pub view Differences(left: Listener, right: Listener) {
  live outcomes = pairs.map(note => outcome(left.tally, right.tally, note))
  live columns = [
    data_table.column("first", "Pair", sortable: false),
    data_table.column("left", left.name, sortable: false, has_data: false),
    data_table.column("right", right.name, sortable: false, has_data: false),
    data_table.column("outcome", "Verdict", sortable: false, has_data: false),
  ]
  live rows =
    data_table.table(pairs.map(first => PairRow { first }), row => "{row.first}", @columns)

  <section class="differences">
    <h2>{headline(@outcomes)}</h2>
    <p class="muted">
      "Here's the way that each of you mostly heard each pair. Play one, and both say it aloud."
    </p>
    <data_table.Table table={@rows} label="The six pairs" cards={false}>
      view cell(row, field) {
        match field {
          "first" => <PairButton first={row.first}/>
          "left" => <Heard answers={left.tally} first={row.first}/>
          "right" => <Heard answers={right.tally} first={row.first}/>
          else => <span class={@outcomes[row.first].name}>{@outcomes[row.first].name}</span>
        }
      }
    </data_table.Table>
  </section>
}

fn headline(outcomes: [Outcome]) -> Text {
  disputes = outcomes.count(it => it == :disagree)
  if disputes > 0 { return "You disagree about {disputes} of the 6 pairs" }
  if outcomes.has(:undecided) { "No clear disagreement yet" } else { "You agree about every pair" }
}

view PairButton(first: Note) {
  <button
    class="small pair"
    class.primary={pair.play.running and pair.first == first}
    aria-label="Play {note_name(first)} then {note_name(opposite(first))}"
    on.click={pair.play(first, pause: 150ms)}
  >
    <Icon name={icons.play}/>
    "{note_name(first)} to {note_name(opposite(first))}"
  </button>
}

view Heard(answers: Tally, first: Note) {
  match answers.higher_of_pair(first) {
    none => <span class="muted">"split"</span>
    some(higher) if higher == first => <span class="down">"↓ down"</span>
    some(_) => <span class="up">"↑ up"</span>
  }
}
