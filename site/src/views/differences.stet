// Two listeners' answers, pair by pair, with a button to hear each pair together.
import fields
import icons { Icon }
import extra/data_table
import ../rules/comparison { Outcome, outcome, pairs }
import ../rules/pitch { Note, note_name, opposite }
import ../rules/roster { Listener }
import ../rules/tally { Tally }
import ../state/pair

data PairRow { first: Note, title: Text }
pub PairRow is fields.Fields

fn row_for(first: Note) -> PairRow {
  PairRow { first, title: "{note_name(first)} to {note_name(opposite(first))}" }
}

pub view Differences(left: Listener, right: Listener) {
  live outcomes = pairs.map(note => outcome(left.tally, right.tally, note))
  live columns = [
    data_table.column("title", "Pair", sortable: false),
    data_table.column("left", left.name, sortable: false, has_data: false),
    data_table.column("right", right.name, sortable: false, has_data: false),
    data_table.column("outcome", "Verdict", sortable: false, has_data: false),
  ]
  live rows = data_table.table(pairs.map(row_for), row => row.title, @columns)

  <section class="differences">
    <h2>{headline(@outcomes)}</h2>
    <p class="muted">
      "Here's how you each mostly heard each pair, counting both orders. Disputed notes are gold. "
      "Play a pair, and both say which way it went."
    </p>
    <data_table.Table table={@rows} label="The six pairs" cards={false}>
      view cell(row, field) {
        match field {
          "title" => <PairButton first={row.first} title={row.title}/>
          "left" => <Heard answers={left.tally} first={row.first}/>
          "right" => <Heard answers={right.tally} first={row.first}/>
          else => <span class={@outcomes[row.first].name}>{@outcomes[row.first].name}</span>
        }
      }
    </data_table.Table>
  </section>
}

fn headline(outcomes: [Outcome]) -> Text {
  disputes = outcomes.count(it => it == :disagree)
  if disputes > 0 { return "You disagree about {disputes} of the 6 pairs" }
  if outcomes.has(:unclear) { "No clear disagreement yet" } else { "You agree about every pair" }
}

view PairButton(first: Note, title: Str) {
  <button
    class="small pair"
    class.primary={pair.play.running and pair.first == first}
    aria-label="Play {title}"
    on.click={pair.play(first, pause: 150ms)}
  >
    <Icon name={icons.play}/>
    {title}
  </button>
}

view Heard(answers: Tally, first: Note) {
  match answers.higher_of_pair(first) {
    none => <span class="muted">"split"</span>
    some(higher) if higher == first => <span class="down">"↓ down"</span>
    some(_) => <span class="up">"↑ up"</span>
  }
}
