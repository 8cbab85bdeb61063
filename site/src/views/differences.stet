// Two listeners' answers, pair by pair, with a button to hear each pair together.
import fields
import icons { Icon }
import extra/data_table
import ../rules/comparison { Summary, outcome, pairs, summary }
import ../rules/pitch { Direction, Note, note_name, opposite }
import ../rules/roster { Listener }
import ../rules/tally { Tally }
import ../state/pair
import ../state/screens

data PairRow { first: Note, title: Text }
pub PairRow is fields.Fields

pub fn pair_title(first: Note) -> Text { "{note_name(first)} to {note_name(opposite(first))}" }

fn row_for(first: Note) -> PairRow { PairRow { first, title: pair_title(first) } }

pub view Differences(left: Listener, right: Listener) {
  live outcomes = pairs.map(note => outcome(left.tally, right.tally, note))
  live overall = summary(left.tally, right.tally)
  live columns = [
    data_table.column("title", "Pair", sortable: false),
    data_table.column("left", left.name, sortable: false, has_data: false),
    data_table.column("right", right.name, sortable: false, has_data: false),
    data_table.column("outcome", "Verdict", sortable: false, has_data: false),
  ]
  live rows = data_table.table(pairs.map(row_for), row => row.title, @columns)

  <section class="differences">
    <h2>{headline(@overall)}</h2>
    if @overall is :may_disagree(_) {
      <div class="row">
        <p>"It could be chance. Play another round to find out."</p>
        <button class="primary small" on.click={screens.show(:listen)}>"Go and listen"</button>
      </div>
    }
    <p class="muted">
      "Here's how you each mostly heard each pair, counting both orders. A firm lean is unlikely "
      "to be chance, and takes at least two rounds. Disputed notes are solid gold if you're both "
      "firm, and otherwise have a gold ring. Play a pair, and both say which way it went."
    </p>
    <data_table.Table table={@rows} label="The six pairs" cards={false} class="pair-table">
      view cell(row, field) {
        match field {
          "title" => <PairButton first={row.first}/>
          "left" => <Heard answers={left.tally} first={row.first}/>
          "right" => <Heard answers={right.tally} first={row.first}/>
          else => <span class={@outcomes[row.first].name}>{@outcomes[row.first].label}</span>
        }
      }
    </data_table.Table>
  </section>
}

fn headline(overall: Summary) -> Text {
  match overall {
    :disagree(count) => "You disagree about {count} of the 6 pairs"
    :may_disagree(count) => "You may disagree about {count} of the 6 pairs"
    :agree => "You agree about every pair"
    :unclear => "No clear disagreement yet"
  }
}

pub view PairButton(first: Note) {
  live title = pair_title(first)

  <button
    class="small pair"
    class.primary={pair.play.running and pair.first == first}
    aria-label="Play {@title}"
    on.click={pair.play(first, pause: 150ms)}
  >
    <Icon name={icons.play}/>
    {@title}
  </button>
}

pub view Way(heard: Direction) {
  <span class={heard.name}>
    if heard == :up { "↑ up" } else { "↓ down" }
  </span>
}

view Heard(answers: Tally, first: Note) {
  live higher = answers.higher_of_pair(first)

  <div class="heard">
    match @higher {
      none => <span class="muted">"split"</span>
      some(note) => <Way heard={if note == first { :down } else { :up }}/>
    }
    <small>"{answers.times_higher(@higher else first)} of {2 * Int(answers.rounds)}"</small>
    if answers.is_firm(first) {
      <small class="firm">"firm"</small>
    } else {
      <small class="muted">"not firm"</small>
    }
  </div>
}
