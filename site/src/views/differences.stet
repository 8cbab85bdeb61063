// Two listeners' answers, pair by pair, with a button to hear each pair together.
import ../rules/comparison { Summary, outcome, pairs, summary }
import ../rules/pitch { Note }
import ../rules/roster { Listener }
import ../rules/tally { Tally }
import ../state/screens
import ./pair_table { PairTable, Way }

pub view Differences(left: Listener, right: Listener) {
  live outcomes = pairs.map(note => outcome(left.tally, right.tally, note))
  live overall = summary(left.tally, right.tally)

  <section class="differences">
    <h2>{headline(@overall)}</h2>
    if @overall is :may_disagree(_) {
      <div class="row">
        <p>"It could be chance. Play another round to find out."</p>
        <button class="primary small" on.click={screens.show(:listen)}>"Go and listen"</button>
      </div>
    }
    <p class="muted">
      "Here's how you each mostly heard each pair, counting both orders. A firm lean is unlikely "
      "to be chance, and takes at least two rounds. Disputed notes are solid gold if you're both "
      "firm, and otherwise have a gold ring. Play a pair, and both say which way it went."
    </p>
    <PairTable
      label="The six pairs"
      firsts={pairs}
      left_name={left.name}
      right_name={right.name}
      verdict_heading="Verdict"
    >
      view left_cell(place) { <Heard answers={left.tally} first={pairs[place]}/> }
      view right_cell(place) { <Heard answers={right.tally} first={pairs[place]}/> }
      view verdict_cell(place) {
        <span class={@outcomes[place].name}>{@outcomes[place].label}</span>
      }
    </PairTable>
  </section>
}

fn headline(overall: Summary) -> Text {
  match overall {
    :disagree(count) => "You disagree about {count} of the 6 pairs"
    :may_disagree(count) => "You may disagree about {count} of the 6 pairs"
    :agree => "You agree about every pair"
    :unclear => "No clear disagreement yet"
  }
}

view Heard(answers: Tally, first: Note) {
  live higher = answers.higher_of_pair(first)

  <div class="heard">
    match @higher {
      none => <span class="muted">"split"</span>
      some(note) => <Way heard={if note == first { :down } else { :up }}/>
    }
    <small>"{answers.times_higher(@higher else first)} of {2 * Int(answers.rounds)}"</small>
    if answers.is_firm(first) {
      <small class="firm">"firm"</small>
    } else {
      <small class="muted">"not firm"</small>
    }
  </div>
}
