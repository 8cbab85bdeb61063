// A listener's circle of notes, turned so that their highest is at the top.
import ../rules/orientation { Orientation, Verdict, best_agreement, top_notes, verdict }
import ../rules/pitch { Note, note_name }
import ../rules/tally { Tally }

const ring_radius = 122

// The `marked` notes are gilded.
pub view Circle(name: Str, answers: Tally, marked: [Note] = []) {
  live found = verdict(answers)

  <figure class="circle">
    <svg viewBox="-172 -172 344 344" role="img" aria-label="The circle of notes for {name}">
      <circle class="dial" r={ring_radius}/>
      match @found {
        :oriented(_) => <Horizon/>
        :uncertain(tied) => if answers.rounds > 0 {
          for candidate in tied { <Candidate candidate={candidate}/> }
        }
      }
      for note in 0..12 {
        <Spoke note={note} answers={answers} found={@found} is_marked={marked.has(note)}/>
      }
      <circle class="hub" r="5"/>
    </svg>
    <figcaption>
      <h3>{name}</h3>
      <p class="verdict">{headline(answers, @found)}</p>
      <p class="evidence muted">{evidence(answers, @found)}</p>
    </figcaption>
  </figure>
}

fn headline(answers: Tally, found: Verdict) -> Text {
  if answers.rounds == 0 { return "No circle yet" }
  match found {
    :oriented(top) => {
      (left, right) = top_notes(top)
      "Highest between {note_name(left)} and {note_name(right)}"
    }
    :uncertain(tied) => "Uncertain: {tied.size} orientations tie"
  }
}

fn evidence(answers: Tally, found: Verdict) -> Text {
  if answers.rounds == 0 { return "Finish a round to draw it." }
  score = "{best_agreement(answers)} of {answers.answer_count()} answers"
  if found is :oriented(_) { return "That agrees with {score}." }
  "Each agrees with {score}. Another round may settle it."
}

// Clockwise from the top. An uncertain circle is left as a clock, with C at twelve.
fn degrees(note: Note, found: Verdict) -> Int {
  :oriented(top) = found else return 30 * note
  (30 * (note - top) - 15).floor_mod(360)
}

view Horizon() {
  <path class="sky" d="M {-ring_radius} 0 A 1 1 0 0 1 {ring_radius} 0 Z"/>
  <path class="sea" d="M {-ring_radius} 0 A 1 1 0 0 0 {ring_radius} 0 Z"/>
  <path class="peak" d="M 0 -134 l 7 -12 h -14 Z"/>
  <text class="legend upper" y="-158">"HIGHEST"</text>
  <text class="legend lower" y="154">"LOWEST"</text>
}

view Candidate(candidate: Orientation) {
  <g class="candidate" transform={upright_at(30 * candidate + 15, 154)}>
    <circle r="12"/>
    <text>"?"</text>
  </g>
}

fn upright_at(angle: Int, distance: Int) -> Text {
  "rotate({angle}) translate(0 {-distance}) rotate({-angle})"
}

// A note, and a petal that's as long as the share of its pair's answers that put it higher.
view Spoke(note: Note, answers: Tally, found: Verdict, is_marked: Bool) {
  live angle = degrees(note, found)
  live is_low = 90 < @angle < 270

  <g
    class="spoke"
    class.upper={found is :oriented(_) and not @is_low}
    class.lower={found is :oriented(_) and @is_low}
    class.marked={is_marked}
    data-note={note_name(note)}
  >
    if answers.times_higher(note) > 0 {
      share = F64(answers.times_higher(note)) / (2.0 * F64(answers.rounds))
      <path
        class="petal"
        d="M 0 0 L -17 -68 Q -20 -86 0 -100 Q 20 -86 17 -68 Z"
        transform="rotate({@angle}) scale({share.round_to(3)})"
      />
    }
    <g class="bead" transform={upright_at(@angle, ring_radius)}>
      <circle r="18"/>
      <text>{note_name(note)}</text>
    </g>
  </g>
}
