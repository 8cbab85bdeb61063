// A listener's circle of notes, turned so that their highest is at the top.
import ../rules/dial
import ../rules/orientation { Orientation, Verdict, verdict }
import ../rules/pitch { Note, note_name }
import ../rules/tally { Tally }

const ring_radius = 122

// The `marked` notes are solid gold, and the `ringed` ones have a gold ring.
pub view Circle(name: Str, answers: Tally, marked: [Note] = [], ringed: [Note] = []) {
  live found = verdict(answers)

  <figure class="circle">
    <svg viewBox="-172 -172 344 344" role="img" aria-label="The circle of notes for {name}">
      <circle class="dial" r={ring_radius}/>
      match @found {
        :oriented(_) => <Horizon/>
        :uncertain(tied) => if answers.rounds > 0 {
          for candidate in tied { <Candidate candidate={candidate}/> }
        }
      }
      for note in 0..12 {
        <Spoke
          note={note}
          answers={answers}
          found={@found}
          is_marked={marked.has(note)}
          is_ringed={ringed.has(note)}
        />
      }
      <circle class="hub" r="5"/>
    </svg>
    <figcaption>
      <h3>{name}</h3>
      <p class="verdict">{dial.headline(answers)}</p>
      if dial.tied_places(answers) is some(places) { <p>{places}</p> }
      <p class="evidence muted">{dial.evidence(answers)}</p>
    </figcaption>
  </figure>
}

view Horizon() {
  <path class="sky" d="M {-ring_radius} 0 A 1 1 0 0 1 {ring_radius} 0 Z"/>
  <path class="sea" d="M {-ring_radius} 0 A 1 1 0 0 0 {ring_radius} 0 Z"/>
  <path class="peak" d="M 0 -134 l 7 -12 h -14 Z"/>
  <text class="legend upper" y="-158">"HIGHEST"</text>
  <text class="legend lower" y="154">"LOWEST"</text>
}

view Candidate(candidate: Orientation) {
  <g class="candidate" transform={upright_at(dial.candidate_degrees(candidate), 154)}>
    <circle r="12"/>
    <text>"?"</text>
  </g>
}

fn upright_at(angle: Int, distance: Int) -> Text {
  "rotate({angle}) translate(0 {-distance}) rotate({-angle})"
}

// A note, and a petal that's as long as the share of its pair's answers that put it higher.
view Spoke(note: Note, answers: Tally, found: Verdict, is_marked: Bool, is_ringed: Bool) {
  live angle = dial.degrees(note, found)

  <g
    class="spoke"
    class.upper={dial.half(note, found) == :upper}
    class.lower={dial.half(note, found) == :lower}
    class.marked={is_marked}
    class.ringed={is_ringed}
    data-note={note_name(note)}
  >
    if answers.times_higher(note) > 0 {
      share = F64(answers.times_higher(note)) / (2.0 * F64(answers.rounds))
      <path
        class="petal"
        d="M 0 0 L -17 -68 Q -20 -86 0 -100 Q 20 -86 17 -68 Z"
        transform="rotate({@angle}) scale({share.round_to(3)})"
      />
    }
    <g class="bead" transform={upright_at(@angle, ring_radius)}>
      <circle r="18"/>
      <text>{note_name(note)}</text>
    </g>
  </g>
}
