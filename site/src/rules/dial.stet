// Where a listener's circle puts each note, and what its caption says.
import ./orientation { Orientation, Verdict, agreement, best_agreement, top_notes, verdict }
import ./pitch { Note, note_name, opposite }
import ./tally { Tally }

pub type Half = upper | lower

// Clockwise from the top. An uncertain circle is left as a clock, with C at twelve.
pub fn degrees(note: Note, found: Verdict) -> Int {
  claim 0 <= result < 360
  claim if found is :oriented(top) {
    min(result, 360 - result) == orientation.degrees_from_top(top, note)
  }

  :oriented(top) = found else return 30 * note
  (30 * (note - top) - 15).floor_mod(360)
}

pub proof fn notes_rise_clockwise(note: Note, found: Verdict) {
  claim degrees((note + 1) % 12, found) == (degrees(note, found) + 30) % 360
}

// An uncertain circle has no halves.
pub fn half(note: Note, found: Verdict) -> Half? {
  claim match found {
    :oriented(top) =>
      result is not none and (result == :upper) == (orientation.prediction(top, note) == :down)
    :uncertain(_) => result is none
  }

  if found is :uncertain(_) { return none }
  if 90 < degrees(note, found) < 270 { :lower } else { :upper }
}

// Where an uncertain circle marks an orientation that ties: midway between its two top notes.
pub fn candidate_degrees(candidate: Orientation) -> Int {
  claim every tied: List<Orientation> {
    result == degrees(top_notes(candidate).0, :uncertain(tied)) + 15
  }

  30 * candidate + 15
}

pub fn headline(answers: Tally) -> Text {
  spec best = orientation.unbeaten_below(answers, 12)
  claim (result == "No circle yet") == (answers.rounds == 0)
  claim if answers.rounds > 0 and best.size == 1 {
    result == "Highest between {note_name(best[0])} and {note_name((best[0] + 1) % 12)}"
  }

  claim if answers.rounds > 0 and best.size != 1 {
    result == "Uncertain: {best.size} orientations tie"
  }

  if answers.rounds == 0 { return "No circle yet" }
  match verdict(answers) {
    :oriented(top) => "Highest {place(top)}"
    :uncertain(tied) => "Uncertain: {tied.size} orientations tie"
  }
}

// Where the orientations that tie lie, if there are few enough to list.
pub fn tied_places(answers: Tally) -> Text? {
  spec best = orientation.unbeaten_below(answers, 12)
  claim (result is not none) == (2 <= best.size <= 3)
  claim if result is some(text) {
    every top in best { text.contains(place(top)) }
  }

  match verdict(answers) {
    :uncertain([a, b]) => "The top may lie {place(a)}, or {place(b)}."
    :uncertain([a, b, c]) => "The top may lie {place(a)}, {place(b)}, or {place(c)}."
    else => none
  }
}

fn place(top: Orientation) -> Text {
  claim result == "between {note_name(top)} and {note_name((top + 1) % 12)}"

  (left, right) = top_notes(top)
  "between {note_name(left)} and {note_name(right)}"
}

pub fn evidence(answers: Tally) -> Text {
  claim every top: Orientation {
    if answers.rounds > 0 and orientation.is_unbeaten(answers, top) {
      result.contains("agrees with {agreement(answers, top)} of {12 * Int(answers.rounds)} answers")
    }
  }

  if answers.rounds == 0 { return "Finish a round to draw it." }
  score = "{best_agreement(answers)} of {answers.answer_count()} answers"
  if verdict(answers) is :oriented(_) { return "That agrees with {score}." }
  "Each agrees with {score}. Another round may settle it."
}
