// Where two listeners differ. This goes by their answers, and not by their circles' orientations.
import ./pitch { Note, opposite }
import ./tally { Tally }

// A pair is unclear if either listener's answers to it are split evenly.
pub type Outcome = agree | disagree | unclear

// One note of each of the six pairs.
pub const pairs: List<Note> = [0, 1, 2, 3, 4, 5]

pub fn outcome(one: Tally, other: Tally, note: Note) -> Outcome {
  // A note is the higher of its pair if more falls were heard from it than to it.
  spec mine = one.times_heard(note, :down) - one.times_heard(opposite(note), :down)
  spec yours = other.times_heard(note, :down) - other.times_heard(opposite(note), :down)
  claim (result == :disagree) == ((mine > 0 and yours < 0) or (mine < 0 and yours > 0))
  claim (result == :unclear) == (mine == 0 or yours == 0)

  first = one.higher_of_pair(note) else return :unclear
  second = other.higher_of_pair(note) else return :unclear
  if first == second { :agree } else { :disagree }
}

pub fn disputed_notes(one: Tally, other: Tally) -> List<Note> {
  pairs
    .filter(note => outcome(one, other, note) == :disagree)
    .flat_map(note => [note, opposite(note)])
}
