// Where two listeners differ. This goes by their answers, and not by their circles' orientations.
import ./pitch { Note, opposite }
import ./tally { Tally }

// A pair is unclear if either listener's answers to it are split evenly.
pub type Outcome = agree | disagree | unclear

// One note of each of the six pairs.
pub const pairs: List<Note> = [0, 1, 2, 3, 4, 5]

pub fn outcome(one: Tally, other: Tally, note: Note) -> Outcome {
  claim (result == :disagree) == lean_apart(one, other, note)
  claim (result == :unclear) == (lean(one, note) == 0 or lean(other, note) == 0)

  first = one.higher_of_pair(note) else return :unclear
  second = other.higher_of_pair(note) else return :unclear
  if first == second { :agree } else { :disagree }
}

pub fn disputed_notes(one: Tally, other: Tally) -> List<Note> {
  claim every note: Note { result.has(note) == lean_apart(one, other, note) }

  var disputed = List<Note>()
  for note in 0..12 {
    if outcome(one, other, note) == :disagree { disputed.push(note) }
  }

  disputed
}

// A note is the higher of its pair if more falls were heard from it than to it.
spec fn lean(tally: Tally, note: Note) -> Int {
  tally.times_heard(note, :down) - tally.times_heard(opposite(note), :down)
}

spec fn lean_apart(one: Tally, other: Tally, note: Note) -> Bool {
  (mine, yours) = (lean(one, note), lean(other, note))
  (mine > 0 and yours < 0) or (mine < 0 and yours > 0)
}

pub proof fn each_pair_is_listed_once(note: Note) {
  claim pairs.count_of(note) + pairs.count_of(opposite(note)) == 1
}
