// Where two listeners differ. This goes by their answers, and not by their circles' orientations.
import ./pitch { Note, opposite }
import ./tally { Tally }

// A pair is unclear if either listener's answers to it are split evenly, and has a "may" unless
// both of their leans are firm.
pub table Outcome | label: Str {
  agree           | "agree"
  may_agree       | "may agree"
  disagree        | "disagree"
  may_disagree    | "may disagree"
  unclear         | "unclear"
}

// One note of each of the six pairs.
pub const pairs: List<Note> = [0, 1, 2, 3, 4, 5]

pub fn outcome(one: Tally, other: Tally, note: Note) -> Outcome {
  spec are_firm = leans_firmly(one, note) and leans_firmly(other, note)
  claim (result.label == "disagree") == (lean_apart(one, other, note) and are_firm)
  claim (result.label == "may disagree") == (lean_apart(one, other, note) and not are_firm)
  claim (result.label == "agree") == (lean_alike(one, other, note) and are_firm)
  claim (result.label == "may agree") == (lean_alike(one, other, note) and not are_firm)
  claim (result.label == "unclear") == (lead(one, note) == 0 or lead(other, note) == 0)

  // Nobody is told for certain on the strength of one round, or that they disagree with themselves.
  claim if result is :agree | :disagree { one.rounds >= 2 and other.rounds >= 2 }
  claim if one == other { result is not :disagree | :may_disagree }

  first = one.higher_of_pair(note) else return :unclear
  second = other.higher_of_pair(note) else return :unclear
  is_firm = one.is_firm(note) and other.is_firm(note)
  if first == second {
    return if is_firm { :agree } else { :may_agree }
  }

  if is_firm { :disagree } else { :may_disagree }
}

// Both notes of each pair that has this outcome.
pub fn notes_with(wanted: Outcome, one: Tally, other: Tally) -> List<Note> {
  claim every note: Note {
    result.has(note) == (outcome(one, other, note % 6) == wanted)
  }

  var found = List<Note>()
  for note in 0..12 {
    if outcome(one, other, note % 6) == wanted { found.push(note) }
  }

  found
}

pub type Summary = disagree(count: Int) | may_disagree(count: Int) | agree | unclear

pub fn summary(one: Tally, other: Tally) -> Summary {
  spec firm = pairs.count(note => outcome(one, other, note) == :disagree)
  spec possible = pairs.count(note => outcome(one, other, note) == :may_disagree)
  spec is_unanimous = every note in pairs { outcome(one, other, note) == :agree }
  claim match result {
    :disagree(count) => count == firm and firm > 0
    :may_disagree(count) => count == possible and possible > 0 and firm == 0
    :agree => is_unanimous
    :unclear => firm == 0 and possible == 0 and not is_unanimous
  }

  outcomes = pairs.map(note => outcome(one, other, note))
  disputes = outcomes.count(it => it == :disagree)
  if disputes > 0 { return :disagree(disputes) }
  doubts = outcomes.count(it => it == :may_disagree)
  if doubts > 0 { return :may_disagree(doubts) }
  if outcomes.all(it => it == :agree) { :agree } else { :unclear }
}

// How many more times this note was heard as the higher of its pair than the other was.
spec fn lead(tally: Tally, note: Note) -> Int {
  higher = tally.times_heard(note, :down) + tally.times_heard(opposite(note), :up)
  lower = tally.times_heard(note, :up) + tally.times_heard(opposite(note), :down)
  higher - lower
}

spec fn leans_firmly(tally: Tally, note: Note) -> Bool {
  lead(tally, note) * lead(tally, note) >= 5 * Int(tally.rounds)
}

spec fn lean_apart(one: Tally, other: Tally, note: Note) -> Bool {
  (mine, yours) = (lead(one, note), lead(other, note))
  (mine > 0 and yours < 0) or (mine < 0 and yours > 0)
}

spec fn lean_alike(one: Tally, other: Tally, note: Note) -> Bool {
  (mine, yours) = (lead(one, note), lead(other, note))
  (mine > 0 and yours > 0) or (mine < 0 and yours < 0)
}

pub proof fn each_pair_is_listed_once(note: Note) {
  claim pairs.count_of(note) + pairs.count_of(opposite(note)) == 1
}
