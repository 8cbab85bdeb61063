// All of one listener's answers. Only whole rounds go in, so each pair has been answered equally
// often in both orders.
import json { Json }
import ./pitch { Direction, Note, opposite }
import ./round { Round }

// `falls[note]` counts the times that the pair which begins on that note was heard to fall.
pub type Tally { pub readonly rounds: u32, pub readonly falls: List<u32> }
  claim @falls.size == round.length
  claim every count in @falls { count <= @rounds }

pub Tally is Json

pub fn Tally.new() -> Tally {
  claim result.rounds == 0

  Tally { rounds: 0, falls: List.filled(round.length, 0) }
}

// Gives none unless whole rounds could have led to these counts.
pub fn Tally.from_counts(rounds: u32, falls: [u32]) -> Tally? {
  claim match result {
    some(made) => made.rounds == rounds and made.falls == falls
    none => falls.size != 12 or any count in falls { count > rounds }
  }

  if falls.size != round.length or falls.any(count => count > rounds) { return none }
  Tally { rounds, falls }
}

pub fn Tally.answer_count(self) -> Int {
  claim result
    == range_list(0, 12).sum(first => @times_heard(first, :up) + @times_heard(first, :down))

  Int(@rounds) * round.length
}

pub fn Tally.times_heard(self, first: Note, direction: Direction) -> Int {
  claim result >= 0

  match direction {
    :down => @falls[first]
    :up => @rounds - @falls[first]
  }
}

// How often this note was heard as the higher of its pair, in either order.
pub fn Tally.times_higher(self, note: Note) -> Int {
  @times_heard(note, :down) + @times_heard(opposite(note), :up)
}

// Which of this note and its opposite was more often heard as the higher, if either was.
pub fn Tally.higher_of_pair(self, note: Note) -> Note? {
  // Both orders were asked equally often, so it's enough to compare the falls.
  spec surplus = @times_heard(note, :down) - @times_heard(opposite(note), :down)
  claim (result is none) == (surplus == 0)
  claim (result == note) == (surplus > 0) and (result == opposite(note)) == (surplus < 0)

  lead = @times_higher(note) - @times_higher(opposite(note))
  if lead == 0 { return none }
  if lead > 0 { note } else { opposite(note) }
}

// Whether the lean on this note's pair is too strong to put down to chance.
pub fn Tally.is_firm(self, note: Note) -> Bool {
  // One round is never firm, and nor is an even split.
  claim if result { @rounds >= 2 and @higher_of_pair(note) is not none }

  // A link can have enough rounds for the square to outgrow an Int.
  lead = i128(@times_higher(note) - @times_higher(opposite(note)))
  lead != 0 and lead * lead >= 5 * i128(@rounds)
}

pub fn Tally.of_round(finished: Round) -> Tally {
  require finished.is_finished()
  claim result.is_one_round_after(Tally(), finished)

  falls = List.filled_by(
    round.length,
    first => u32(if finished.answer_to(first) == :down { 1 } else { 0 }),
  )
  Tally { rounds: 1, falls }
}

// Each of the round's answers is counted once, for the question that it was given to.
pub spec fn Tally.is_one_round_after(self, before: Tally, finished: Round) -> Bool {
  require finished.is_finished()

  @rounds == before.rounds + 1 and every first: Note {
    every direction: Direction {
      @times_heard(first, direction) - before.times_heard(first, direction)
        == if finished.answer_to(first) == direction { 1 } else { 0 }
    }
  }
}

// The rounds of both.
pub fn Tally.plus(self, more: Tally) -> Tally {
  claim result.is_sum_of(self, more)

  falls = List.filled_by(round.length, first => @falls[first] + more.falls[first])
  Tally { rounds: @rounds + more.rounds, falls }
}

pub spec fn Tally.is_sum_of(self, one: Tally, other: Tally) -> Bool {
  @rounds == one.rounds + other.rounds and every first: Note {
    every direction: Direction {
      @times_heard(first, direction)
        == one.times_heard(first, direction) + other.times_heard(first, direction)
    }
  }
}

pub proof fn is_balanced(tally: Tally, first: Note) {
  claim tally.times_heard(first, :up) + tally.times_heard(first, :down) == tally.rounds
}
