// Finds which way up a listener's circle of notes stands.
import ./pitch { Direction, Note, opposite }
import ./tally { Tally }

// The top of the circle lies between this note and the next. If it lay on a note, one pair would
// be level, and the orientation would say nothing about it.
pub type Orientation = Int where 0 <= it < 12

pub type Verdict = oriented(Orientation) | uncertain(tied: List<Orientation>)

pub fn top_notes(orientation: Orientation) -> (Note, Note) {
  claim degrees_from_top(orientation, result.0) == 15 and result.1 == (result.0 + 1) % 12
  claim degrees_from_top(orientation, result.1) == 15

  (orientation, (orientation + 1) % 12)
}

// How many answers put the higher note in the upper half of the circle.
pub fn agreement(tally: Tally, orientation: Orientation) -> Int {
  claim result == answers_predicted(tally, orientation)

  [-2, -1, 0, 1, 2, 3].sum(offset => tally.times_higher((orientation + offset).floor_mod(12)))
}

pub fn best_agreement(tally: Tally) -> Int {
  claim every orientation: Orientation { agreement(tally, orientation) <= result }
  claim any orientation: Orientation { agreement(tally, orientation) == result }

  var best = agreement(tally, 0)
  for orientation in 1..12 { best = max(best, agreement(tally, orientation)) }
  best
}

pub fn verdict(tally: Tally) -> Verdict {
  claim match result {
    :oriented(winner) => every other: Orientation {
      other == winner or agreement(tally, other) < agreement(tally, winner)
    }
    :uncertain(tied) => tied.size >= 2
      and every later in 1..tied.size { tied[later - 1] < tied[later] }
      and every one: Orientation { tied.has(one) == is_unbeaten(tally, one) }
  }

  claim match result {
    :oriented(winner) => unbeaten_below(tally, 12) == [winner]
    :uncertain(tied) => unbeaten_below(tally, 12) == tied
  }

  best = best_agreement(tally)
  var leaders = List<Orientation>()
  for orientation in 0..12 {
    invariant leaders == unbeaten_below(tally, orientation)

    if agreement(tally, orientation) == best { leaders.push(orientation) }
  }

  if leaders.size == 1 { :oriented(leaders[0]) } else { :uncertain(leaders) }
}

pub spec fn is_unbeaten(tally: Tally, one: Orientation) -> Bool {
  every other: Orientation { agreement(tally, other) <= agreement(tally, one) }
}

pub spec fn unbeaten_below(tally: Tally, end: Int) -> [Int] {
  require 0 <= end <= 12

  range_list(0, end).filter(one => is_unbeaten(tally, one))
}

spec fn answers_predicted(tally: Tally, orientation: Orientation) -> Int {
  range_list(0, 12).sum(first => tally.times_heard(first, prediction(orientation, first)))
}

// A pair goes up if its second note is nearer to the top of the circle than its first.
pub spec fn prediction(orientation: Orientation, first: Note) -> Direction {
  is_nearer = degrees_from_top(orientation, opposite(first)) < degrees_from_top(orientation, first)
  if is_nearer { :up } else { :down }
}

pub spec fn degrees_from_top(orientation: Orientation, note: Note) -> Int {
  apart = (30 * note - (30 * orientation + 15)).abs()
  min(apart, 360 - apart)
}
