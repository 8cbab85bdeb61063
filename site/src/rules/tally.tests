fn round_where(seed: Int, falls: fn(Note) -> Bool) -> Round {
  var played = Round(seed)
  while played.question() is some(first) {
    played.answer(if falls(first) { :down } else { :up })
  }

  played
}

test "answers are counted by their question, whatever order they came in" (a: Int, b: Int) {
  earlier = Tally.of_round(round_where(a, first => first < 6))
  tally = earlier.plus(Tally.of_round(round_where(b, first => 2 <= first < 8)))
  expect tally.falls == [1, 1, 2, 2, 2, 2, 1, 1, 0, 0, 0, 0] and tally.answer_count() == 24
  expect tally.times_higher(2) == 4 and tally.times_higher(8) == 0
  expect tally.higher_of_pair(2) == 2 and tally.higher_of_pair(8) == 2
  expect tally.higher_of_pair(0) is none
}

test "counts that no whole rounds could give are refused" {
  expect Tally.from_counts(1, [1; 12]) is not none
  expect Tally.from_counts(1, [2; 12]) is none
  expect Tally.from_counts(1, [1; 11]) is none
  expect json.try_decode<Tally>(`{"rounds":1,"falls":[2,0,0,0,0,0,0,0,0,0,0,0]}`) is none
}

// C was heard as higher than F♯ in `count` of `total` answers.
fn leaning(count: Int, total: Int) -> Tally {
  rounds = total / 2
  var falls = List.filled(12, u32(0))
  falls[0] = u32(min(count, rounds))
  falls[6] = u32(rounds - (count - falls[0]))
  Tally.from_counts(u32(rounds), falls) else panic("those are whole rounds")
}

test "these leans are firm, to either note" {
  (count, total) = each((4, 4), (5, 6), (7, 8), (25, 40), (8_589_934_590, 8_589_934_590))
  expect leaning(each(count, total - count), total).is_firm(each(0, 6))
}

test "these leans aren't firm, to either note" {
  (count, total) = each((2, 2), (3, 4), (4, 6), (6, 8), (24, 40), (0, 0))
  expect not leaning(each(count, total - count), total).is_firm(each(0, 6))
}
