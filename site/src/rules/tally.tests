fn round_where(seed: Int, falls: fn(Note) -> Bool) -> Round {
  var played = Round(seed)
  while played.question() is some(first) {
    played.answer(if falls(first) { :down } else { :up })
  }

  played
}

test "answers are counted by their question, whatever order they came in" (a: Int, b: Int) {
  var tally = Tally()
  tally.add(round_where(a, first => first < 6))
  tally.add(round_where(b, first => 2 <= first < 8))
  expect tally.falls == [1, 1, 2, 2, 2, 2, 1, 1, 0, 0, 0, 0] and tally.answer_count() == 24
  expect tally.times_higher(2) == 4 and tally.times_higher(8) == 0
  expect tally.higher_of_pair(2) == 2 and tally.higher_of_pair(8) == 2
  expect tally.higher_of_pair(0) is none
}

test "counts that no whole rounds could give are refused" {
  expect Tally.from_counts(1, [1; 12]) is not none
  expect Tally.from_counts(1, [2; 12]) is none
  expect Tally.from_counts(1, [1; 11]) is none
  expect json.try_decode<Tally>(`{"rounds":1,"falls":[2,0,0,0,0,0,0,0,0,0,0,0]}`) is none
}
