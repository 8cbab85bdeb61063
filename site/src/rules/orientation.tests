fn counted(rounds: u32, falls: [u32]) -> Tally {
  Tally.from_counts(rounds, falls) else panic("those aren't whole rounds")
}

test "someone who hears falls from A♯ to D♯ has their top between C and C♯" {
  tally = counted(1, [1, 1, 1, 1, 0, 0, 0, 0, 0, 0, 1, 1])
  expect verdict(tally) == :oriented(0) and top_notes(0) == (0, 1)
  expect agreement(tally, 0) == 12 and agreement(tally, 1) == 10 and agreement(tally, 6) == 0
}

test "the top can lie between B and C" {
  expect verdict(counted(1, [1, 1, 1, 0, 0, 0, 0, 0, 0, 1, 1, 1])) == :oriented(11)
  expect top_notes(11) == (11, 0)
}

test "a pair that falls in both orders leaves two neighbors tied" {
  expect verdict(counted(1, [1, 1, 1, 1, 0, 0, 0, 0, 0, 1, 1, 1])) == :uncertain([0, 11])
}

test "orientations that are far apart can tie" {
  expect verdict(counted(1, [1, 1, 0, 0, 1, 1, 0, 0, 1, 1, 0, 0])) == :uncertain([2, 6, 10])
}

test "no answers, or always the same answer, favors no orientation" {
  tally = each(Tally(), counted(3, [0; 12]), counted(3, [3; 12]))
  expect verdict(tally) == :uncertain([0, 1, 2, 3, 4, 5, 6, 7, 8, 9, 10, 11])
}
