fn round_at(seed: Int, answered: Int) -> Round {
  var played = Round(seed)
  for _ in 0..answered { played.answer(:up) }
  played
}

data Turn { delays: [u32?; 3], heard: Direction }

test "whatever is put off, each pair gets the answer that followed it, and none echoes" (
  seed: Int,
  turns: [Turn; 12],
) {
  var played = Round(seed), sounded = List<Note>(), given = Map<Note, Direction>()
  for i, turn in turns {
    for luck in turn.delays.filter_map(it => it) {
      if not played.can_put_off() { continue }
      sounded.push(played.questions[i])
      played.put_off(luck)
    }

    first = played.question() else panic("the round isn't over")
    sounded.push(first)
    given[first] = turn.heard
    played.answer(turn.heard)
  }

  expect played.is_finished() and given.size == 12 and not played.can_put_off()
  for first, heard in given { expect played.answer_to(first) == heard }
  for i in 1..sounded.size { expect sounded[i] % 6 != sounded[i - 1] % 6 }
  for i in 1..length {
    expect played.questions[i] % 6 != played.questions[i - 1] % 6
  }
}

test "the first nine pairs can wait, whatever the shuffle" (seed: Int) {
  for answered in 0..=12 {
    expect round_at(seed, answered).can_put_off() == (answered < 9)
  }
}

test "a first pair that's put off comes back in the second half, at no fixed place" (seed: Int) {
  var places = Set<Int>()
  for luck in 0..12 {
    var played = Round(seed)
    first = played.questions[0]
    played.put_off(u32(luck))
    places.add(played.questions.find(first) else panic("it's still in the round"))
  }

  expect places.size >= 5
  for place in places { expect place >= 5 }
}
