data Turn { left: Direction, right: Direction, is_left_first: Bool }

test "two listeners each get their own answers, whoever is quicker" (seed: Int, turns: [Turn; 12]) {
  var sitting = Sitting([7, 3], seed)
  for i, turn in turns {
    (quick, slow) = if turn.is_left_first { (0, 1) } else { (1, 0) }
    heard = [turn.left, turn.right]
    expect sitting.awaits(0) and sitting.awaits(1)
    sitting.answer(quick, heard[quick])
    expect not sitting.awaits(quick) and sitting.awaits(slow) and sitting.results() is none
    expect sitting.question() == Round(seed).questions[i]
    expect sitting.pairs_done() == i and sitting.answer_count() == 2 * i + 1
    sitting.answer(slow, heard[slow])
  }

  sheets = sitting.results()?.sheets else panic("both have finished")
  expect sheets.map(it => it.listener_id) == [7, 3]
  expect sheets[0].round.answers == turns.map(it => it.left)
  expect sheets[1].round.answers == turns.map(it => it.right)
  expect sitting.question() is none and not sitting.awaits(0) and not sitting.awaits(1)
}

expect not Sitting([7], 1).awaits(1)

test "a pair is put off for both, and only while neither has answered it" (seed: Int, luck: u32) {
  var sitting = Sitting([7, 3], seed)
  quick = each(0, 1)
  for i in 0..9 {
    asked = sitting.question()
    sitting.put_off(luck)
    expect sitting.question() != asked and sitting.answer_count() == 2 * i
    expect sitting.sheets[0].round.questions == sitting.sheets[1].round.questions
    sitting.answer(quick, :up)
    expect sitting.is_early_enough_to_wait() and not sitting.can_put_off()
    sitting.answer(1 - quick, :down)
  }
}
