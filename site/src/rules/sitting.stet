// A round that's being played by one listener, or by two at once. Its answers are private to this
// file until it's finished, so the page has nothing to give away.
import ./pitch { Direction, Note }
import ./round { Round }

// The left seat is 0, and is also that of someone who plays alone.
pub type Seat = Int where 0 <= it < 2

// One listener's own copy of the round.
pub data Sheet { listener_id: u32, round: Round }

pub type Sitting { sheets: List<Sheet> }
  claim are_in_step(@sheets)

// A sitting's answers, once everyone has given them all.
pub type Results { pub readonly sheets: List<Sheet> }
  claim are_in_step(@sheets) and every sheet in @sheets { sheet.round.is_finished() }

// Two listeners are different people, have the same questions, and are never over an answer apart.
pub spec fn are_in_step(sheets: [Sheet]) -> Bool {
  sheets.size == 1
    or (sheets.size == 2
      and sheets[0].listener_id != sheets[1].listener_id
      and sheets[0].round.questions == sheets[1].round.questions
      and (sheets[0].round.answers.size - sheets[1].round.answers.size).abs() <= 1)
}

pub fn Sitting.new(listener_ids: [u32], seed: Int) -> Sitting {
  require listener_ids.size == 1 or (listener_ids.size == 2 and listener_ids[0] != listener_ids[1])
  claim result.listener_ids() == listener_ids and result.answer_count() == 0

  blank = Round(seed)
  Sitting { sheets: listener_ids.map(listener_id => Sheet { listener_id, round: blank }) }
}

pub fn Sitting.listener_ids(self) -> List<u32> { @sheets.map(it => it.listener_id) }

pub fn Sitting.answer_count(self) -> Int { @sheets.sum(it => it.round.answers.size) }

// How many pairs everyone has answered.
pub fn Sitting.pairs_done(self) -> Int {
  min(@sheets[0].round.answers.size, @sheets[@sheets.size - 1].round.answers.size)
}

// The first note of the pair that's waiting for an answer.
pub fn Sitting.question(self) -> Note? {
  // Whoever answers is answering their own next question.
  claim every seat: Seat {
    if @awaits(seat) { result == @sheets[seat].round.question() }
  }

  @sheets[0].round.questions.get(@pairs_done())
}

// Whether the listener in this seat has yet to answer that pair.
pub fn Sitting.awaits(self, seat: Seat) -> Bool {
  seat < @sheets.size and @sheets[seat].round.answers.size == @pairs_done() < round.length
}

pub fn Sitting.answer(edit self, seat: Seat, heard: Direction) {
  require @awaits(seat)

  // The answer goes on that listener's own sheet, and on no other.
  claim @sheets.size == old @sheets.size
  claim every i, before in old @sheets {
    @sheets[i].listener_id == before.listener_id
      and @sheets[i].round.questions == before.round.questions
      and @sheets[i].round.answers
        == if i == seat { before.round.answers + [heard] } else { before.round.answers }
  }

  @sheets[seat].round.answer(heard)
}

// Whether the round is before pair 10, from which on no pair can be put off.
pub fn Sitting.is_early_enough_to_wait(self) -> Bool { @pairs_done() < round.last_to_wait }

pub fn Sitting.can_put_off(self) -> Bool {
  // It works up to pair 9, while nobody has answered that pair.
  claim result == (@pairs_done() < 9 and every seat in 0..@sheets.size { @awaits(seat) })

  @is_early_enough_to_wait() and @sheets.all(it => it.round.answers.size == @pairs_done())
}

pub fn Sitting.put_off(edit self, luck: u32) {
  require @can_put_off()

  // Everyone keeps just the answers that they had, each for the same question.
  claim @sheets.size == old @sheets.size
  claim every i, before in old @sheets {
    @sheets[i].listener_id == before.listener_id
      and @sheets[i].round.answers == before.round.answers
      and every j in 0..before.round.answers.size {
        @sheets[i].round.questions[j] == before.round.questions[j]
      }
  }

  claim @pairs_done() == old @pairs_done() and @question() != old @question()

  @sheets[0].round.put_off(luck)
  if @sheets.size == 2 { @sheets[1].round.put_off(luck) }
}

pub fn Sitting.results(self) -> Results? {
  claim match result {
    some(finished) => finished.sheets == @sheets
    none => any sheet in @sheets { not sheet.round.is_finished() }
  }

  if @pairs_done() < round.length { return none }
  Results { sheets: @sheets }
}

// How the left and the right listener heard the pair that begins on `first`.
pub data Hearing { first: Note, left: Direction, right: Direction }

pub fn Hearing.is_different(self) -> Bool { @left != @right }

// In the order that they were played.
pub fn Results.hearings(self) -> List<Hearing> {
  require @sheets.size == 2
  claim result.map(it => it.first) == @sheets[0].round.questions
  claim result.map(it => it.left) == @sheets[0].round.answers
  claim result.map(it => it.right) == @sheets[1].round.answers

  (left, right) = (@sheets[0].round, @sheets[1].round)
  List.filled_by(round.length, i => Hearing {
    first: left.questions[i],
    left: left.answers[i],
    right: right.answers[i],
  })
}

// These are that sitting's own listeners, questions and answers, with just one answer more.
pub spec fn Results.are_one_answer_after(self, before: Sitting) -> Bool {
  @sheets.size == before.sheets.size
    and before.answer_count() + 1 == round.length * @sheets.size
    and every i, earlier in before.sheets {
      @sheets[i].listener_id == earlier.listener_id
        and @sheets[i].round.questions == earlier.round.questions
        and earlier.round.answers.is_prefix_of(@sheets[i].round.answers)
    }
}

// These may differ in which way any of their answers went, and in nothing else.
spec fn are_twins(one: Sitting, other: Sitting) -> Bool {
  one.sheets.size == other.sheets.size and every i, sheet in one.sheets {
    sheet.listener_id == other.sheets[i].listener_id
      and sheet.round.questions == other.sheets[i].round.questions
      and sheet.round.answers.size == other.sheets[i].round.answers.size
  }
}

// This covers every method by which the page can read a sitting.
pub proof fn twins_look_the_same(one: Sitting, other: Sitting, seat: Seat) {
  require are_twins(one, other)
  claim one.listener_ids() == other.listener_ids() and one.answer_count() == other.answer_count()
  claim one.pairs_done() == other.pairs_done() and one.question() == other.question()
  claim one.awaits(seat) == other.awaits(seat)
  claim one.is_early_enough_to_wait() == other.is_early_enough_to_wait()
    and one.can_put_off() == other.can_put_off()
  claim if one.answer_count() < round.length * one.sheets.size {
    one.results() is none and other.results() is none
  }
}

pub proof fn twins_stay_twins(
  one: Sitting,
  other: Sitting,
  seat: Seat,
  a: Direction,
  b: Direction,
) {
  require are_twins(one, other) and one.awaits(seat)
  claim are_twins(after_answer(one, seat, a), after_answer(other, seat, b))
}

spec fn after_answer(before: Sitting, seat: Seat, heard: Direction) -> Sitting {
  require before.awaits(seat)

  var after = before
  after.answer(seat, heard)
  after
}

pub proof fn twins_put_off_alike(one: Sitting, other: Sitting, luck: u32) {
  require are_twins(one, other) and one.can_put_off()
  claim are_twins(after_put_off(one, luck), after_put_off(other, luck))
}

spec fn after_put_off(before: Sitting, luck: u32) -> Sitting {
  require before.can_put_off()

  var after = before
  after.put_off(luck)
  after
}
