// A round of the ear test. There are six pairs of notes that are half an octave apart, and each
// has two orders. So a question is known by its first note, and a round has twelve.
import random
import ./pitch { Direction, Note, opposite }

pub const length = 12

// The last pair of a round that can be put off. After it, only some shuffles have another pair to
// offer, so offering one would give away which of the last pairs reverse each other.
pub const last_to_wait = 9

pub type Round { pub readonly questions: List<Note>, pub readonly answers: List<Direction> }
  claim @questions.size == length and @answers.size <= length
  // Every pair comes exactly once in each order.
  claim every first: Note { @questions.count_of(first) == 1 }
  // No pair comes straight after its own reverse.
  claim every i in 1..length { (@questions[i] - @questions[i - 1]).abs() != 6 }

pub fn Round.new(seed: Int) -> Round {
  claim result.answers.is_empty()

  var rng = random.new(seed)
  loop {
    questions = shuffled_notes(edit rng)
    if not has_echo(questions) { return Round { questions, answers: [] } }
  }
}

fn shuffled_notes(edit rng: random.Rng) -> List<Note> {
  claim result.size == length
  claim every note: Note { result.count_of(note) == 1 }

  var notes: List<Note> = [0, 1, 2, 3, 4, 5, 6, 7, 8, 9, 10, 11]
  spec in_order = notes
  prove every note: Note { in_order.count_of(note) == 1 }
  rng.shuffle(edit notes)

  notes
}

// If a pair came straight after its own reverse, a listener could answer it from memory.
fn has_echo(questions: [Note]) -> Bool {
  claim result == any i in 1..questions.size { (questions[i] - questions[i - 1]).abs() == 6 }

  for i in 1..questions.size {
    if questions[i] == opposite(questions[i - 1]) { return true }
  }

  false
}

pub fn Round.is_finished(self) -> Bool { @answers.size == length }

// The first note of the pair that's waiting for an answer.
pub fn Round.question(self) -> Note? {
  claim result == if @is_finished() { none } else { some(@questions[@answers.size]) }

  @questions.get(@answers.size)
}

pub fn Round.answer(edit self, heard: Direction) {
  require not @is_finished()
  claim @questions == old @questions and @answers == old @answers + [heard]

  @answers.push(heard)
}

pub fn Round.can_put_off(self) -> Bool { @answers.size < last_to_wait }

// `luck` chooses when the pair comes back, so that nobody can count their way to it.
pub fn Round.put_off(edit self, luck: u32) {
  require @can_put_off()

  // Every answer stays, and is still for the same question.
  claim @answers == old @answers
  claim every i in 0..@answers.size { @questions[i] == (old @questions)[i] }

  // A different pair plays, and not just this one's reverse.
  claim @questions[@answers.size] % 6 != (old @questions)[@answers.size] % 6
  claim any i in @answers.size + 1..length { @questions[i] == (old @questions)[@answers.size] }

  // The new order doesn't depend on which way any answer went.
  claim @questions == postponed(old @questions, @answers.size, luck)

  @questions = postponed(@questions, @answers.size, luck)
}

// The order of the questions once the one at `at` has been put off.
fn postponed(questions: [Note], at: Int, luck: u32) -> List<Note> {
  proved require is_fair_order(questions) and 0 <= at < last_to_wait
  claim is_fair_order(result)
  claim every i in 0..at { result[i] == questions[i] }
  claim result[at] % 6 != questions[at] % 6
  claim any i in at + 1..length { result[i] == questions[at] }

  var order = with_stand_in(questions, at)

  // It goes in the later half of its places, so that it's heard fresh.
  places = places_for(questions[at], order, at)
  later_half = places[places.size / 2..]
  order.insert(later_half[Int(luck) % later_half.size], questions[at])
  order
}

spec fn is_fair_order(questions: [Note]) -> Bool {
  questions.size == length
    and not has_echo(questions)
    and every first: Note { questions.count_of(first) == 1 }
}

// Leaves out the question at `at`. Its place goes to the next one that reverses neither it nor the
// one before it.
fn with_stand_in(questions: [Note], at: Int) -> List<Note> {
  proved require is_fair_order(questions) and 0 <= at < last_to_wait
  claim result.size == length - 1 and not has_echo(result)
  claim every first: Note {
    result.count_of(first) == if first == questions[at] { 0 } else { 1 }
  }

  claim every i in 0..at { result[i] == questions[i] }
  claim result[at] % 6 != questions[at] % 6

  recent = questions[max(at - 1, 0)..at + 1]
  next = if not recent.has(opposite(questions[at + 1])) {
    at + 1
  } else if not recent.has(opposite(questions[at + 2])) {
    at + 2
  } else {
    at + 3
  }

  var others: List<Note> = questions
  others.swap(at, next)
  _ = others.remove(next)

  // A question that was passed over has its reverse behind it, so it can be beside any that's
  // ahead.
  proof comes_once(questions)

  others
}

proof fn comes_once(questions: [Note]) {
  require is_fair_order(questions)
  claim every j in 0..length {
    every i in 0..j { questions[i] != questions[j] }
  }

  prove every j in 0..length {
    every i in 0..j { questions[i] != questions[j] }
  } by {
    if questions[i] == questions[j] { count_of_repeated(questions, i, j) }
  }
}

// Where this question could go among the others, after `at`, without being beside its own reverse.
fn places_for(first: Note, others: [Note], at: Int) -> List<Int> {
  require others.size == length - 1 and 0 <= at < last_to_wait
  proved require others.count_of(opposite(first)) == 1
  claim not result.is_empty()
  claim every place in result { at < place < length and is_clear(first, others, place) }

  var places = List<Int>()
  for place in at + 1..length {
    invariant if places.is_empty() {
      every tried in at + 1..place { not is_clear(first, others, tried) }
    }

    if is_clear(first, others, place) { places.push(place) }
  }

  places
}

fn is_clear(first: Note, others: [Note], place: Int) -> Bool {
  others.get(place - 1) != opposite(first) and others.get(place) != opposite(first)
}

pub fn Round.answer_to(self, first: Note) -> Direction {
  require @is_finished()
  claim any i in 0..length { @questions[i] == first and @answers[i] == result }

  @answers[@questions.find(first) else panic("a round has every question")]
}

test "no pair follows its own reverse" (seed: Int) {
  questions = Round(seed).questions
  for i in 1..length { expect questions[i] % 6 != questions[i - 1] % 6 }
}

expect Round(1).questions != Round(2).questions
