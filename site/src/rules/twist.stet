// A twist of the pole as an answer to a pair. A hand may be on the pole before the notes are over.
import ./pitch { Direction, semitone }

// A smaller twist is taken for a slip of the hand.
const answer_ticks = semitone

// `whole` is the ticks since the pole was grabbed, and `fresh` those since the pair last ended.
pub type Twist { whole: Int, fresh: Int }

pub fn Twist.new() -> Twist {
  claim result.whole == 0 and result.fresh == 0

  Twist { whole: 0, fresh: 0 }
}

pub fn Twist.turn(edit self, ticks: Int, is_pair_over: Bool) {
  claim @whole == old @whole + ticks
  claim if is_pair_over { @fresh == old @fresh + ticks }

  // Nothing that a hand does before the pair is over is an answer.
  claim if not is_pair_over { @answer() is none }

  @whole += ticks
  if is_pair_over { @fresh += ticks } else { @await_pair() }
}

pub fn Twist.await_pair(edit self) {
  claim @whole == old @whole and @fresh == 0

  @fresh = 0
}

// The answer that letting go would give. The whole twist has to agree, or a hand that took back an
// early twist would answer the other way.
pub fn Twist.answer(self) -> Direction? {
  claim every way: Direction {
    (result == way) == (way.sign * @fresh >= semitone and way.sign * @whole >= semitone)
  }

  if min(@whole, @fresh) >= answer_ticks { return :up }
  if max(@whole, @fresh) <= -answer_ticks { return :down }
  none
}
