// The round that's being played.
import ../rules/pitch { Direction }
import ../rules/round { Round }
import ./listeners
import ./pair

// A round belongs to whoever began it.
pub data Sitting { listener_id: u32, round: Round }

pub var sitting: Sitting? = none

pub live can_answer = @sitting is not none and pair.beat == :done

// Its listener may be removed in the middle of a round, here or in another tab.
task drop_orphaned_round {
  loop {
    await until @sitting is some(current)
      and not listeners.locals.any(it => it.id == current.listener_id)
    end()
  }
}

pub fn begin() {
  if listeners.seated is none { listeners.seat_newcomer(listeners.default_name) }
  listener = listeners.seated else return
  @sitting = Sitting { listener_id: listener.id, round: Round(Random.below(1 << 48)) }
  play_question()
}

pub fn play_question() {
  if @sitting?.round.question() is some(first) { pair.play(first) }
}

pub fn answer(heard: Direction) {
  if not @can_answer { return }
  var current = @sitting else return
  current.round.answer(heard)
  if current.round.is_finished() {
    listeners.credit(current.listener_id, current.round)
    return end()
  }

  @sitting = current
  play_question()
}

pub fn end() {
  pair.stop()
  @sitting = none
}
