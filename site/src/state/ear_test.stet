// The round that's being played.
import widgets/dialog
import ../rules/pitch { Direction }
import ../rules/round { Round }
import ./listeners
import ./pair

// A round belongs to whoever began it.
pub data Sitting { listener_id: u32, round: Round }

pub var sitting: Sitting? = none

// The comparison plays pairs too, and one of those mustn't stand in for the round's own.
pub live can_answer =
  pair.beat == :done and @sitting?.round.question() == pair.first and not drop.running

// Its listener may be removed in the middle of a round, here or in another tab.
pub live is_orphaned =
  @sitting is some(current) and not listeners.locals.any(it => it.id == current.listener_id)

task drop_orphaned_round {
  restart on @is_orphaned

  if @is_orphaned { end() }
}

pub fn begin() {
  if listeners.seated is none { listeners.seat_newcomer(listeners.default_name) }
  listener = listeners.seated else return
  @sitting = Sitting { listener_id: listener.id, round: Round(Random.below(1 << 48)) }
  play_question()
}

pub fn play_question() {
  if @sitting?.round.question() is some(first) { pair.play(first) }
}

pub fn answer(heard: Direction) {
  if @can_answer { record(heard) }
}

// A claim in app.stet says when this may be called.
pub fn record(heard: Direction) {
  var current = @sitting else return
  current.round.answer(heard)
  if current.round.is_finished() {
    listeners.credit(current.listener_id, current.round)
    return end()
  }

  @sitting = current
  play_question()
}

// This runs for as long as its question is open.
pub action drop() {
  skip if running

  count = @sitting?.round.answers.size else return
  if count == 0 { return end() }
  is_sure = await dialog.confirm(
    "Drop this round?",
    detail: "You would lose {count.with_noun("answer", "answers")}.",
    accept: "Drop",
    is_destructive: true,
  )
  if is_sure { end() }
}

// A claim in app.stet says when this may be called.
pub fn end() {
  drop.stop()
  pair.stop()
  @sitting = none
}
