// The round that's being played.
import widgets/dialog
import ../rules/pitch { Direction }
import ../rules/roster { Listener }
import ../rules/sitting { Results, Seat, Sitting }
import ./listeners
import ./pair

// A round belongs to whoever began it.
pub var sitting: Sitting? = none

// The round for two that has just been credited, until its listeners move on.
pub var revealed: Results? = none

pub live is_together = @sitting?.listener_ids().size == 2

pub live players: List<Listener> =
  (@sitting?.listener_ids() else []).filter_map(id => listeners.local(id))

// The comparison plays pairs too, and one of those mustn't stand in for the round's own.
pub live can_answer = pair.beat == :done and @sitting?.question() == pair.first and not drop.running

pub live can_put_off = @can_answer and @sitting is some(current) and current.can_put_off()

// A listener may be removed in the middle of a round, here or in another tab.
pub live is_orphaned =
  @sitting is some(current) and current.listener_ids().any(id => listeners.local(id) is none)

task drop_orphaned_round {
  restart on @is_orphaned

  if @is_orphaned { end() }
}

pub fn begin() {
  if listeners.seated is none { listeners.seat_newcomer(listeners.default_name) }
  listener = listeners.seated else return
  begin_for([listener.id])
}

pub fn begin_together(left_id: u32, right_id: u32) { begin_for([left_id, right_id]) }

fn begin_for(listener_ids: [u32]) {
  @revealed = none
  @sitting = Sitting(listener_ids, Random.below(1 << 48))
  play_question()
}

pub fn play_question() {
  if @sitting?.question() is some(first) { pair.play(first) }
}

pub fn awaits(seat: Seat) -> Bool { @sitting is some(current) and current.awaits(seat) }

pub fn answer(seat: Seat, heard: Direction) {
  if @can_answer and awaits(seat) { record(seat, heard) }
}

// A claim in app.stet says when this may be called.
pub fn record(seat: Seat, heard: Direction) {
  var current = @sitting else return
  asked = current.pairs_done()
  current.answer(seat, heard)
  if current.results() is some(finished) {
    is_credited = listeners.credit(finished)
    if is_credited and finished.sheets.size == 2 { @revealed = finished }
    return end()
  }

  @sitting = current
  if current.pairs_done() > asked { play_question() }
}

pub fn put_off() {
  if @can_put_off { ask_another() }
}

// A claim in app.stet says when this may be called.
pub fn ask_another() {
  // It gives no answer, and neither counts nor ends the round.
  claim never uses record
  claim never uses listeners.credit
  claim never uses end

  if edit @sitting is some(current) { current.put_off(u32(Random.below(1 << 32))) }
  play_question()
}

// This runs for as long as its question is open.
pub action drop() {
  skip if running

  count = @sitting?.answer_count() else return
  if count == 0 { return end() }
  is_sure = await dialog.confirm(
    "Drop this round?",
    detail: "You would lose {count.with_noun("answer", "answers")}.",
    accept: "Drop",
    is_destructive: true,
  )
  if is_sure { end() }
}

// A claim in app.stet says when this may be called.
pub fn end() {
  drop.stop()
  pair.stop()
  @sitting = none
}

pub fn close_results() {
  pair.stop()
  @revealed = none
}
