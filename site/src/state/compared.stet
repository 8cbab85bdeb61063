// The two listeners who are side by side on Compare.
import ../rules/roster { Listener }
import ./listeners

// Who was last chosen for each side. Someone else stands in for one who can't be shown there.
var left_id: u32? = none
var right_id: u32? = none

pub live choices = listeners.everyone.filter(it => it.tally.rounds > 0)
pub live left: Listener? = @choices.first_where(it => it.id == @left_id) else @choices.first()

live others = @choices.filter(it => it.id != @left?.id)
pub live right: Listener? = @others.first_where(it => it.id == @right_id) else @others.last()

pub fn choose_left(id: u32?) { @left_id = id }

pub fn choose_right(id: u32) { @right_id = id }

// Choosing whoever is on the left swaps the two.
pub fn choose_right_or_swap(id: u32) {
  if id == @left?.id { choose_left(@right?.id) }
  choose_right(id)
}
