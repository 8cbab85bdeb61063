// The saved roster, and who is in the chair.
import storage
import ../rules/roster { Listener, Name, Roster }
import ../rules/round { Round }

// Nobody has to give a name before their first round.
pub const default_name: Name = "Me"

live saved = storage.slot("listeners", Roster {})
var seated_id: u32? = none

pub live everyone = @saved.value.listeners
pub live locals = @saved.value.locals()
pub live seated: Listener? = @locals.first_where(it => it.id == @seated_id) else @locals.first()

pub fn seat_newcomer(name: Name) {
  id = u32(Random.below(1 << 32))
  @saved.change(it => it.listeners.push(Listener { id, name }))
  @seated_id = id
}

pub fn credit(id: u32, finished: Round) { @saved.change(it => it.credit(id, finished)) }
