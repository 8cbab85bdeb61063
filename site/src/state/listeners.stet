// The roster, and who is in the chair.
import storage
import ../rules/change { Change }
import ../rules/roster { Listener, Name }
import ../rules/sitting { Results }
import ./saved

// Nobody has to give a name before their first round.
pub const default_name: Name = "Me"

live chair = storage.slot("chair", u32(0))

pub live everyone = saved.roster.listeners
pub live locals = saved.roster.locals()
pub live seated: Listener? = @locals.first_where(it => it.id == @chair.value) else @locals.first()

pub fn is_taken(name: Str, owner: u32?) -> Bool { saved.roster.is_taken(name, owner: owner) }

pub fn local(id: u32) -> Listener? { @locals.first_where(it => it.id == id) }

pub fn seat(id: u32) { @chair.set(id) }

pub fn enroll(name: Name) -> u32 {
  id = u32(Random.below(1 << 32))
  saved.keep(Change.enroll(saved.read_newest(), id, name))
  id
}

pub fn seat_newcomer(name: Name) { seat(enroll(name)) }

// This is one save, so a round for two can't be kept for only one of them.
pub fn credit(finished: Results) -> Bool {
  change = Change.credit(saved.read_newest(), finished)
  saved.keep(change)
  not change.deeds.is_empty()
}

pub fn rename(id: u32, name: Name) { saved.keep(Change.rename(saved.read_newest(), id, name)) }

pub fn remove(id: u32) { saved.keep(Change.remove(saved.read_newest(), id)) }

pub fn welcome(guest: Listener) { saved.keep(Change.welcome(saved.read_newest(), guest)) }
