// A change to the roster is decided here, and is only written down. It's made in one place, by
// `apply`, when the journal replays it.
import json { Json }
import ./roster { Listener, Name, Roster }
import ./sitting { Results, Sheet }
import ./tally { Tally }

// What's done to one listener. Saves hold these, so the cases have to keep their names.
pub type Deed = enrolled(Name) | welcomed(Name, Tally) | played(Tally) | renamed(Name) | removed
pub Deed is Json

// A deed for each listener that it concerns, with their id. It has none if it would change nothing.
pub type Change { pub readonly deeds: List<(u32, Deed)> = [] }
  claim @deeds.size <= 2

// The roster's methods look for a free name again, since another tab may have taken this one.
pub fn apply(edit roster: Roster, id: u32, deed: Deed) {
  // A deed changes nobody but its own listener.
  claim roster.listeners.size >= old roster.listeners.size
  claim every i, earlier in old roster.listeners {
    earlier.id == id or roster.listeners[i] == earlier
  }

  match deed {
    :enrolled(name) => roster.enroll(id, name)
    :welcomed(name, tally) => roster.welcome(Listener { id, name, tally })
    :played(rounds) => roster.add_rounds(id, rounds)
    :renamed(name) => roster.rename(id, name)
    // A removal works by leaving out all that came before it, in `journal.replay`.
    :removed => {}
  }
}

// What a change comes to once it's replayed. This is for claims, and the page doesn't call it.
fn Change.applied_to(self, before: Roster) -> Roster {
  var roster = copy before
  if @deeds.get(0) is some((id, deed)) { apply(edit roster, id, deed) }
  if @deeds.get(1) is some((id, deed)) { apply(edit roster, id, deed) }
  roster
}

// Nobody is given a name that another listener has, and a name that's free is kept as it is.
spec fn is_fair(given: Name, wanted: Name, roster: Roster, owner: u32?) -> Bool {
  not roster.is_taken(given, owner: owner)
    and (given == wanted or roster.is_taken(wanted, owner: owner))
}

pub fn Change.enroll(roster: Roster, id: u32, name: Name) -> Change {
  claim result.deeds is [(who, :enrolled(given))]
    and who == id
    and is_fair(given, name, roster, none)

  Change { deeds: [(id, :enrolled(roster.free_name(name)))] }
}

pub fn Change.rename(roster: Roster, id: u32, name: Name) -> Change {
  claim match result.deeds {
    [(who, :renamed(given))] => who == id and is_fair(given, name, roster, id)
    [] => if roster.find(id) is some(known) { is_fair(known.name, name, roster, id) }
    else => false
  }

  known = roster.find(id) else return Change {}
  given = roster.free_name(name, owner: id)
  if given == known.name { return Change {} }
  Change { deeds: [(id, :renamed(given))] }
}

pub fn Change.welcome(roster: Roster, guest: Listener) -> Change {
  spec earlier = roster.find(guest.id)
  spec is_news = if earlier is some(known) {
    known.is_guest and guest.tally.rounds > known.tally.rounds
  }

  claim match result.deeds {
    [(who, :welcomed(given, answers))] => is_news
      and who == guest.id
      and answers == guest.tally
      and (earlier is not none or is_fair(given, guest.name, roster, none))
    [] => not is_news
    else => false
  }

  name = match roster.find(guest.id) {
    none => roster.free_name(guest.name)
    some(known) if known.is_outdated_by(guest) => known.name
    else => return Change {}
  }

  Change { deeds: [(guest.id, :welcomed(name, guest.tally))] }
}

pub fn Change.remove(roster: Roster, id: u32) -> Change {
  claim result.deeds == if roster.listeners.any(it => it.id == id) { [(id, :removed)] } else { [] }

  if roster.find(id) is none { return Change {} }
  Change { deeds: [(id, :removed)] }
}

// Gives a round to everyone who took it. If one of them has been removed since, nobody gets it.
pub fn Change.credit(roster: Roster, finished: Results) -> Change {
  spec before = roster.listeners
  claim result.deeds.is_empty() != every sheet in finished.sheets {
    before.any(it => it.id == sheet.listener_id and not it.is_guest)
  }

  // The round reaches each of its listeners, with each of their own answers.
  claim if not result.deeds.is_empty() and result.applied_to(roster) returns after {
    every sheet in finished.sheets {
      if before.find_where(it => it.id == sheet.listener_id and not it.is_guest) is some(i) {
        after.listeners[i].tally.is_one_round_after(before[i].tally, sheet.round)
          and after.listeners[i] == Listener { ..before[i], tally: after.listeners[i].tally }
      }
    }
  }

  // It never removes anyone, or changes anyone else's circle, or one that came by a link.
  claim result.deeds.all(it => it.1 is :played(_))
  claim if result.applied_to(roster) returns after {
    after.listeners.size == before.size and every i, earlier in before {
      (finished.sheets.any(it => it.listener_id == earlier.id) and not earlier.is_guest)
        or after.listeners[i] == earlier
    }
  }

  first = finished.sheets[0]
  left = roster.find_local(first.listener_id) else return Change {}
  second = finished.sheets.get(1) else return Change { deeds: [played(first)] }
  right = roster.find_local(second.listener_id) else return Change {}

  // A save lists its listeners in the roster's order.
  if right < left { return Change { deeds: [played(second), played(first)] } }
  Change { deeds: [played(first), played(second)] }
}

fn played(sheet: Sheet) -> (u32, Deed) {
  require sheet.round.is_finished()

  (sheet.listener_id, :played(Tally.of_round(sheet.round)))
}
