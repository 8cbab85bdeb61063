// Everyone whose answers this browser keeps.
import json { Json }
import unicode
import ./tally { Tally }

pub const longest_name = 20

pub type Name = Text where not it.is_blank() and it.char_count() <= longest_name

// A guest's answers came by a link, and only a later link adds to them.
pub data Listener { key id: u32, name: Name, tally: Tally = Tally(), is_guest: Bool = false }
pub Listener is Json

pub fn Listener.is_outdated_by(self, sent: Listener) -> Bool {
  @is_guest and sent.tally.rounds > @tally.rounds
}

pub type Roster { pub readonly listeners: List<Listener> = [] }
pub Roster is Json

pub fn Roster.new() -> Roster { Roster {} }

// Names are the same if they differ only in case, in spacing or in how an accent is encoded.
fn name_key(name: Str) -> Text { unicode.name_key(unicode.words(name).join(" ")) }

// `owner` is a listener who may keep the name that they have.
pub fn Roster.is_taken(self, name: Str, owner: u32? = none) -> Bool {
  @listeners.any(it => it.id != owner and name_key(it.name) == name_key(name))
}

// Each method that gives a name keeps this. As a claim on the type, it would make a saved roster
// that breaks it unreadable, and lose everyone's answers.
spec fn Roster.has_distinct_names(self) -> Bool {
  every one in @listeners {
    every other in @listeners {
      one.id == other.id or name_key(one.name) != name_key(other.name)
    }
  }
}

// The people who can take a round on this device.
pub fn Roster.locals(self) -> List<Listener> { @listeners.filter(it => not it.is_guest) }

// Adds someone who'll take their rounds on this device.
pub fn Roster.enroll(edit self, id: u32, name: Name) {
  spec place = old @listeners.size
  claim @listeners.size == place + 1
    and @listeners == old @listeners + [Listener { id, name: @listeners[place].name }]
    and (@listeners[place].name == name or (old self).is_taken(name))
  claim if old @has_distinct_names() { @has_distinct_names() }

  @listeners.push(Listener { id, name: @free_name(name) })
}

pub fn Roster.find(self, id: u32) -> read Listener? { @listeners.first_where(it => it.id == id) }

pub fn Roster.find_local(self, id: u32) -> Int? {
  @listeners.find_where(it => it.id == id and not it.is_guest)
}

// A guest's answers can't be added to.
pub fn Roster.add_rounds(edit self, id: u32, rounds: Tally) {
  spec before = old @listeners
  claim match before.find_where(it => it.id == id and not it.is_guest) {
    some(i) => @listeners.size == before.size
      and @listeners == before.with_item_at(i, Listener { ..before[i], tally: @listeners[i].tally })
      and @listeners[i].tally.is_sum_of(before[i].tally, rounds)
    none => @listeners == before
  }

  index = @find_local(id) else return
  @listeners[index].tally = @listeners[index].tally.plus(rounds)
}

pub fn Roster.rename(edit self, id: u32, name: Name) {
  spec before = old @listeners
  claim match before.find_where(it => it.id == id) {
    some(i) => @listeners.size == before.size
      and @listeners == before.with_item_at(i, Listener { ..before[i], name: @listeners[i].name })
      and (@listeners[i].name == name or (old self).is_taken(name, owner: id))
    none => @listeners == before
  }

  claim if old @has_distinct_names() { @has_distinct_names() }

  index = @listeners.find_where(it => it.id == id) else return
  @listeners[index].name = @free_name(name, owner: id)
}

pub fn Roster.without(self, ids: [u32]) -> Roster {
  claim result.listeners == @listeners.filter(it => not ids.has(it.id))

  Roster { listeners: @listeners.filter(it => not ids.has(it.id)) }
}

// Adds a guest, or brings their answers up to date.
pub fn Roster.welcome(edit self, guest: Listener) {
  spec before = old @listeners
  spec place = before.find_where(it => it.id == guest.id)

  claim if old @has_distinct_names() { @has_distinct_names() }

  // A new friend joins as a guest, with the answers that they sent and a name of their own.
  claim if place is none {
    @listeners.size == before.size + 1
      and @listeners[before.size]
        == Listener { ..guest, name: @listeners[before.size].name, is_guest: true }
      and before.all(it => it.name != @listeners[before.size].name)
      and (@listeners[before.size].name == guest.name or (old self).is_taken(guest.name))
  }

  // A friend's link with more rounds replaces their earlier one, and any other changes nothing.
  claim if place is some(i) {
    @listeners
      == if before[i].is_guest and guest.tally.rounds > before[i].tally.rounds {
        before.with_item_at(i, Listener { ..before[i], tally: guest.tally })
      } else {
        before
      }
  }

  // No link can remove anyone, take a round away, or change answers that were given here or that
  // someone else sent.
  claim @listeners.size >= before.size
  claim every i, earlier in before {
    @listeners[i].tally.rounds >= earlier.tally.rounds
      and ((earlier.is_guest and earlier.id == guest.id) or @listeners[i] == earlier)
  }

  index = @listeners.find_where(it => it.id == guest.id) else {
    @listeners.push(Listener { ..guest, name: @free_name(guest.name), is_guest: true })
    return
  }

  edit known = @listeners[index]
  if known.is_outdated_by(guest) { known.tally = guest.tally }
}

// A second Ana becomes "Ana 2".
pub fn Roster.free_name(self, wanted: Name, owner: u32? = none) -> Name {
  claim not @is_taken(result, owner: owner)
  claim result == wanted or @is_taken(wanted, owner: owner)

  var name = wanted, number = 1
  while @is_taken(name, owner: owner) {
    number += 1
    suffix = " {number}"
    name = Name.of("{wanted.first_chars(longest_name - suffix.size)}{suffix}")
      else panic("the name was cut to fit")
  }

  name
}
