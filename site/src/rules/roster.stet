// Everyone whose answers this browser keeps.
import json { Json }
import ./round { Round }
import ./tally { Tally }

pub const longest_name = 20

pub type Name = Text where not it.is_blank() and it.char_count() <= longest_name

// A guest's answers came by a link, and only a later link adds to them.
pub data Listener { key id: u32, name: Name, tally: Tally = Tally(), is_guest: Bool = false }
pub Listener is Json

pub data Roster { listeners: List<Listener> = [] }
pub Roster is Json

// The people who can take a round on this device.
pub fn Roster.locals(self) -> List<Listener> { @listeners.filter(it => not it.is_guest) }

pub fn Roster.credit(edit self, id: u32, finished: Round) {
  require finished.is_finished()

  // One listener's round never changes another's circle.
  claim @listeners.size == old @listeners.size
  claim every i, before in old @listeners { before.id == id or @listeners[i] == before }

  index = @listeners.find_where(it => it.id == id) else return
  @listeners[index].tally.add(finished)
}

pub fn Roster.rename(edit self, id: u32, name: Name) {
  index = @listeners.find_where(it => it.id == id) else return
  @listeners[index].name = name
}

// Adds a guest, or brings their answers up to date.
pub fn Roster.welcome(edit self, guest: Listener) {
  // No link can remove anyone, take a round away, or change answers that were given here.
  claim @listeners.size >= old @listeners.size
  claim every i, before in old @listeners {
    @listeners[i].tally.rounds >= before.tally.rounds
      and (before.is_guest or @listeners[i] == before)
  }

  index = @listeners.find_where(it => it.id == guest.id) else {
    @listeners.push(Listener { ..guest, name: @free_name(guest.name) })
    return
  }

  edit known = @listeners[index]
  if known.is_guest and guest.tally.rounds > known.tally.rounds { known.tally = guest.tally }
}

// A second Ana becomes "Ana 2".
fn Roster.free_name(self, wanted: Name) -> Name {
  var name = wanted, number = 1
  while @listeners.any(it => it.name == name) {
    number += 1
    suffix = " {number}"
    name = Name.of("{wanted.first_bytes(longest_name - suffix.size)}{suffix}")
      else panic("the name was cut to fit")
  }

  name
}
