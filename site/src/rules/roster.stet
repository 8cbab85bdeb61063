// Everyone whose answers this browser keeps.
import json { Json }
import ./round { Round }
import ./tally { Tally }

pub const longest_name = 20

pub type Name = Text where not it.is_blank() and it.char_count() <= longest_name

// A guest's answers came by a link, and only a later link adds to them.
pub data Listener { key id: u32, name: Name, tally: Tally = Tally(), is_guest: Bool = false }
pub Listener is Json

pub data Roster { listeners: List<Listener> = [] }
pub Roster is Json

pub fn Roster.get(self, id: u32) -> Listener? { @listeners.first_where(it => it.id == id) }

// The people who can take a round on this device.
pub fn Roster.locals(self) -> List<Listener> { @listeners.filter(it => not it.is_guest) }

pub fn Roster.credit(edit self, id: u32, finished: Round) {
  require finished.is_finished()

  // One listener's round never changes another's circle.
  claim @listeners.size == old @listeners.size
  claim every i, before in old @listeners { before.id == id or @listeners[i] == before }

  index = @listeners.find_where(it => it.id == id) else return
  @listeners[index].tally.add(finished)
}
