// What has been done to the roster, as separate saves. Tabs that have the same saves get the same
// roster from them, whichever they heard of first.
import json { Json }
import ./roster { Listener, Name, Roster }
import ./tally { Tally }

type Deed = enrolled(Name) | welcomed(Name, Tally) | played(Tally) | renamed(Name) | removed
Deed is Json

// `life` is how often the listener had been removed. Only their latest life counts, so a tab that
// hasn't yet heard of a removal can't undo it.
data Entry { listener_id: u32, life: u32, deed: Deed }
Entry is Json

// `step` is higher than that of every save that its tab knew of.
pub type Save { pub readonly id: Text, step: u32, entries: List<Entry> }
pub Save is Json { is_saved = true }

fn latest_lives(saves: [Save]) -> Map<u32, u32> {
  var lives = Map<u32, u32>()
  for save in saves {
    for entry in save.entries {
      if entry.life > (lives.get(entry.listener_id) else 0) {
        lives[entry.listener_id] = entry.life
      }
    }
  }

  lives
}

// Everyone who has ever been removed, even if their link has since brought them back.
pub fn removed_ids(saves: [Save]) -> List<u32> { latest_lives(saves).keys() }

// The saves that still count, without what they said of anyone before their removal.
pub fn tidied(saves: [Save]) -> List<Save> {
  lives = latest_lives(saves)
  saves
    .map(save => Save {
      ..save,
      entries: save.entries.filter(it => it.life == (lives.get(it.listener_id) else 0)),
    })
    .filter(save => not save.entries.is_empty())
}

pub fn replay(original: Roster, saves: [Save]) -> Roster {
  var roster = original.without(removed_ids(saves))
  for save in tidied(saves).sorted_by(it => (it.step, it.id[..])) {
    for entry in save.entries { apply(edit roster, entry.listener_id, entry.deed) }
  }

  roster
}

fn apply(edit roster: Roster, id: u32, deed: Deed) {
  match deed {
    :enrolled(name) => roster.enroll(id, name)
    :welcomed(name, tally) => roster.welcome(Listener { id, name, tally })
    :played(rounds) => roster.add_rounds(id, rounds)
    :renamed(name) => roster.rename(id, name)
    :removed => {}
  }
}

// The save that follows `saves`, for what one of the roster's methods did to `before`.
pub fn Save.new(id: Str, saves: [Save], before: Roster, after: Roster) -> Save {
  lives = latest_lives(saves)
  var entries = List<Entry>()
  for now in after.listeners {
    if before.listeners.has(now) { continue }
    deed = deed_between(before.listeners.first_where(it => it.id == now.id), now)
    entries.push(Entry { listener_id: now.id, life: lives.get(now.id) else 0, deed })
  }

  for gone in before.listeners {
    if after.listeners.any(it => it.id == gone.id) { continue }
    entries.push(Entry {
      listener_id: gone.id,
      life: (lives.get(gone.id) else 0) + 1,
      deed: :removed,
    })
  }

  Save { id, step: (saves.map(it => it.step).max() else 0) + 1, entries }
}

fn deed_between(earlier: read Listener?, now: Listener) -> Deed {
  match earlier {
    some(known) if known.name != now.name => :renamed(now.name)
    _ if now.is_guest => :welcomed(now.name, now.tally)
    some(known) => :played(now.tally.since(known.tally) else panic("no round is taken away"))
    none => :enrolled(now.name)
  }
}
