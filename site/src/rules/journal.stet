// What has been done to the roster, as separate saves. Tabs that have the same saves get the same
// roster from them, whichever they heard of first.
import json { Json }
import ./change { Change, Deed, apply }
import ./roster { Roster }

// `life` is how often the listener had been removed. Only their latest life counts, so a tab that
// hasn't yet heard of a removal can't undo it.
data Entry { listener_id: u32, life: u32, deed: Deed }
Entry is Json

// `step` is higher than that of every save that its tab knew of.
pub type Save { pub readonly id: Text, step: u32, entries: List<Entry> }
pub Save is Json { is_saved = true }

fn latest_lives(saves: [Save]) -> Map<u32, u32> {
  var lives = Map<u32, u32>()
  for save in saves {
    for entry in save.entries {
      if entry.life > (lives.get(entry.listener_id) else 0) {
        lives[entry.listener_id] = entry.life
      }
    }
  }

  lives
}

// Everyone who has ever been removed, even if their link has since brought them back.
pub fn removed_ids(saves: [Save]) -> List<u32> { latest_lives(saves).keys() }

// The saves that still count, without what they said of anyone before their removal.
pub fn tidied(saves: [Save]) -> List<Save> {
  lives = latest_lives(saves)
  saves
    .map(save => Save {
      ..save,
      entries: save.entries.filter(it => it.life == (lives.get(it.listener_id) else 0)),
    })
    .filter(save => not save.entries.is_empty())
}

pub fn replay(original: Roster, saves: [Save]) -> Roster {
  var roster = original.without(removed_ids(saves))
  for save in tidied(saves).sorted_by(it => (it.step, it.id[..])) {
    for entry in save.entries { apply(edit roster, entry.listener_id, entry.deed) }
  }

  roster
}

// The save that follows `saves`.
pub fn Save.new(id: Str, saves: [Save], change: Change) -> Save {
  lives = latest_lives(saves)
  entries = change.deeds.map(((listener_id, deed)) => {
    life = lives.get(listener_id) else 0
    Entry { listener_id, life: if deed == :removed { life + 1 } else { life }, deed }
  })

  Save { id, step: (saves.map(it => it.step).max() else 0) + 1, entries }
}
