// What has been done to the roster, as separate saves. Tabs that have the same saves get the same
// roster from them, whichever they heard of first.
import json { Json }
import ./change { Change, Deed, apply }
import ./roster { Roster }

// `life` is how often the listener had been removed. Only their latest life counts, so a tab that
// hasn't yet heard of a removal can't undo it.
data Entry { listener_id: u32, life: u32, deed: Deed }
Entry is Json

// `step` is higher than that of every save that its tab knew of.
pub type Save { pub readonly id: Text, step: u32, entries: List<Entry> }
pub Save is Json { is_saved = true }

// The save that follows `saves`.
pub fn Save.new(id: Str, saves: [Save], change: Change) -> Save {
  claim result.entries.map(it => (it.listener_id, it.deed)) == change.deeds

  // A removal begins a life that no earlier save knows of, and so ends all that they do.
  claim every entry in result.entries {
    if entry.deed == :removed {
      entry.life > 0 and not has_ended(saves, entry.listener_id, entry.life - 1)
    }
  }

  lives = latest_lives(saves)
  entries = change.deeds.map(((listener_id, deed)) => {
    life = life_in(lives, listener_id)
    Entry { listener_id, life: if deed == :removed { life + 1 } else { life }, deed }
  })

  Save { id, step: (saves.map(it => it.step).max() else 0) + 1, entries }
}

// Whether the saves know of a later life of this listener than `life`.
spec fn has_ended(saves: [Save], id: u32, life: u32) -> Bool {
  any save in saves { ends(save.entries, id, life) }
}

spec fn ends(entries: [Entry], id: u32, life: u32) -> Bool {
  any entry in entries { entry.listener_id == id and entry.life > life }
}

// Anyone who isn't listed is in life 0.
fn latest_lives(saves: [Save]) -> Map<u32, u32> {
  claim every id: u32 {
    every life: u32 { has_ended(saves, id, life) == (life_in(result, id) > life) }
  }

  claim every _, life in result { life > 0 }

  var lives = Map<u32, u32>()
  for i, save in saves {
    invariant every id: u32 {
      every life: u32 {
        has_ended(saves[..i], id, life) == (life_in(lives, id) > life)
      }
    }

    for j, entry in save.entries {
      invariant every id: u32 {
        every life: u32 {
          (has_ended(saves[..i], id, life) or ends(save.entries[..j], id, life))
            == (life_in(lives, id) > life)
        }
      }

      if entry.life > life_in(lives, entry.listener_id) { lives[entry.listener_id] = entry.life }
    }
  }

  lives
}

fn life_in(lives: Map<u32, u32>, id: u32) -> u32 { lives.get(id) else 0 }

// Everyone who has ever been removed, even if their link has since brought them back.
pub fn removed_ids(saves: [Save]) -> List<u32> {
  claim every id: u32 { result.has(id) == has_ended(saves, id, 0) }

  latest_lives(saves).keys()
}

// Erases all that the saves said of anyone before their removal, and drops any that's left empty.
pub fn without_ended_lives(saves: [Save]) -> List<Save> {
  claim result
    == saves.map(save => still_counting(save, saves)).filter(save => not save.entries.is_empty())

  lives = latest_lives(saves)
  prove every save in saves { save.in_latest(lives) == still_counting(save, saves) } by {
    prove every it in save.entries {
      not has_ended(saves, it.listener_id, life_in(lives, it.listener_id))
        and it.life <= life_in(lives, it.listener_id)
    }
  }

  trimmed = saves.map(save => save.in_latest(lives))
  prove trimmed == saves.map(save => still_counting(save, saves))
  trimmed.filter(save => not save.entries.is_empty())
}

fn Save.in_latest(self, lives: Map<u32, u32>) -> Save {
  Save { ..self, entries: @entries.filter(it => it.life == life_in(lives, it.listener_id)) }
}

spec fn still_counting(save: Save, saves: [Save]) -> Save {
  Save { ..save, entries: save.entries.filter(it => not has_ended(saves, it.listener_id, it.life)) }
}

pub fn replay(original: Roster, saves: [Save]) -> Roster {
  var roster = original.without(removed_ids(saves))
  for save in without_ended_lives(saves).sorted_by(it => (it.step, it.id[..])) {
    for entry in save.entries { apply(edit roster, entry.listener_id, entry.deed) }
  }

  roster
}

// A removal takes effect by ending a life, which `replay` then leaves out of the original roster
// and of every save.
pub proof fn a_removal_ends_nobody_elses_life(saves: [Save], roster: Roster, gone: u32, id: Str) {
  // Whatever counted for anyone else still does, and whatever didn't still doesn't.
  claim if Change.remove(roster, gone) returns change and Save(id, saves, change) returns removal {
    every other: u32 {
      every life: u32 {
        other == gone or has_ended(saves + [removal], other, life) == has_ended(saves, other, life)
      }
    }
  }
}
