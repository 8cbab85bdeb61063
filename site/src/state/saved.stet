// Keeps the roster in this browser. A browser has no lock on its storage, so two tabs that wrote
// under one key could erase each other's work. Each change gets a new key instead.
import json
import page
import storage
import ../rules/change { Change }
import ../rules/journal { Save }
import ../rules/roster { Roster }
import ./notices

const original_key = "listeners"
const save_prefix = "listeners/"

// Text that can't be read is moved to these, in case someone can make use of it.
const unread_original_key = "listeners.unread"
const unread_save_prefix = "listeners.unread/"

// Earlier pages kept the whole roster here. It's where the saves start from.
live original = storage.slot(original_key, Roster())

// By the ids in their keys. One that can't be read is none.
var stored: Map<Text, Save?> = read_saves()

// These didn't fit in the storage, and are tried again with the next change.
var unsaved: List<Save> = []

var is_behind = false

live other_tabs = storage.watch(save_prefix, on.outside_change: @is_behind = true)
live saves: List<Save> = @stored.values().filter_map(it => it) + @unsaved

pub live roster = journal.replay(@original.value, @saves)
live is_unreadable = @original.is_unreadable or @stored.any((_, save) => save is none)

// The notice outlasts the next change, which moves the unreadable text out of the way.
task report_unreadable {
  run while @is_unreadable

  notices.show(:unreadable)
}

task catch_up {
  loop {
    await until @is_behind
    @is_behind = false
    @stored = read_saves()

    // A removal comes as an event for each save that it erases, so this doesn't read after each.
    await sleep(50ms)
  }
}

fn key_of(id: Str) -> Text { "{save_prefix}{id}" }

fn read_saves() -> Map<Text, Save?> {
  var found = Map<Text, Save?>()
  for key in Storage.keys(:local) {
    id = key.strip_prefix(save_prefix) else continue
    found[id] = json.try_decode<Save>(Storage.get(:local, key) else "")
  }

  found
}

// A change is decided on this, since another tab's save may not have been reported yet.
pub fn read_newest() -> Roster {
  @original.read_again()
  @stored = read_saves()
  @roster
}

// Saves all of the change or none of it.
pub fn keep(change: Change) {
  counting = journal.without_ended_lives(@saves + [Save(page.uuid(), @saves, change)])
  make_room(counting)
  write(counting.filter(save => not @stored.has(save.id)))
  @stored = read_saves()
}

// This comes before the writing, so that a removal can be saved in a storage that was full.
fn make_room(counting: [Save]) {
  if @original.is_unreadable {
    move_text(original_key, unread_original_key)
  } else {
    erase_from_original(journal.removed_ids(counting))
  }

  erase_from_saves(Map.of(counting, save => (save.id, save)))
  for id, save in @stored {
    if save is none { move_text(key_of(id), "{unread_save_prefix}{id}") }
  }
}

// Erases these listeners' names and answers. A claim in app.stet names this.
pub fn erase_from_original(removed: [u32]) {
  if @original.value.listeners.any(it => removed.has(it.id)) {
    @original.change(it => it = it.without(removed))
  }
}

// Erases all that isn't in `counting`, which is the names and answers of those who were removed. No
// tab counts those, so it doesn't matter which of two tabs does this last.
fn erase_from_saves(counting: Map<Text, Save>) {
  for id, readable in @stored {
    save = readable else continue
    match counting.get(id) {
      some(rest) => if rest != save { _ = Storage.set(:local, key_of(id), json.encode(rest)) }
      none => _ = Storage.set(:local, key_of(id), none)
    }
  }
}

// The text stays where it is if there's no room for its copy.
fn move_text(from: Str, to: Str) {
  text = Storage.get(:local, from) else return
  is_copied = Storage.set(:local, to, text)
  if is_copied { _ = Storage.set(:local, from, none) }
}

fn write(fresh: [Save]) {
  @unsaved = []
  for save in fresh {
    if not Storage.set(:local, key_of(save.id), json.encode(save)) { @unsaved.push(save) }
  }

  if @unsaved.is_empty() { return notices.dismiss(:unsaved) }
  notices.show(:unsaved)
  notices.scroll_to(:unsaved)
}
