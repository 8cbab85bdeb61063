// Keeps the roster in this browser. A browser has no lock on its storage, so two tabs that wrote
// under one key could erase each other's work. Each change gets a new key instead.
import json
import page
import storage
import ../rules/change { Change }
import ../rules/journal { Save }
import ../rules/roster { Roster }

const prefix = "listeners/"

// Earlier pages kept the whole roster here. It's where the saves start from.
live original = storage.slot("listeners", Roster())

// By their keys. One that can't be read is none.
var stored: Map<Text, Save?> = read_saves()

// These didn't fit in the storage, and are tried again with the next change.
var unsaved: List<Save> = []

var is_behind = false

live other_tabs = storage.watch(prefix, on.outside_change: @is_behind = true)
live saves: List<Save> = @stored.values().filter_map(it => it) + @unsaved

pub live roster = journal.replay(@original.value, @saves)
pub live is_unreadable = @original.is_unreadable or @stored.any((_, save) => save is none)

pub var shows_failure_notice = false

pub fn dismiss_notice() { @shows_failure_notice = false }

task catch_up {
  loop {
    await until @is_behind
    @is_behind = false
    @stored = read_saves()

    // A removal comes as an event for each save that it erases, so this doesn't read after each.
    await sleep(50ms)
  }
}

fn read_saves() -> Map<Text, Save?> {
  keys = Storage.keys(:local).filter(it => it.starts_with(prefix))
  Map.of(keys, key => (key, json.try_decode<Save>(Storage.get(:local, key) else "")))
}

fn key_of(save: Save) -> Text { "{prefix}{save.id}" }

// A change is decided on this, since another tab's save may not have been reported yet.
pub fn read_newest() -> Roster {
  @original.read_again()
  @stored = read_saves()
  @roster
}

// Saves all of the change or none of it.
pub fn keep(change: Change) {
  wanted = journal.without_ended_lives(@saves + [Save(page.uuid(), @saves, change)])

  // Erasing comes first, so that a removal makes room in a storage that's full.
  tidy_original(journal.removed_ids(wanted))
  tidy_stored(Map.of(wanted, save => (key_of(save), save)))
  write(wanted.filter(save => not @stored.has(key_of(save))))
  @stored = read_saves()
}

// A claim in app.stet names this.
pub fn tidy_original(removed: [u32]) {
  if @original.is_unreadable { return set_aside("listeners") }
  if @original.value.listeners.any(it => removed.has(it.id)) {
    @original.change(it => it = it.without(removed))
  }
}

// This takes away only what no tab counts, so it doesn't matter which of two tabs does it last.
fn tidy_stored(wanted: Map<Text, Save>) {
  for key, save in @stored {
    if save is none {
      set_aside(key)
    } else if wanted.get(key) is some(rest) {
      if rest != save { _ = Storage.set(:local, key, json.encode(rest)) }
    } else {
      _ = Storage.set(:local, key, none)
    }
  }
}

fn set_aside(key: Str) {
  text = Storage.get(:local, key) else return
  is_copied = Storage.set(:local, key.replace("listeners", "listeners.unread"), text)
  if is_copied { _ = Storage.set(:local, key, none) }
}

fn write(fresh: [Save]) {
  @unsaved = []
  for save in fresh {
    if not Storage.set(:local, key_of(save), json.encode(save)) { @unsaved.push(save) }
  }

  @shows_failure_notice = not @unsaved.is_empty()
  if @shows_failure_notice { Window.scroll_into_view("unsaved") }
}
