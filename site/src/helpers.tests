// What the page tests share.
import codec
import json
import test_tabs { BrowserTab, css, open_blank_tab, wait }
import ./rules/pitch { nearest_note, note_name }
import ./rules/synth { Voice }
import ./state/speaker { Speaker }

pub data FakeSpeaker {}

pub FakeSpeaker is Speaker {
  fn wake(self) -> Speaker.wake { :ready }
  fn sing(self, _voices: [Voice]) {}
  fn stretch(self) -> Int? { 0 }
}

// What the speaker is playing now.
pub fn voices() -> List<Voice> {
  latest = Speaker.sing.calls.last() else return []
  latest.args.voices
}

pub fn sounding() -> List<Text> { voices().map(voice => note_name(nearest_note(voice.pitch))) }

// Its frames are few, so that long waits are cheap. `roster` is the text that an earlier page
// saved.
pub fn open_page(
  address: Str = "/",
  browser: Str = "tab",
  roster: Str? = none,
  has_touch: Bool = false,
  size: (Int, Int)? = none,
) -> BrowserTab {
  tab = open_blank_tab(browser: browser)
  if has_touch { tab.add_touch_screen() }
  if size is some((width, height)) { tab.resize(width, height) }
  if roster is some(text) { tab.store(:local, "listeners", text) }
  tab.visit(address)
  tab.set_frame_rate(4)
  tab
}

pub fn open_listen(browser: Str = "tab") -> BrowserTab {
  tab = open_page(browser: browser)
  tab.click("Listen")
  tab
}

// Waits for a pair to play, and gives its notes. They have to be all that sounds, and be
// separate voices, or the synthesizer would slide from one to the other.
pub fn hear_pair() -> (Int, Int) {
  before = Speaker.sing.calls.size
  wait(2500ms)
  notes = Speaker.sing.calls[before..].flat_map(call => call.args.voices)
  expect notes.size == 2 and notes[0].id != notes[1].id and notes.all(it => it.pitch % 1000 == 0)
  (notes[0].pitch / 1000, notes[1].pitch / 1000)
}

pub fn answer_pairs(tab: BrowserTab, count: Int) {
  for _ in 0..count {
    _ = hear_pair()
    tab.click("It went up")
  }
}

// Takes a round as someone who hears a fall from each of the `high` notes, and else a rise.
pub fn take_round(tab: BrowserTab, high: [Int]) {
  tab.click(css(".next .primary"))
  finish_round(tab, high)
}

pub fn finish_round(tab: BrowserTab, high: [Int]) {
  for _ in 0..12 {
    (first, _) = hear_pair()
    tab.click(if high.has(first) { "It went down" } else { "It went up" })
  }
}

// These two spell out the format, so that it can't change along with the page's own types.
pub fn saved_listener(
  id: Int,
  name: Str,
  rounds: Int = 0,
  falls: [Int] = [0; 12],
  is_guest: Bool = false,
) -> Text {
  var text = "\{\"id\":{id},\"name\":\"{name}\""
  if rounds > 0 {
    text += ",\"tally\":\{\"rounds\":{rounds},\"falls\":{json.encode(falls)}}"
  }

  if is_guest { text += `,"is_guest":true` }
  text + "}"
}

pub fn saved_roster(everyone: [Text]) -> Text { `{"listeners":[` + everyone.join(",") + "]}" }

// The page hears this as another tab's write.
pub fn store_roster(tab: BrowserTab, everyone: [Text]) {
  tab.store(:local, "listeners", saved_roster(everyone))
}

// All that the page has saved of its listeners.
pub fn saved_text(tab: BrowserTab) -> Text {
  keys = tab.stored_keys(:local).filter(it => it.starts_with("listeners"))
  keys.filter_map(key => tab.stored(:local, key)).join("\n")
}

// Goes to Compare, and reads its list of everyone.
pub fn regulars(tab: BrowserTab) -> List<Text> {
  tab.click("Compare")
  tab.texts(css(".regulars .who"))
}

pub fn rename_regular(tab: BrowserTab, name: Str, new_name: Str) {
  for button in ["Compare", "Rename {name}"] { tab.click(button) }
  tab.type("Name", new_name)
  tab.press("enter")
}

pub fn remove_regular(tab: BrowserTab, name: Str) {
  for button in ["Compare", "Remove {name}", "Remove"] { tab.click(button) }
}

pub fn seat_friend(tab: BrowserTab, name: Str) {
  tab.click("Seat a friend")
  tab.type("Name", name)
  tab.press("enter")
}

pub fn seat_on(tab: BrowserTab, side: Str, name: Str) {
  tab.click("Seat a friend on the {side}")
  tab.type("Name", name)
  tab.press("enter")
}

// Seats two friends, whose first pair is then about to play.
pub fn start_together(tab: BrowserTab, left: Str, right: Str) {
  for button in ["Listen", "Listen together"] { tab.click(button) }
  seat_on(tab, "left", left)
  seat_on(tab, "right", right)
  tab.click("Start together")
}

pub fn open_together(browser: Str = "tab") -> BrowserTab {
  tab = open_page(browser: browser)
  start_together(tab, "Ana", "Ben")
  tab
}

// Ana hears C to F as the higher notes, and Ben hears D♯ to G♯. Gives the pairs' first notes.
pub fn answer_together(tab: BrowserTab, count: Int) -> List<Int> {
  var played = List<Int>()
  for i in 0..count {
    (first, _) = hear_pair()
    keys = [if first < 6 { "s" } else { "w" }, if 3 <= first < 9 { "down" } else { "up" }]
    tab.press(keys[i % 2])
    tab.press(keys[1 - i % 2])
    played.push(first)
  }

  played
}

pub const note_names: List<Text> = ["C", "C♯", "D", "D♯", "E", "F", "F♯", "G", "G♯", "A", "A♯", "B"]

// Anyone's answers to a few rounds. Few rounds make for many ties.
pub data Answers { extra_rounds: u8, draws: [u8; 12] }

pub fn Answers.rounds(self) -> Int { 1 + Int(@extra_rounds) % 4 }

// How often the pair that begins on this note was heard to fall.
pub fn Answers.falls(self, first: Int) -> Int { Int(@draws[first % 12]) % (@rounds() + 1) }

// How often this note was heard as the higher of its pair.
pub fn Answers.wins(self, note: Int) -> Int { @falls(note) + @rounds() - @falls(note + 6) }

pub fn Answers.link(self, name: Str, id: Int) -> Text {
  link_to(name, id, @rounds(), List.filled_by(12, first => @falls(first)))
}

pub fn link_to(name: Str, id: Int, rounds: Int, falls: [Int]) -> Text {
  counts = falls.map(count => count.zero_pad("{rounds}".size)).join("-")
  "/#circle-{codec.hex(name)}-{id}-{rounds}-{counts}"
}

// The falls of someone who, in every round, hears the six notes from `lowest` up as the higher.
pub fn steady_falls(lowest: Int, rounds: Int) -> List<Int> {
  List.filled_by(12, first => if (first - lowest).floor_mod(12) < 6 { rounds } else { 0 })
}

// Ana hears C to F as the higher notes.
pub fn anas_link(rounds: Int = 1, id: Int = 7) -> Text {
  link_to("Ana", id, rounds, steady_falls(0, rounds))
}

// It's cut short after its first count.
pub const damaged_link = link_to("Ana", 7, 1, [1])
