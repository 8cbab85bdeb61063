// What the page tests share.
import test_tabs { BrowserTab, css, open_tab, wait }
import ./rules/pitch { nearest_note, note_name }
import ./rules/synth { Voice }
import ./state/speaker { Speaker }

pub data FakeSpeaker {}

pub FakeSpeaker is Speaker {
  fn wake(self) -> Speaker.wake { :ready }
  fn sing(self, _voices: [Voice]) {}
}

// What the speaker is playing now.
pub fn voices() -> List<Voice> {
  latest = Speaker.sing.calls.last() else return []
  latest.args.voices
}

pub fn sounding() -> List<Text> { voices().map(voice => note_name(nearest_note(voice.pitch))) }

pub fn open_listen(browser: Str = "tab") -> BrowserTab {
  tab = open_tab("/", browser: browser)
  tab.set_frame_rate(4)
  tab.click("Listen")
  tab
}

// Waits for a pair to play, and gives its notes. They have to be all that sounds, and be
// separate voices, or the synthesizer would slide from one to the other.
pub fn hear_pair() -> (Int, Int) {
  before = Speaker.sing.calls.size
  wait(2500ms)
  notes = Speaker.sing.calls[before..].flat_map(call => call.args.voices)
  expect notes.size == 2 and notes[0].id != notes[1].id and notes.all(it => it.pitch % 1000 == 0)
  (notes[0].pitch / 1000, notes[1].pitch / 1000)
}

// Takes a round as someone who hears a fall from each of the `high` notes, and else a rise.
pub fn take_round(tab: BrowserTab, high: [Int]) {
  tab.click(css(".next .primary"))
  finish_round(tab, high)
}

pub fn finish_round(tab: BrowserTab, high: [Int]) {
  for _ in 0..12 {
    (first, _) = hear_pair()
    tab.click(if high.has(first) { "It went down" } else { "It went up" })
  }
}

pub fn seat_friend(tab: BrowserTab, name: Str) {
  tab.click("Seat a friend")
  tab.type("Name", name)
  tab.press("enter")
}
