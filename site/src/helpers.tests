// What the page tests share.
import ./rules/pitch { nearest_note, note_name }
import ./rules/synth { Voice }
import ./state/speaker { Speaker }

pub data FakeSpeaker {}

pub FakeSpeaker is Speaker {
  fn wake(self) -> Speaker.wake { :ready }
  fn sing(self, _voices: [Voice]) {}
}

// What the speaker is playing now.
pub fn voices() -> List<Voice> {
  latest = Speaker.sing.calls.last() else return []
  latest.args.voices
}

pub fn sounding() -> List<Text> { voices().map(voice => note_name(nearest_note(voice.pitch))) }
