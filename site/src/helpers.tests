// What the page tests share.
import ./rules/pitch { nearest_note, note_name }
import ./rules/synth { Voice }
import ./state/speaker { Speaker }

pub data FakeSpeaker {}

pub FakeSpeaker is Speaker {
  fn wake(self) -> Speaker.wake { :ready }
  fn sing(self, _voices: [Voice]) {}
}

// The names of the notes that the speaker is playing now.
pub fn sounding() -> List<Text> {
  latest = Speaker.sing.calls.last() else return []
  latest.args.voices.map(voice => note_name(nearest_note(voice.pitch)))
}
