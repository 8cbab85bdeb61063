// A tone that's stacked from every octave has no octave of its own. So its pitch is a place on a
// circle, and places are whole numbers, so that going round comes back with no rounding error.

// Distances are in ticks, which are fine enough for a slow glide to move in every frame.
pub const semitone = 1000
pub const octave = 12 * semitone

// Ticks above C.
pub type Pitch = Int where 0 <= it < octave

// Semitones above C.
pub type Note = Int where 0 <= it < 12

pub table Direction | sign: Int {
  up                | 1
  down              | -1
}

const note_names: List<Text> = ["C", "C♯", "D", "D♯", "E", "F", "F♯", "G", "G♯", "A", "A♯", "B"]

pub fn note_name(note: Note) -> Text { note_names[note] }

pub fn of_note(note: Note) -> Pitch { note * semitone }

pub fn nearest_note(pitch: Pitch) -> Note {
  claim shortest_way(pitch, of_note(result)).abs() <= semitone / 2

  (pitch + semitone / 2) / semitone % 12
}

// The note half an octave away, which is as far up as it is down.
pub fn opposite(note: Note) -> Note {
  claim (result - note).abs() == 6

  (note + 6) % 12
}

pub fn moved(pitch: Pitch, ticks: Int) -> Pitch {
  claim (result - pitch - ticks) % octave == 0

  (pitch + ticks.floor_mod(octave)) % octave
}

// The ticks to move by to get from one pitch to another, which are negative for a fall.
pub fn shortest_way(from: Pitch, to: Pitch) -> Int {
  claim moved(from, result) == to and result.abs() <= octave / 2

  (to - from + octave / 2).floor_mod(octave) - octave / 2
}

expect note_name(nearest_note(11_499)) == "B" and note_name(nearest_note(11_500)) == "C"
expect note_name(opposite(9)) == "D♯"
expect moved(200, -300) == 11_900 and shortest_way(11_900, 200) == 300
