// The voices of a performance: the pole's own, and a harmony for each key that's held.
import ./pitch { Pitch, moved, semitone }
import ./synth { Voice }

// A harmony rises or falls by itself, or else follows the pole.
pub type Motion = rise | follow | fall

// How far above the pole's voice a harmony enters.
pub table Interval | semitones: Int | label: Str    | short_label: Str {
  minor_third      | 3              | "minor third" | "♭3"
  major_third      | 4              | "major third" | "3"
  fourth           | 5              | "fourth"      | "4"
  fifth            | 7              | "fifth"       | "5"
  sixth            | 9              | "sixth"       | "6"
  seventh          | 10             | "seventh"     | "♭7"
}

pub data Part { motion: Motion, interval: Interval }
pub data Harmony { key part: Part, pitch: Pitch }

pub fn Part.id(self) -> Int { 1 + Int(@motion) * Interval.all.size + Int(@interval) }

pub type Ensemble {
  pub readonly lead: Pitch,
  // All the ticks that the lead has risen by, less those that it has fallen by.
  pub readonly climbed: Int,
  pub readonly harmonies: List<Harmony>,
}
  claim @lead == @climbed.floor_mod(pitch.octave)

pub fn Ensemble.new() -> Ensemble { Ensemble { lead: 0, climbed: 0, harmonies: [] } }

pub fn Ensemble.has(self, part: Part) -> Bool { @harmonies.any(it => it.part == part) }

pub fn Ensemble.voices(self) -> List<Voice> {
  [Voice { id: 0, pitch: @lead }]
    + @harmonies.map(it => Voice { id: it.part.id(), pitch: it.pitch })
}

// A part that's already singing carries on from where it is.
pub fn Ensemble.add(edit self, part: Part) {
  claim @has(part)
  claim if old @has(part) { identical(self, old self) }

  if @has(part) { return }
  @harmonies.push(Harmony { part, pitch: moved(@lead, part.interval.semitones * semitone) })
}

pub fn Ensemble.remove(edit self, part: Part) {
  claim @harmonies == (old @harmonies).filter(it => it.part != part)

  @harmonies.retain(it => it.part != part)
}

// Turns the pole, which moves the lead and its followers, and no other voice.
pub fn Ensemble.turn(edit self, ticks: Int) {
  claim @lead == moved(old @lead, ticks) and @harmonies.size == old @harmonies.size
  claim every i, before in old @harmonies {
    @harmonies[i].pitch
      == moved(before.pitch, if before.part.motion == :follow { ticks } else { 0 })
  }

  for edit harmony in @harmonies {
    if harmony.part.motion == :follow { harmony.pitch = moved(harmony.pitch, ticks) }
  }

  @lead = moved(@lead, ticks)
  @climbed += ticks
}

// Moves the rising harmonies up and the falling ones down, whatever the pole is doing.
pub fn Ensemble.drift(edit self, ticks: Size) {
  claim @lead == old @lead and @harmonies.size == old @harmonies.size
  claim every i, before in old @harmonies {
    @harmonies[i].pitch == match before.part.motion {
      :rise => moved(before.pitch, ticks)
      :follow => before.pitch
      :fall => moved(before.pitch, -ticks)
    }
  }

  for edit harmony in @harmonies {
    if harmony.part.motion == :rise { harmony.pitch = moved(harmony.pitch, ticks) }
    if harmony.part.motion == :fall { harmony.pitch = moved(harmony.pitch, -ticks) }
  }
}
