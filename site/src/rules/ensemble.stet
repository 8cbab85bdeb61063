// The voices of a performance: the pole's own, and a harmony for each key that's held.
import ./pitch { Direction, Pitch, moved, semitone }
import ./synth { Voice, have_distinct_ids }

// A harmony rises or falls by itself, or else follows the pole.
pub type Motion = rise | follow | fall

// How far above the pole's voice a harmony enters.
pub table Interval | semitones: Int | label: Str    | short_label: Str {
  minor_third      | 3              | "minor third" | "♭3"
  major_third      | 4              | "major third" | "3"
  fourth           | 5              | "fourth"      | "4"
  fifth            | 7              | "fifth"       | "5"
  sixth            | 9              | "sixth"       | "6"
  seventh          | 10             | "seventh"     | "♭7"
}

pub data Part { motion: Motion, interval: Interval }
pub data Harmony { key part: Part, pitch: Pitch }

const lead_id = 0

pub fn Part.id(self) -> Int {
  claim result > lead_id

  1 + Int(@motion) * Interval.all.size + Int(@interval)
}

pub proof fn each_part_has_its_own_id(one: Part, other: Part) {
  claim (one.id() == other.id()) == (one == other)
}

pub type Ensemble {
  pub readonly lead: Pitch,
  // All the ticks that the lead has risen by, less those that it has fallen by.
  pub readonly climbed: Int,
  pub readonly harmonies: List<Harmony>,
}
  claim @lead == @climbed.floor_mod(pitch.octave)
  // No part is sung twice.
  claim every later in 0..@harmonies.size {
    every earlier in 0..later { @harmonies[earlier].part != @harmonies[later].part }
  }

pub fn Ensemble.new() -> Ensemble { Ensemble { lead: 0, climbed: 0, harmonies: [] } }

pub fn Ensemble.has(self, part: Part) -> Bool { @harmonies.any(it => it.part == part) }

pub fn Ensemble.voices(self) -> List<Voice> {
  claim result.size == 1 + @harmonies.size and result[0] == Voice { id: lead_id, pitch: @lead }
  claim every i, harmony in @harmonies {
    result[i + 1] == Voice { id: harmony.part.id(), pitch: harmony.pitch }
  }

  // The synthesizer would sound only one of two voices that shared an id.
  claim have_distinct_ids(result)

  [Voice { id: lead_id, pitch: @lead }]
    + @harmonies.map(it => Voice { id: it.part.id(), pitch: it.pitch })
}

// A part that's already singing carries on from where it is.
pub fn Ensemble.add(edit self, part: Part) {
  claim @has(part)
  claim if old @has(part) { identical(self, old self) }

  // Any other enters at its interval above the pole's voice, and moves nobody else.
  spec entry = (old @lead + part.interval.semitones * semitone) % pitch.octave
  claim if not old @has(part) {
    @harmonies == old @harmonies + [Harmony { part, pitch: entry }]
  }

  claim @climbed == old @climbed

  if @has(part) { return }
  @harmonies.push(Harmony { part, pitch: moved(@lead, part.interval.semitones * semitone) })
}

pub fn Ensemble.remove(edit self, part: Part) {
  claim @harmonies == (old @harmonies).filter(it => it.part != part)
  claim @climbed == old @climbed

  @harmonies.retain(it => it.part != part)
}

// Turns the pole, which moves the lead and its followers, and no other voice.
pub fn Ensemble.turn(edit self, ticks: Int) {
  claim @lead == moved(old @lead, ticks) and @climbed == old @climbed + ticks
  claim @harmonies.size == old @harmonies.size
  claim every i, before in old @harmonies {
    @harmonies[i].part == before.part
      and @harmonies[i].pitch
        == moved(before.pitch, if before.part.motion == :follow { ticks } else { 0 })
  }

  for edit harmony in @harmonies {
    if harmony.part.motion == :follow { harmony.pitch = moved(harmony.pitch, ticks) }
  }

  @lead = moved(@lead, ticks)
  @climbed += ticks
}

// Turns the pole by a semitone.
pub fn Ensemble.step(edit self, direction: Direction) { @turn(direction.sign * semitone) }

// Moves the rising harmonies up and the falling ones down, whatever the pole is doing.
pub fn Ensemble.drift(edit self, ticks: Size) {
  claim @climbed == old @climbed and @harmonies.size == old @harmonies.size
  claim every i, before in old @harmonies {
    @harmonies[i].part == before.part
      and @harmonies[i].pitch == match before.part.motion {
        :rise => moved(before.pitch, ticks)
        :follow => before.pitch
        :fall => moved(before.pitch, -ticks)
      }
  }

  for edit harmony in @harmonies {
    if harmony.part.motion == :rise { harmony.pitch = moved(harmony.pitch, ticks) }
    if harmony.part.motion == :fall { harmony.pitch = moved(harmony.pitch, -ticks) }
  }
}

// The synthesizer is given just the same voices after twelve steps, and not before. A claim can't
// edit an ensemble, so this takes the steps for it.
pub fn twelve_steps_restore(start: Ensemble, direction: Direction, steps: Int) -> Bool {
  require 1 <= steps <= 12
  claim result == (steps == 12)

  var walked = copy start
  for taken in 0..steps {
    spec ticks = taken * direction.sign * semitone

    invariant walked.lead == moved(start.lead, ticks)
    invariant every i, before in start.harmonies {
      walked.harmonies[i].part == before.part
        and walked.harmonies[i].pitch
          == moved(before.pitch, if before.part.motion == :follow { ticks } else { 0 })
    }

    walked.step(direction)
  }

  walked.voices() == start.voices()
}
