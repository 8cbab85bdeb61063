// A voice is a mix of pure tones, an octave apart, under a bell of loudness that never moves. As
// the voice climbs, one tone fades out at the top while another fades in at the bottom.
import ./pitch { Direction, Pitch, moved, octave, semitone }

pub const tone_count = 9

// The bell runs from C0 to C9, and is made of three arcs of equal width.
pub const bell_width = tone_count * octave
const arc_width = bell_width / 3
const lowest_hertz = 16.351597831287414

pub const peak_level = 3 * arc_width * arc_width / 2
pub const total_level = 6 * arc_width * arc_width

// Ticks above C0.
pub type Height = Int where 0 <= it <= bell_width

pub data Tone { height: Height, level: Int }

// The bell is a quadratic B-spline. Unlike the usual Gaussian, it gives every pitch exactly the
// same total level and the same center, so that no note is really higher than another.
pub fn level_at(height: Height) -> Int {
  claim 0 <= result <= peak_level

  // A tone is silent as it enters or leaves, and at no other time.
  claim (result == 0) == (height == 0 or height == bell_width)

  from_top = bell_width - height
  from_middle = height - bell_width / 2
  if height < arc_width { return height * height }
  if from_top <= arc_width { return from_top * from_top }
  peak_level - 2 * from_middle * from_middle
}

// The tone that's `index` octaves above a voice's lowest.
pub fn tone(pitch: Pitch, index: Int) -> Tone {
  require 0 <= index < tone_count

  height = pitch + index * octave
  Tone { height, level: level_at(height) }
}

pub fn tones(pitch: Pitch) -> List<Tone> {
  claim result.size == tone_count and result[0].height == pitch
  claim every i in 1..result.size { result[i].height == result[i - 1].height + octave }

  // However far a voice climbs, it gets no louder and no higher.
  claim result.sum(it => it.level) == total_level
  claim result.sum(it => it.level * it.height) == total_level * (bell_width / 2)

  List.filled_by(tone_count, index => tone(pitch, index))
}

pub fn hertz(height: Height) -> F64 { lowest_hertz * (F64(height) / F64(octave)).exp2() }

// A voice is back at exactly its starting mix after twelve semitone steps, and not before.
pub proof fn twelve_steps_return(start: Pitch, direction: Direction, steps: Int) {
  require 1 <= steps <= 12
  claim (tones(stepped(start, direction, steps)) == tones(start)) == (steps == 12)
}

spec fn stepped(start: Pitch, direction: Direction, steps: Int) -> Pitch {
  require 0 <= steps <= 12
  claim result == moved(start, steps * direction.sign * semitone)

  if steps == 0 { return start }
  moved(stepped(start, direction, steps - 1), direction.sign * semitone)
}
