// Turns voices into samples. It runs on the browser's audio thread.
import math { tau }
import ./mix
import ./pitch { Pitch, moved, octave, shortest_way }

const solo_volume = 0.33
const fade_seconds = 0.012
const inaudible = 0.0001

// The page sends a pitch once a frame, which is about this many blocks of samples.
const glide_blocks = 6

// A voice glides for as long as it keeps its id. One with a new id starts at its own pitch.
pub data Voice { id: Int, pitch: Pitch }

pub spec fn have_distinct_ids(voices: [Voice]) -> Bool {
  every later in 0..voices.size {
    every earlier in 0..later { voices[earlier].id != voices[later].id }
  }
}

// `phase` is the lowest tone's, in cycles. Every other tone's is twice that of the one below it.
data Singer { goal: Voice, pitch: Pitch, is_held: Bool = true, volume: F64 = 0.0, phase: F64 = 0.0 }

pub type Synth { sample_rate: F64, singers: List<Singer> }

pub fn Synth.new(sample_rate: F64) -> Synth { Synth { sample_rate, singers: [] } }

// Sounds just these voices from now on, and lets any others fade.
pub fn Synth.sing(edit self, voices: [Voice]) {
  for edit singer in @singers {
    if not voices.any(voice => voice.id == singer.goal.id) { singer.is_held = false }
  }

  for voice in voices {
    if @singers.find_where(it => it.is_held and it.goal.id == voice.id) is some(index) {
      @singers[index].goal = voice
    } else {
      @singers.push(Singer { goal: voice, pitch: voice.pitch })
    }
  }
}

pub fn Synth.fill(edit self, edit block: [F32]) {
  block.fill(0.0)

  // The volumes add up to at most 1, so no chord can clip.
  share = min(solo_volume, 1.0 / F64(max(1, @singers.count(it => it.is_held))))
  for edit singer in @singers {
    singer.glide()
    singer.add_to(edit block, if singer.is_held { share } else { 0.0 }, @sample_rate)
  }

  @singers.retain(it => it.is_held or it.volume > inaudible)
}

fn Singer.glide(edit self) {
  way = shortest_way(@pitch, @goal.pitch)
  step = if way.abs() < glide_blocks { way } else { way / glide_blocks }

  // At C each tone takes its neighbor's place in the stack, and has to take its phase along.
  if @pitch + step >= octave { @phase /= 2.0 }
  if @pitch + step < 0 { @phase *= 2.0 }
  @pitch = moved(@pitch, step)
}

fn Singer.add_to(edit self, edit block: [F32], wanted_volume: F64, sample_rate: F64) {
  levels = mix.tones(@pitch).map(tone => F64(tone.level) / F64(mix.total_level))
  cycles_per_sample = mix.hertz(@pitch) / sample_rate
  for edit sample in block {
    @volume += (wanted_volume - @volume) / (fade_seconds * sample_rate)
    @phase += cycles_per_sample
    sample += F32(@volume * stack_octaves(tau * @phase, levels))
  }

  @phase -= @phase.floor()
}

// The double-angle formulas give each octave from the one below it.
fn stack_octaves(angle: F64, levels: [F64]) -> F64 {
  var sine = angle.sin(), cosine = angle.cos(), sum = 0.0
  for level in levels {
    sum += level * sine
    (sine, cosine) = (2.0 * sine * cosine, cosine * cosine - sine * sine)
  }

  sum
}
