// Turns voices into samples. It runs on the browser's audio thread.
import math { tau }
import ./mix
import ./pitch { Pitch, moved, octave, shortest_way }

const solo_volume = 0.33
const fade_seconds = 0.012
const inaudible = 0.0001

// The page sends a pitch once a frame, which is about this many blocks of samples.
const glide_blocks = 6

// A voice glides for as long as it keeps its id. One with a new id starts at its own pitch.
pub data Voice { id: Int, pitch: Pitch }

pub spec fn have_distinct_ids(voices: [Voice]) -> Bool {
  every later in 0..voices.size {
    every earlier in 0..later { voices[earlier].id != voices[later].id }
  }
}

// `phase` is the lowest tone's, in cycles. Every other tone's is twice that of the one below it.
data Singer { goal: Voice, pitch: Pitch, is_held: Bool = true, volume: F64 = 0.0, phase: F64 = 0.0 }

pub type Synth { sample_rate: F64, singers: List<Singer> }
  // No voice is sung twice, though one that was let go may still be fading.
  claim every later, singer in @singers {
    every other in @singers[..later] { not (singer.is_held and other.sings(singer.goal.id)) }
  }

fn Singer.sings(self, id: Int) -> Bool { @is_held and @goal.id == id }

// How many ticks it has left to glide.
spec fn Singer.distance(self) -> Int { shortest_way(@pitch, @goal.pitch).abs() }

pub fn Synth.new(sample_rate: F64) -> Synth { Synth { sample_rate, singers: [] } }

// Sounds just these voices from now on, and lets any others fade.
pub fn Synth.sing(edit self, voices: [Voice]) {
  claim if have_distinct_ids(voices) { @holds_just(voices) }

  // A voice that keeps its id goes on from where it was, and any other starts at its own pitch.
  claim @singers.size >= old @singers.size
  claim every i, before in old @singers {
    @singers[i].pitch == before.pitch
      and @singers[i].goal.id == before.goal.id
      and @singers[i].is_held == (before.is_held and voices.any(it => it.id == before.goal.id))
  }

  claim if have_distinct_ids(voices) {
    every singer in @singers[old @singers.size..] { singer.pitch == singer.goal.pitch }
  }

  for edit singer in @singers {
    if not voices.any(voice => voice.id == singer.goal.id) { singer.is_held = false }
  }

  for at, voice in voices {
    invariant every singer in @singers {
      not singer.is_held
        or voices[..at].has(singer.goal)
        or voices[at..].any(it => it.id == singer.goal.id)
    }

    invariant if have_distinct_ids(voices) {
      every singer in @singers[old @singers.size..] {
        singer.pitch == singer.goal.pitch and voices[..at].has(singer.goal)
      }
    }

    if @singers.find_where(it => it.sings(voice.id)) is some(index) {
      @singers[index].goal = voice
    } else {
      @singers.push(Singer { goal: voice, pitch: voice.pitch })
    }
  }
}

spec fn Synth.holds_just(self, voices: [Voice]) -> Bool {
  are_wanted = every singer in @singers { not singer.is_held or voices.has(singer.goal) }
  are_sung = every voice in voices {
    any singer in @singers { singer.is_held and singer.goal == voice }
  }

  are_wanted and are_sung
}

pub fn Synth.fill(edit self, edit block: [F32]) {
  // Each voice that's held takes one step of its glide, and none comes or goes.
  claim every before in old @singers {
    not before.is_held or any singer in @singers { singer.is_held and singer.goal == before.goal }
  }

  claim every singer in @singers {
    not singer.is_held or any before in old @singers {
      before.is_held
        and singer.goal == before.goal
        and singer.distance() == left_after_block(before.distance())
    }
  }

  block.fill(0.0)

  // The volumes add up to at most 1, so no chord can clip.
  share = min(solo_volume, 1.0 / F64(max(1, @singers.count(it => it.is_held))))
  for edit singer in @singers {
    singer.glide()
    singer.add_to(edit block, if singer.is_held { share } else { 0.0 }, @sample_rate)
  }

  @singers.retain(it => it.is_held or it.volume > inaudible)
}

// It goes the short way round, and never past its goal.
fn Singer.glide(edit self) {
  spec way_before = shortest_way(old @pitch, (old @goal).pitch)
  claim @distance() == left_after_block(way_before.abs())
  claim shortest_way(@pitch, @goal.pitch) * way_before >= 0

  way = shortest_way(@pitch, @goal.pitch)
  step = if way.abs() < glide_blocks { way } else { way / glide_blocks }

  // At C each tone takes its neighbor's place in the stack, and has to take its phase along.
  if @pitch + step >= octave { @phase /= 2.0 }
  if @pitch + step < 0 { @phase *= 2.0 }
  @pitch = moved(@pitch, step)
}

spec fn left_after_block(distance: Int) -> Int {
  if distance < glide_blocks { 0 } else { distance - distance / glide_blocks }
}

fn Singer.add_to(edit self, edit block: [F32], wanted_volume: F64, sample_rate: F64) {
  levels = mix.tones(@pitch).map(tone => F64(tone.level) / F64(mix.total_level))
  cycles_per_sample = mix.hertz(@pitch) / sample_rate
  for edit sample in block {
    @volume += (wanted_volume - @volume) / (fade_seconds * sample_rate)
    @phase += cycles_per_sample
    sample += F32(@volume * stack_octaves(tau * @phase, levels))
  }

  @phase -= @phase.floor()
}

// The double-angle formulas give each octave from the one below it.
fn stack_octaves(angle: F64, levels: [F64]) -> F64 {
  var sine = angle.sin(), cosine = angle.cos(), sum = 0.0
  for level in levels {
    sum += level * sine
    (sine, cosine) = (2.0 * sine * cosine, cosine * cosine - sine * sine)
  }

  sum
}

// About an eighth of a second.
const longest_glide = 43

// The most that a glide can have left after this many blocks.
spec fn most_left(blocks: Int) -> Int {
  if blocks <= 0 { octave / 2 } else { left_after_block(most_left(blocks - 1)) }
}

// Whatever it sang before, the synthesizer ends up with just these voices, each exactly on its
// pitch. A claim can't edit a synthesizer, so this fills the blocks for it.
pub fn glides_arrive(
  take synth: Synth,
  voices: [Voice],
  edit block: [F32],
  blocks: Size,
) -> ProofOnly<Bool> {
  proved require have_distinct_ids(voices)
  claim if blocks >= longest_glide { result }

  synth.sing(voices)
  for filled in 0..blocks {
    invariant every singer in synth.singers {
      not singer.is_held or singer.distance() <= most_left(filled)
    }

    synth.fill(edit block)
  }

  proof_only(
    synth.holds_just(voices)
      and every singer in synth.singers { not singer.is_held or singer.pitch == singer.goal.pitch }
  )
}
