import ./pitch { Direction, semitone }

const rate = 24_000.0

fn record(edit synth: Synth, seconds: F64) -> List<F64> {
  var samples = List<F64>(), block = List.filled(120, F32(0.0))
  while F64(samples.size) < seconds * rate {
    synth.fill(edit block)
    samples.append(block.map(sample => F64(sample)))
  }

  samples
}

// The amplitude of one frequency, by a Fourier sum.
fn amplitude(samples: [F64], hertz: F64) -> F64 {
  var x = 0.0, y = 0.0
  for i, sample in samples {
    angle = tau * (hertz * F64(i) / rate).floor_mod(1.0)
    x += sample * angle.cos()
    y += sample * angle.sin()
  }

  2.0 * x.hypot(y) / F64(samples.size)
}

test "an A sounds its nine octaves at their levels, before and after twelve steps" {
  var synth = Synth(rate)
  for step in 0..=each(0, 12) {
    synth.sing([Voice { id: 0, pitch: moved(9000, step * 1000) }])
    _ = record(edit synth, 0.25)
  }

  samples = record(edit synth, 0.4)
  for i, share in [0.0104, 0.0567, 0.1400, 0.2292, 0.2477, 0.1921, 0.0938, 0.0289, 0.0012] {
    expect (amplitude(samples, 27.5 * F64(1 << i)) / solo_volume).is_near(share, 0.0001)
  }
}

// A Hann window lets a tone be measured even if the recording doesn't hold whole cycles of it.
fn tapered(samples: [F64]) -> List<F64> {
  List.filled_by(samples.size, i => samples[i] * (1.0 - (tau * F64(i) / F64(samples.size)).cos()))
}

// The samples have these pitches' tones at their levels, and no power to spare for anything else.
fn expect_mixes(samples: [F64], pitches: [Pitch], volume: F64) {
  windowed = tapered(samples)
  var power = 0.0
  for tone in pitches.flat_map(pitch => mix.tones(pitch)) {
    share = F64(tone.level) / F64(mix.total_level)
    expect (amplitude(windowed, mix.hertz(tone.height)) / volume).is_near(share, 0.0005)
    power += share * share * volume * volume / 2.0
  }

  // The window raises the power by half.
  expect (windowed.sum(it => it * it) / F64(samples.size) / 1.5 / power).is_near(1.0, 0.002)
}

test "twelve steps from any pitch bring back its mix" (start: Pitch, direction: Direction) {
  set_time_limit(120s)
  var synth = Synth(rate), block = [F32(0.0); 8]
  for step in 0..=12 {
    synth.sing([Voice { id: 0, pitch: moved(start, step * direction.sign * semitone) }])
    for _ in 0..longest_glide { synth.fill(edit block) }
  }

  expect_mixes(record(edit synth, 0.4), [start], solo_volume)
}

test "each voice of a chord sounds its own mix, and one that's let go leaves the others" {
  var synth = Synth(rate)
  chord = List.filled_by(4, id => Voice { id, pitch: 3000 * id + 250 })
  synth.sing(chord)
  _ = record(edit synth, 0.2)
  expect_mixes(record(edit synth, 2.0), [250, 3250, 6250, 9250], 0.25)

  synth.sing([chord[0], chord[2]])
  _ = record(edit synth, 0.2)
  expect_mixes(record(edit synth, 1.0), [250, 6250], solo_volume)
}

test "a glide past C doesn't click, in either direction" {
  (from, to) = each((octave - 1, 0), (0, octave - 1))
  var gliding = Synth(rate)
  gliding.sing([Voice { id: 0, pitch: from }])
  _ = record(edit gliding, 0.2)
  var steady = copy gliding

  gliding.sing([Voice { id: 0, pitch: to }])
  (crossed, stayed) = (record(edit gliding, 0.005), record(edit steady, 0.005))
  for i, sample in crossed { expect sample.is_near(stayed[i], 0.001) }
}

test "a new voice starts on its pitch, with no slide to give away a direction" {
  var synth = Synth(rate)
  synth.sing([Voice { id: 1, pitch: 3000 }])
  _ = record(edit synth, 0.1)
  synth.sing([Voice { id: 2, pitch: 9000 }])
  _ = record(edit synth, 0.005)
  expect synth.singers.map(it => it.pitch) == [3000, 9000]
}

test "the largest chord doesn't clip, and fades to silence" {
  var synth = Synth(rate)
  synth.sing(List.filled_by(19, id => Voice { id, pitch: 0 }))
  samples = record(edit synth, 0.2)
  expect samples.all(sample => sample.abs() <= 1.0) and samples.any(sample => sample > 0.5)

  synth.sing([])
  _ = record(edit synth, 0.2)
  expect record(edit synth, 0.1).all(sample => sample == 0.0)
}
