test "an A is made of the A in every octave" {
  expect tones(9000).map(it => hertz(it.height).to_fixed(1))
    == ["27.5", "55.0", "110.0", "220.0", "440.0", "880.0", "1760.0", "3520.0", "7040.0"]
}

test "the levels of a C rise and fall as a bell" {
  expect tones(0).map(it => it.level * 54 / total_level) == [0, 1, 4, 9, 13, 13, 9, 4, 1]
}

test "no tone's level jumps as B turns into C" {
  (before, after) = (tones(octave - 1), tones(0))
  for i in 1..tone_count {
    expect (after[i].level - before[i - 1].level).abs() < peak_level / 10_000
  }
}
