import ./mix
import ./pitch { Direction }

fn mixes(ensemble: Ensemble) -> List<List<mix.Tone>> {
  [mix.tones(ensemble.lead)] + ensemble.harmonies.map(it => mix.tones(it.pitch))
}

test "a harmony enters above the lead, and then goes its own way" {
  var ensemble = Ensemble()
  ensemble.turn(9000)
  for motion in Motion.all { ensemble.add(Part { motion, interval: :fifth }) }
  expect ensemble.harmonies.map(it => it.pitch) == [4000, 4000, 4000]

  ensemble.turn(-500)
  ensemble.drift(5000)
  expect ensemble.lead == 8500
  expect ensemble.harmonies.map(it => it.pitch) == [9000, 3500, 11_000]
}

test "twelve steps bring back a whole chord" (start: i32, parts: List<Part>, way: Direction) {
  var ensemble = Ensemble()
  ensemble.turn(start)
  for part in parts { ensemble.add(part) }
  before = mixes(ensemble)

  for _ in 0..12 {
    ensemble.turn(way.sign * semitone)
    ensemble.drift(semitone)
  }

  expect mixes(ensemble) == before
}
