// Where each voice has been in the last few seconds.
import ./ensemble { Ensemble, Part }
import ./pitch { Pitch, shortest_way }

pub const span_ms = 30_000
const spacing_ms = 150

data Point { at_ms: Int, pitch: Pitch }

// The lead has no part.
pub type Stroke { pub readonly part: Part?, points: List<Point>, is_open: Bool }

pub type Trail { now_ms: Int, pub readonly strokes: List<Stroke> }

pub fn Trail.new() -> Trail { Trail { now_ms: 0, strokes: [] } }

// The trail of a pole that has been turning at `speed` ticks a second, and has just reached C.
pub fn Trail.leading_in(speed: Int) -> Trail {
  var trail = Trail(), earlier = Ensemble()
  earlier.turn(-speed * span_ms / 1000)
  trail.record(earlier, 0)
  for _ in 0..span_ms / 1000 {
    earlier.turn(speed)
    trail.record(earlier, 1000)
  }

  trail
}

pub fn Trail.record(edit self, voices: Ensemble, elapsed_ms: Int) {
  @now_ms += elapsed_ms
  @extend(none, voices.lead)
  for harmony in voices.harmonies { @extend(harmony.part, harmony.pitch) }

  oldest_ms = @now_ms - span_ms
  for edit stroke in @strokes {
    if stroke.part is some(part) and not voices.has(part) { stroke.is_open = false }

    // One point stays beyond the edge, so that the line runs right up to it.
    while stroke.points.get(1) is some(next) and next.at_ms <= oldest_ms {
      _ = stroke.points.remove(0)
    }
  }

  @strokes.retain(stroke => stroke.points.any(point => point.at_ms > oldest_ms))
}

fn Trail.extend(edit self, part: Part?, pitch: Pitch) {
  point = Point { at_ms: @now_ms, pitch }
  index = @strokes.find_where(it => it.is_open and it.part == part) else {
    @strokes.push(Stroke { part, points: [point], is_open: true })
    return
  }

  // The newest point follows the voice until it's far enough from the one before.
  edit points = @strokes[index].points
  if points is [.., before, newest] and newest.at_ms - before.at_ms < spacing_ms {
    _ = points.pop()
  }

  points.push(point)
}

// An SVG path for a stroke's lowest tone, where x is milliseconds from now and y is ticks.
pub fn Trail.path(self, stroke: Stroke) -> Text {
  var last = stroke.points.first() else return ""
  var text = "M{last.at_ms - @now_ms} {last.pitch}"
  for point in stroke.points[1..] {
    (x, way) = (point.at_ms - @now_ms, shortest_way(last.pitch, point.pitch))
    text.add("L{x} {last.pitch + way}")

    // A line that leaves the octave at one edge comes in again at the other.
    if last.pitch + way != point.pitch { text.add("M{x} {point.pitch}") }
    last = point
  }

  text
}

test "a voice that's let go leaves a gap, and its stroke goes once it's out of sight" {
  part = Part { motion: :rise, interval: :fifth }
  var trail = Trail(), voices = Ensemble()
  for _ in 0..2 {
    voices.add(part)
    trail.record(voices, 100)
    voices.remove(part)
    trail.record(voices, 100)
  }

  expect trail.strokes[1..].map(it => trail.path(it)) == ["M-300 7000", "M-100 7000"]
  for _ in 0..4000 { trail.record(voices, 10) }
  expect trail.strokes.size == 1 and trail.strokes[0].points.size <= span_ms / spacing_ms + 2
}

test "a line that passes C goes on from the other edge" {
  var trail = Trail(), voices = Ensemble()
  for ticks in [500, -1000, -1000] {
    voices.turn(ticks)
    trail.record(voices, 200)
  }

  expect trail.path(trail.strokes[0]) == "M-400 500L-200 -500M-200 11500L0 10500"
}
