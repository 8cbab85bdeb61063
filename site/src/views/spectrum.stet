// A picture of every tone that's sounding, and of where it has been. It gives the trick away.
import ../rules/ensemble { Part }
import ../rules/mix { Height, bell_width }
import ../rules/pitch { Pitch, octave }
import ../rules/trail
import ../state/performance

// How far across the picture the present is, in percent. The bell has most of the rest.
const now_x = 84.0
const bell_depth = 14.0

const bell_heights: List<Height> = List.filled_by(37, i => i * bell_width / 36)

const bell_outline =
  bell_heights.map(height => "{x_of(mix.level_at(height))},{y_of(height)}").join(" ")

fn loudness(level: Int) -> F64 { F64(level) / F64(mix.peak_level) }
fn x_of(level: Int) -> F64 { (now_x + bell_depth * loudness(level)).round_to(2) }
fn y_of(height: Int) -> F64 { (100.0 - 100.0 * F64(height) / F64(bell_width)).round_to(2) }

pub view Spectrum() {
  <svg
    class="spectrum"
    class.silent={not performance.is_sounding}
    role="img"
    aria-label="Each voice's nine tones, sliding under a bell of loudness that stays still"
  >
    <Trails/>
    <Shade/>
    <svg viewBox="0 0 100 100" preserveAspectRatio="none">
      <polygon class="bell" points={bell_outline}/>
    </svg>
    for harmony in performance.ensemble.harmonies {
      <Levels part={harmony.part} pitch={harmony.pitch}/>
    }
    <Levels part={none} pitch={performance.ensemble.lead}/>
    <text x="12" y="19">"High tones"</text>
    <text x="12" y="100%" dy="-10">"Low tones"</text>
    <text x="100%" y="100%" dx="-12" dy="-10" text-anchor="end">"Loudness"</text>
  </svg>
}

fn voice_name(part: Part?) -> Text { part?.motion.name else "lead" }

view Trails() {
  <svg
    width="{now_x}%"
    viewBox="{-trail.span_ms} {-bell_width} {trail.span_ms} {bell_width}"
    preserveAspectRatio="none"
  >
    <defs>
      <g id="lowest-octave">
        for i, stroke in performance.history.strokes key i {
          <path
            class="stroke voice-{voice_name(stroke.part)}"
            d={performance.history.path(stroke)}
          />
        }
      </g>
    </defs>
    for i in 0..mix.tone_count {
      <use href="#lowest-octave" transform="scale(1 -1)" y={i * octave}/>
    }
  </svg>
}

// This dims the trails where they're quiet.
view Shade() {
  <linearGradient id="quiet" x2="0" y2="1">
    for height in reverse bell_heights {
      <stop offset="{y_of(height)}%" stop-opacity={1.0 - loudness(mix.level_at(height)).pow(0.8)}/>
    }
  </linearGradient>
  <rect width="100%" height="100%" fill="url(#quiet)"/>
}

view Levels(part: Part?, pitch: Pitch) {
  <g class="levels voice-{voice_name(part)}">
    for i, tone in mix.tones(pitch) key i {
      <line
        x1="{now_x}%"
        x2="{x_of(tone.level)}%"
        y1="{y_of(tone.height)}%"
        y2="{y_of(tone.height)}%"
      />
    }
  </g>
}
