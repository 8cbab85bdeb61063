// The barber's pole, which can be dragged round. One whole turn is an octave.
import math { pi, tau }
import ../rules/grip { Grip }
import ../rules/pitch { Pitch, note_name, octave }
import ../state/mixer { Gesture, gesture_of }

const width = 220.0
const radius = 66.0
const glass_top = 160.0
const glass_height = 400.0
const collar_radius = 80.0

// How far the stripes seem to climb in one turn.
const climb = 260.0
const stripe_outline = outline_stripe()

// `on.twist` gives ticks, and `on.release` gives ticks a second.
// `on.slip` means that the browser took the pointer away.
pub view Pole(
  turn: Pitch,
  is_lit: Bool,
  shows_notes: Bool,
  on.grab: Gesture,
  on.twist: Int,
  on.release: F64,
  on.slip,
) {
  var grip: Grip? = none

  fn take_hold(event: PointerEvent) {
    if event.button != 0 { return }
    @grip = Grip(event.id)
    on.grab(gesture_of(event))
  }

  fn drag(event: PointerEvent) {
    if edit @grip is some(grip) and grip.pointer == event.id {
      ticks = ticks_dragged(event)
      grip.move(ticks, event.time_stamp)
      on.twist(ticks)
    }
  }

  fn let_go(event: PointerEvent) -> Grip? {
    if @grip?.pointer == event.id { @grip.take() } else { none }
  }

  <svg
    class="pole"
    class.lit={is_lit}
    class.held={@grip is not none}
    viewBox="{-width / 2.0} 0 {width} 680"
    role="img"
    aria-label="A barber's pole to twist"
    on.pointerdown={take_hold(event)}
    on.pointermove={drag(event)}
    on.pointerup={if let_go(event) is some(ended) { on.release(ended.speed(event.time_stamp)) }}
    on.pointercancel={if let_go(event) is not none { on.slip() }}
  >
    <Paints/>
    <circle class="halo" cy="64" r="150" fill="url(#halo)"/>
    <circle cy="64" r="50" fill="url(#globe)"/>
    <circle class="bulb" cy="64" r="50" fill="url(#bulb)"/>
    <Glass turn={turn}/>
    <Fittings/>
    <Collar turn={turn} shows_notes={shows_notes}/>
  </svg>
}

// The stripes stay under the pointer, whether it moves across the pole or along it.
fn ticks_dragged(event: PointerEvent) -> Int {
  turns = (event.dx / (tau * radius) - event.dy / climb) * width / event.width
  (turns * F64(octave)).round().to_int_clamped()
}

// The near half of a helix. Turning a helix looks just the same as sliding it along.
fn outline_stripe() -> Text {
  angles = List.filled_by(25, i => (F64(i) / 24.0 - 0.5) * pi)
  upper = angles.map(angle => helix_point(angle, 0.0))
  lower = angles.reversed().map(angle => helix_point(angle, climb / 4.0))
  "M {upper.join(" ")} {lower.join(" ")} Z"
}

fn helix_point(angle: F64, drop: F64) -> Text {
  "{(radius * angle.sin()).to_fixed(1)},{(drop + climb * angle / tau).to_fixed(1)}"
}

fn climbed_by(turn: Pitch) -> F64 { climb * F64(turn) / F64(octave) }

view Glass(turn: Pitch) {
  <clipPath id="glass"><Pane fill="white"/></clipPath>
  <Pane fill="#f9f2e3"/>
  <g clip-path="url(#glass)">
    <g class="stripes" transform="translate(0 {(glass_top - climbed_by(turn)).to_fixed(1)})">
      for i in -1..6 {
        <path
          d={stripe_outline}
          fill={if i % 2 == 0 { "#d8352f" } else { "#2257b8" }}
          transform="translate(0 {F64(i) * climb / 2.0})"
        />
      }
    </g>
  </g>
  <Pane fill="url(#shine)"/>
}

view Pane(...rect) {
  <rect x={-radius} y={glass_top} width={2.0 * radius} height={glass_height} .../>
}

view Fittings() {
  <g class="fittings" fill="url(#brass)">
    <path d="M -74 144 Q -68 116 -30 112 H 30 Q 68 116 74 144 Z"/>
    <rect x="-34" y="102" width="68" height="12" rx="5"/>
    <rect x="-80" y="142" width="160" height="20" rx="7"/>
    <circle cy="664" r="13"/>
    <path d="M -74 608 Q -64 648 -18 654 H 18 Q 64 648 74 608 Z"/>
    <rect x={-collar_radius} y="564" width={2.0 * collar_radius} height="40"/>
    <rect x="-84" y="557" width="168" height="10" rx="5"/>
    <rect x="-84" y="601" width="168" height="10" rx="5"/>
  </g>
}

// The twelve notes are engraved round the collar, and the one that's sounding faces the front.
view Collar(turn: Pitch, shows_notes: Bool) {
  for note in 0..12 {
    angle = tau * F64(pitch.shortest_way(pitch.of_note(note), turn)) / F64(octave)
    if angle.cos() < 0.1 { continue }
    x = collar_radius * angle.sin()
    <text
      class="engraving"
      class.front={note == pitch.nearest_note(turn)}
      transform="translate({x.to_fixed(1)} 592) scale({angle.cos().to_fixed(3)} 1)"
    >
      if shows_notes { {note_name(note)} } else { "•" }
    </text>
  }
}

view Paints() {
  <defs>
    <linearGradient id="brass">
      <stop offset="0" stop-color="#4d3512"/>
      <stop offset="0.18" stop-color="#c9993f"/>
      <stop offset="0.32" stop-color="#fff0bd"/>
      <stop offset="0.5" stop-color="#e2b866"/>
      <stop offset="0.8" stop-color="#94691f"/>
      <stop offset="0.92" stop-color="#b88d3d"/>
      <stop offset="1" stop-color="#3d2a0e"/>
    </linearGradient>
    <linearGradient id="shine">
      <stop offset="0" stop-color="#04090b" stop-opacity="0.75"/>
      <stop offset="0.16" stop-color="#04090b" stop-opacity="0.08"/>
      <stop offset="0.22" stop-color="white" stop-opacity="0.05"/>
      <stop offset="0.28" stop-color="white" stop-opacity="0.55"/>
      <stop offset="0.36" stop-color="white" stop-opacity="0.05"/>
      <stop offset="0.6" stop-color="#04090b" stop-opacity="0.03"/>
      <stop offset="0.86" stop-color="#04090b" stop-opacity="0.35"/>
      <stop offset="1" stop-color="#04090b" stop-opacity="0.8"/>
    </linearGradient>
    <radialGradient id="globe" cx="0.38" cy="0.32" r="0.75">
      <stop offset="0" stop-color="#c5cbc4"/>
      <stop offset="1" stop-color="#46565a"/>
    </radialGradient>
    <radialGradient id="bulb">
      <stop offset="0.3" stop-color="#fffdf4"/>
      <stop offset="1" stop-color="#ffdc94"/>
    </radialGradient>
    <radialGradient id="halo">
      <stop offset="0.3" stop-color="#ffd98a" stop-opacity="0.5"/>
      <stop offset="0.55" stop-color="#ffd98a" stop-opacity="0.13"/>
      <stop offset="1" stop-color="#ffd98a" stop-opacity="0"/>
    </radialGradient>
  </defs>
}
