// The screen on which the pole is played.
import icons { Icon }
import ../rules/ensemble { Interval, Motion, Part }
import ../rules/pitch { semitone }
import ../state/keys
import ../state/performance
import ../state/screens
import ./keyboard { Keyboard }
import ./pole { Pole }
import ./spectrum { Spectrum }

data Special { key name: Text, speed: Int, motion: Motion, chord: List<Interval> }

const specials: List<Special> = [
  Special {
    name: "The Quartet",
    speed: 1000,
    motion: :follow,
    chord: [:major_third, :fifth, :seventh],
  },
  Special { name: "The Long Fade", speed: -750, motion: :follow, chord: [:minor_third, :fifth] },
  Special { name: "The Scissors", speed: 1000, motion: :fall, chord: [:major_third, :fifth] },
  Special { name: "The Close Shave", speed: 4000, motion: :follow, chord: [:fifth] },
]

pub view Play() {
  <div class="stage">
    <div class="stand"><Instrument/></div>
    <div class="beside">
      <header>
        <hgroup>
          <h2>"Always rising, never higher"</h2>
          <p class="muted">"Drag the pole right or up to climb. Flick it, and it spins forever."</p>
        </hgroup>
        <SoundButton/>
      </header>
      <Spectrum/>
      <Odometer/>
    </div>
    <div class="under">
      <Motor/>
      <Keyboard/>
      <div class="specials">
        <span class="muted">"House specials"</span>
        for special in specials {
          <button class="small" on.click={serve(special)}>{special.name}</button>
        }
        <button class="link onward" on.click={screens.show(:listen)}>"Now test your ears →"</button>
      </div>
    </div>
  </div>
}

fn serve(special: Special) {
  keys.release_all()
  keys.set_latching(true)
  for interval in special.chord {
    keys.press(Part { motion: special.motion, interval }, :latch)
  }

  performance.set_speed(special.speed)
}

view Instrument() {
  <Pole
    turn={performance.ensemble.lead}
    is_lit={performance.is_sounding}
    shows_notes={true}
    on.grab={performance.grab(gesture: value)}
    on.twist={performance.twist(value)}
    on.release={performance.flick(value)}
  />
}

view SoundButton() {
  <button
    class="large"
    class.primary={not performance.is_sounding}
    data-allow-double-press=""
    on.click={if performance.is_sounding { screens.hush() } else { performance.start_sound() }}
  >
    if performance.is_sounding {
      <Icon name={icons.volume_x}/>
      "Stop the sound"
    } else {
      <Icon name={icons.volume_2}/>
      "Start the sound"
    }
  </button>
}

view Odometer() {
  <p id="odometer">
    match performance.steps_walked {
      some(12) => "Twelve steps up, and the pole is back at exactly the same mix of tones."
      some(count) => "Step {count} of 12"
      none => "{describe_climb(performance.ensemble.climbed / semitone)}"
    }
  </p>
}

fn describe_climb(semitones: Int) -> Text {
  if semitones == 0 { return "One turn of the pole is one octave." }
  (octaves, rest) = (semitones.abs() / 12, semitones.abs() % 12)
  var parts = List<Text>()
  if octaves > 0 { parts.push(octaves.with_noun("octave", "octaves")) }
  if rest > 0 { parts.push(rest.with_noun("semitone", "semitones")) }

  distance = parts.join(" and ")
  if semitones > 0 { return "Up {distance} so far, and no higher." }
  "Down {distance} so far, and no lower."
}

view Motor() {
  <div class="motor">
    <label>
      <span>
        "Spin: " <span id="speed" class="muted">{describe_speed(performance.speed)}</span>
      </span>
      <input
        type="range"
        aria-label="Spin"
        aria-valuetext={describe_speed(performance.speed)}
        min={-performance.top_speed}
        max={performance.top_speed}
        step={performance.speed_step}
        value={performance.speed}
        on.input={performance.set_speed(value)}
        on.keydown={if event.key.starts_with("Arrow") { event.stop_propagation() }}
      />
    </label>
    <button on.click={performance.step(:down)}><Icon name={icons.arrow_down}/>"Step down"</button>
    <button on.click={performance.step(:up)}><Icon name={icons.arrow_up}/>"Step up"</button>
    <button on.click={performance.start_walk()}>
      <Icon name={icons.footprints}/>"Climb twelve steps"
    </button>
  </div>
}

fn describe_speed(speed: Int) -> Text {
  if speed == 0 { return "still" }
  way = if speed > 0 { "up" } else { "down" }
  unit = if speed.abs() == semitone { "semitone" } else { "semitones" }
  "{way} {F64(speed.abs()) / F64(semitone)} {unit} a second"
}
