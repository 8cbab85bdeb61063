// The screen on which the pole is played.
import icons { Icon }
import ../rules/pitch { semitone }
import ../state/keys
import ../state/performance
import ./keyboard { Keyboard }
import ./pole { Pole }

pub view Play() {
  <div class="stage">
    <div class="stand"><Instrument/></div>
    <div class="beside stack">
      <hgroup>
        <h2>"Always rising, never higher"</h2>
        <p class="muted">"Drag the pole right or up to climb. Flick it, and it spins forever."</p>
      </hgroup>
      <SoundButton/>
    </div>
    <div class="under stack">
      <Motor/>
      <Keyboard/>
    </div>
  </div>
}

fn hush() {
  keys.release_all()
  performance.stop_sound()
}

view Instrument() {
  <Pole
    turn={performance.ensemble.lead}
    is_lit={performance.is_sounding}
    shows_notes={true}
    on.grab={performance.grab()}
    on.twist={performance.twist(value)}
    on.release={performance.flick(value)}
  />
}

view SoundButton() {
  <button
    class.primary={not performance.is_sounding}
    data-allow-double-press=""
    on.click={if performance.is_sounding { hush() } else { performance.start_sound() }}
  >
    if performance.is_sounding {
      <Icon name={icons.square}/>
      "Stop the sound"
    } else {
      <Icon name={icons.volume_2}/>
      "Start the sound"
    }
  </button>
}

view Motor() {
  <label class="spin">
    <span>"Spin: " <span id="speed">{describe_speed(performance.speed)}</span></span>
    <input
      type="range"
      aria-label="Spin"
      aria-valuetext={describe_speed(performance.speed)}
      min={-performance.top_speed}
      max={performance.top_speed}
      step={performance.speed_step}
      value={performance.speed}
      on.input={performance.set_speed(value)}
    />
  </label>
}

fn describe_speed(speed: Int) -> Text {
  if speed == 0 { return "still" }
  way = if speed > 0 { "up" } else { "down" }
  unit = if speed.abs() == semitone { "semitone" } else { "semitones" }
  "{way} {F64(speed.abs()) / F64(semitone)} {unit} a second"
}
