// The pole as an instrument.
import tab
import ../rules/ensemble { Ensemble, Part }
import ../rules/pace { Pace }
import ../rules/pitch { Direction, semitone }
import ../rules/synth { Voice }
import ../rules/trail { Trail }
import ./mixer { Gesture }
import ./screens

// Speeds are in ticks a second.
pub const top_speed = 6 * semitone
pub const speed_step = semitone / 4
const drift_speed = semitone

// A flick slows to this share of its speed, and keeps that forever.
const kept_share = 0.25
const settling_seconds = 0.3

pub var ensemble = Ensemble()
pub var is_sounding = false
pub var speed = if Window.matches_media("(prefers-reduced-motion: reduce)") { 0 } else { semitone }
pub var history = Trail.leading_in(@speed)

// How far `walk_octave` has come, until the pole is moved in some other way.
pub var steps_walked: Int? = none

// What's left of a flick, on top of the steady speed.
var surge = 0.0

var pole_pace = Pace()
var drift_pace = Pace()
var history_pace = Pace()

// A hidden tab gets no frames, so its voices would hang on one chord.
pub live voices: List<Voice> = if @is_sounding and tab.visible { @ensemble.voices() } else { [] }

pub fn start_sound(gesture: Gesture = :press) {
  mixer.wake(gesture: gesture)
  @is_sounding = true
}

pub fn stop_sound() { @is_sounding = false }

pub fn add_harmony(part: Part, gesture: Gesture) {
  start_sound(gesture: gesture)
  @ensemble.add(part)
}

pub fn remove_harmony(part: Part) { @ensemble.remove(part) }

pub fn set_speed(wanted: Int) {
  end_walk()
  @speed = wanted.clamp(-top_speed, top_speed)
  @surge = 0.0
}

pub fn grab(gesture: Gesture = :press) {
  start_sound(gesture: gesture)
  set_speed(0)
}

pub fn twist(ticks: Int) {
  end_walk()
  @ensemble.turn(ticks)
}

pub fn flick(flick_speed: F64) {
  steps = (flick_speed * kept_share / F64(speed_step)).round().to_int_clamped(-1000, 1000)
  set_speed(steps * speed_step)
  @surge = F64(@speed) / kept_share - F64(@speed)
}

pub fn step(direction: Direction) {
  grab()
  @ensemble.step(direction)
}

pub fn add_spin(direction: Direction) {
  start_sound()
  set_speed(@speed + direction.sign * speed_step)
}

pub fn start_walk() {
  grab()
  walk_octave()
}

fn end_walk() {
  walk_octave.stop()
  @steps_walked = none
}

action walk_octave() {
  restart if running

  @steps_walked = 0
  for count in 1..=12 {
    await sleep(450ms)
    @ensemble.step(:up)
    @steps_walked = count
  }
}

task run_motor {
  run while screens.current == :play

  var last_frame = await Window.next_frame()
  loop {
    now = await Window.next_frame()

    // A hidden tab gets no frames, so a long gap counts as a short one.
    advance(min(now - last_frame, 100.0) / 1000.0)
    last_frame = now
  }
}

fn advance(seconds: F64) {
  @surge *= (-seconds / settling_seconds).exp()
  pole_speed = @speed + @surge.round().to_int_clamped()
  microseconds = (seconds * 1e6).round().to_int_clamped(0, 1_000_000)
  @ensemble.turn(@pole_pace.advance(pole_speed, microseconds))
  @ensemble.drift(@drift_pace.advance(drift_speed, microseconds))
  @history.record(@ensemble, @history_pace.advance(1000, microseconds))
}
