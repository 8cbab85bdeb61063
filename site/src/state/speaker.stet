// The loudspeaker is a port, so that a page test can hear what the page plays.
import browser
import sound
import ../rules/synth { Synth, Voice }

// How long the sound gets to start.
pub const patience = 5s

pub port Speaker {
  // A browser lets sound start only during a press, and may suspend it later, as for a phone call.
  // So this is called at each press that asks for sound.
  wake() within forever -> ready | unavailable
  sing(voices: [Voice])

  // The number of the unbroken stretch of sound that's running now, or none if it isn't running.
  stretch() -> Int?
}

var context: AudioContext? = none
var is_loaded = false
var load_began = Clock.monotonic()
var load_patience = patience
var times_suspended = 0
var wanted: List<Voice> = []

pub data WebAudio {}

pub WebAudio is Speaker {
  fn wake(self) -> Speaker.wake {
    if await start() { :ready } else { :unavailable }
  }

  fn sing(self, voices: [Voice]) { want(voices) }
  fn stretch(self) -> Int? { current_stretch() }
}

fn want(voices: [Voice]) { @wanted = voices }

fn current_stretch() -> Int? {
  audio = try @context
  if @is_loaded and audio.state == :running { @times_suspended } else { none }
}

task count_suspensions {
  run while @is_loaded

  audio = @context else panic("the synthesizer was loaded into it")
  audio.on_statechange(_ => if audio.state != :running { @times_suspended += 1 })
}

fn start() -> Bool {
  drop_stalled_load()

  // Making a context takes a while, and a load has to be overdue by the time that the page warns.
  if not run_synth.running { @load_began = Clock.monotonic() }
  if @context is none and window.supports("AudioContext") {
    @context = AudioContext() catch _ { return false }
  }

  audio = @context else return false
  run_synth(audio)
  await audio.resume() catch _ { return false }
  await until @is_loaded or not run_synth.running
  @is_loaded
}

// Each load gets twice as long as the last, or steady presses would never let a slow one finish.
fn drop_stalled_load() {
  audio = @context else return
  if @is_loaded or Clock.monotonic() - @load_began < @load_patience { return }
  @load_patience *= 2
  run_synth.stop()
  discard(audio)
}

action run_synth(audio: AudioContext) {
  skip if running

  @is_loaded = false
  rate = audio.sample_rate
  var (node, kept) =
    await sound.keep(audio, () => Synth(rate), Synth.fill) else return discard(audio)
  node.connect(audio.destination)
  @is_loaded = true
  loop {
    voices = @wanted
    await kept.run((edit it) => it.sing(voices))
    await until @wanted != voices
  }
}

// A context never asks again for a script that it couldn't load, so the next try needs a new one.
action discard(audio: AudioContext) {
  overlap if running

  @context = none
  await audio.close() catch _ { return }
}
