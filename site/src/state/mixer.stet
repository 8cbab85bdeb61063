// Keeps the speaker playing whichever voices the page wants.
import ./pair
import ./performance
import ./speaker { Speaker, patience }

pub var has_failed = false

live voices = performance.voices + pair.voices

// A chord under a pair would sway the answer.
tested claim performance.voices.is_empty() or pair.voices.is_empty()

// A finger or a pen only touches until it's lifted, and a browser may allow no sound before then.
pub type Gesture = press | touch

pub fn gesture_of(pointer_down: PointerEvent) -> Gesture {
  if pointer_down.touch or pointer_down.pen { :touch } else { :press }
}

pub fn wake(gesture: Gesture = :press) {
  if gesture == :press { count_down() }
  wake_speaker()
}

pub fn get_ready() -> Bool {
  wake()
  await until not count_down.running
  not @has_failed
}

// This runs while a press waits for its sound. A later press doesn't put the warning off.
action count_down() {
  skip if running

  await sleep(patience)
  @has_failed = true
}

// This outlasts the countdown, so a sound that comes late still takes the warning away.
action wake_speaker() {
  restart if running

  is_ready = await Speaker.wake() is :ready
  if is_ready or count_down.running { @has_failed = not is_ready }
  count_down.stop()
}

task feed_speaker {
  restart on @voices

  Speaker.sing(@voices)
}
