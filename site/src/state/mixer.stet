// Keeps the speaker playing whichever voices the page wants.
import ./performance
import ./speaker { Speaker }

pub var has_failed = false

live voices = performance.voices

pub action wake() {
  restart if running

  @has_failed = await Speaker.wake() is not :ready
}

task feed_speaker {
  restart on @voices

  Speaker.sing(@voices)
}
