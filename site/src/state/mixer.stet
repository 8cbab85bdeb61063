// Keeps the speaker playing whichever voices the page wants.
import ./pair
import ./performance
import ./speaker { Speaker }

pub var has_failed = false

live voices = performance.voices + pair.voices

// A chord under a pair would sway the answer.
tested claim performance.voices.is_empty() or pair.voices.is_empty()

pub action wake() {
  restart if running

  _ = await get_ready()
}

pub fn get_ready() -> Bool {
  @has_failed = await Speaker.wake() is not :ready
  not @has_failed
}

task feed_speaker {
  restart on @voices

  Speaker.sing(@voices)
}
