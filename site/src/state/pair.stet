// Plays two notes that are half an octave apart.
import ../rules/pitch { Note, of_note, opposite }
import ../rules/synth { Voice }
import ./mixer
import ./speaker { Speaker }

// The pause lets the last sound fade from the ear, and the pole come to rest.
const test_pause = 1200ms
const note_length = 500ms
const gap = 100ms

pub type Beat = idle | waiting | first_note | between | second_note | done

pub var beat = Beat.idle
pub var first: Note = 0

// The notes have different ids, since a slide from one to the other would have a direction.
pub live voices: List<Voice> = match @beat {
  :first_note => [Voice { id: -1, pitch: of_note(@first) }]
  :second_note => [Voice { id: -2, pitch: of_note(opposite(@first)) }]
  else => []
}

pub action play(note: Note, pause: Duration = test_pause) {
  restart if running

  @first = note
  @beat = :waiting
  is_ready = await mixer.get_ready()
  stretch = Speaker.stretch()
  if not is_ready or stretch is none {
    @beat = :idle
    return
  }

  await sleep(pause)
  @beat = :first_note
  await sleep(note_length)
  @beat = :between
  await sleep(gap)
  @beat = :second_note
  await sleep(note_length)

  // These timers run on while the sound is suspended, so a note may have gone unheard.
  @beat = if Speaker.stretch() == stretch { :done } else { :idle }
}

// A page that the browser keeps for Back falls silent, though its audio context says it's running.
task stop_on_leaving {
  run while play.running

  await Window.wait_for(["pagehide"])
  stop()
}

pub fn stop() {
  play.stop()
  @beat = :idle
}
