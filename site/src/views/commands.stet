// The keyboard's shortcuts, and the help that lists them.
import icons { Icon }
import widgets/dialog
import widgets/shortcuts { Command }
import ../rules/pitch { Direction }
import ../rules/sitting { Seat }
import ../state/ear_test
import ../state/performance
import ../state/screens
import ./answer_pole
import ./keyboard
import ./seats

type Shortcut =
  | step(Direction)
  | spin(Direction)
  | answer(Direction)
  | answer_in(Seat, Direction)
  | replay
  | put_off
  | hush
  | help

live play_commands: List<Command<Shortcut>> = [
  Command { id: :step(:up), label: "Step up a semitone", keys: "up" },
  Command { id: :step(:down), label: "Step down a semitone", keys: "down" },
  Command { id: :spin(:up), label: "Add upward spin", keys: "right" },
  Command { id: :spin(:down), label: "Add downward spin", keys: "left" },
]

live solo_commands: List<Command<Shortcut>> = [
  Command { id: :answer(:up), label: "Answer that it went up", keys: "up" },
  Command { id: :answer(:down), label: "Answer that it went down", keys: "down" },
]

fn seat_commands() -> List<Command<Shortcut>> {
  var found = List<Command<Shortcut>>()
  for seat, listener in ear_test.players {
    for heard in Direction.all {
      label = "{listener.name}: it went {heard.name}"
      found.push(Command { id: :answer_in(seat, heard), label, keys: seats.key_for(seat, heard) })
    }
  }

  found
}

live round_commands: List<Command<Shortcut>> = (if ear_test.is_together {
  seat_commands()
} else {
  @solo_commands
})
  + [
    Command { id: :replay, label: "Hear the pair again", keys: "r" },
    Command { id: :put_off, label: "Ask me later", keys: "l" },
  ]

live common_commands: List<Command<Shortcut>> = [
  Command { id: :hush, label: "Silence", keys: "escape" },
  Command { id: :help, label: "Show this help", keys: "?" },
]

var key_reader = shortcuts.Listener()
var shows_help = false

live commands = match screens.current {
  :play => @play_commands + @common_commands
  :listen if ear_test.sitting is not none => @round_commands + @common_commands
  else => @common_commands
}

// On a keyboard that types another alphabet, W and S go by their position.
fn in_latin(event: KeyEvent) -> KeyEvent {
  // `size` counts bytes. An ASCII letter, such as the Z that a French keyboard has there, takes
  // one, and a letter of another alphabet takes more.
  is_foreign = event.key.size > 1
  match event.code {
    "KeyW" if is_foreign => KeyEvent { ..event, key: "w" }
    "KeyS" if is_foreign => KeyEvent { ..event, key: "s" }
    else => event
  }
}

pub fn key_down(event: KeyEvent) {
  if screens.current == :play { keyboard.key_down(event) }
  match @key_reader.press(in_latin(event), @commands) else return {
    :step(direction) => performance.step(direction)
    :spin(direction) => performance.add_spin(direction)
    // A key that's held would answer or put off every pair without anyone listening.
    :answer(heard) => if not event.repeat { answer_pole.answer(heard) }
    :answer_in(seat, heard) => if not event.repeat { seats.answer(seat, heard) }
    :put_off => if not event.repeat { ear_test.put_off() }
    :replay => ear_test.play_question()
    :hush => screens.hush()
    :help => @shows_help = true
  }
}

pub view Help() {
  <button class="ghost icon" aria-label="How it works" on.click={@shows_help = true}>
    <Icon name={icons.info}/>
  </button>
  if @shows_help {
    <dialog.Dialog aria-label="How it works" on.close={@shows_help = false}>
      <h2>"How it works"</h2>
      <p>
        "Each voice is a Shepard tone: nine pure tones, an octave apart, loud in the middle and "
        "silent at the ends. As it climbs, one fades out at the top and another fades in at the "
        "bottom. After twelve semitones it's the very same sound again."
      </p>
      <p>
        "So the notes lie on a circle, and half an octave is as far up as it is down. Diana Deutsch "
        "found that people hear a direction anyway, as if the circle had a top, and that they "
        "disagree about where it is. Speakers can move it too, so share one pair of headphones."
      </p>
      <shortcuts.Sheet commands={@commands}/>
      <footer><button on.click={@shows_help = false}>"Close"</button></footer>
    </dialog.Dialog>
  }
}
