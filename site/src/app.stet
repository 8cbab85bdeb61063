import ./state/mixer
import ./state/performance
import ./state/speaker { Speaker, WebAudio }
import ./views/keyboard
import ./views/play { Play }

with Speaker = WebAudio {}

view Page() {
  // A finger's touch doesn't count as a press until it's lifted.
  <div
    class="shop dark"
    on.keydown={keyboard.key_down(event)}
    on.keyup={keyboard.key_up(event)}
    on.pointerup={if performance.is_sounding { mixer.wake() }}
  >
    <header class="masthead">
      <h1>"The " <em>"Endless"</em> " Barber Pole"</h1>
    </header>
    if mixer.has_failed {
      <p class="alert danger" role="alert">
        "The sound couldn't start. It needs a recent browser, and an address that begins with https."
      </p>
    }
    <main><Play/></main>
  </div>
}
