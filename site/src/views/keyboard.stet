// The harmony keys, in the same three rows as on a computer's keyboard.
import ../rules/ensemble { Interval, Motion, Part }
import ../state/keys
import ../state/mixer { gesture_of }

table row_title(motion: Motion) -> Str {
  :rise   => "Rising"
  :follow => "With the pole"
  :fall   => "Falling"
}

pub fn key_down(event: KeyEvent) {
  // A Mac doesn't report the keys that are let go while Command is down.
  if event.meta { return keys.lift_fingers() }
  if event.ctrl or event.alt or event.in_text_field { return }
  part = keys.part_for(event.code) else return
  event.prevent_default()
  if not event.repeat { keys.press(part, :keyboard) }
}

pub fn key_up(event: KeyEvent) {
  if keys.part_for(event.code) is some(part) { keys.release(part, :keyboard) }
}

pub view Keyboard() {
  <section class="keyboard" aria-label="Harmonies">
    <header>
      <p>
        <strong>"Hold keys to add harmonies."</strong> <span class="muted">
          " Each enters at its interval above the pole."
        </span>
      </p>
      <label>
        <input
          type="checkbox"
          role="switch"
          checked={keys.is_latching}
          on.change={keys.set_latching(checked)}
        />
        "Latch keys"
      </label>
    </header>
    for motion in Motion.all {
      <div class="keys voice-{motion.name}">
        <span class="title">{row_title(motion)}</span>
        for interval in Interval.all { <HarmonyKey part={Part { motion, interval }}/> }
      </div>
    }
  </section>
}

// Enter and a screen reader give a click that can't be held, so that latches the key.
view HarmonyKey(part: Part) {
  // With `on.pointermove`, even an empty one, Stet has the button follow a pointer that slides off
  // it. Otherwise it would miss `on.pointerup`, and the key would stay down.
  <button
    class="plain key"
    aria-label="{row_title(part.motion)}: {part.interval.label}"
    aria-keyshortcuts="{keys.letter(part)}"
    aria-pressed={keys.is_down(part)}
    on.pointerdown={
      if event.button == 0 {
        keys.press(part, :pointer(event.id), gesture: gesture_of(event))
      }
    }
    on.pointermove={}
    on.pointerup={keys.release(part, :pointer(event.id))}
    on.pointercancel={keys.release(part, :pointer(event.id))}
    on.click={if event.click_count == 0 { keys.press(part, :latch) }}
    on.contextmenu={event.prevent_default()}
  >
    <span class="letter">"{keys.letter(part)}"</span>
    <span class="interval">{part.interval.label}</span>
    <span class="figure">{part.interval.short_label}</span>
  </button>
}
