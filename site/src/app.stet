import site
import widgets/dialog
import widgets/tabs
import ./rules/change { Change }
import ./rules/journal
import ./rules/roster { Roster }
import ./rules/round { Round }
import ./rules/synth { have_distinct_ids }
import ./state/ear_test
import ./state/inbox  // Its task opens links.
import ./state/listeners
import ./state/mixer
import ./state/pair
import ./state/performance
import ./state/presses
import ./state/saved
import ./state/screens { Screen }
import ./state/speaker { Speaker, WebAudio }
import ./views/commands
import ./views/compare { Compare }
import ./views/keyboard
import ./views/listen { Listen }
import ./views/notice_bars { NoticeBars }
import ./views/play { Play }

with Speaker = WebAudio {}

const config = site.Config { base: "./" }

claim before listeners.remove(_) { dialog.confirm returned true }

// The synthesizer's claims rely on this.
claim before Speaker.sing(voices) { have_distinct_ids(voices) }

// A pair is answered only once both of its own notes have played.
claim before ear_test.record(_, _) {
  pair.beat == :done and ear_test.sitting?.question() == pair.first
}

// Only the round that's being played is credited, and only to whoever began it.
claim before listeners.credit(finished) {
  ear_test.sitting is some(current) and finished.are_one_answer_after(current)
}

// Nobody answers a pair twice.
claim before ear_test.record(seat, _) { ear_test.sitting is some(current) and current.awaits(seat) }

// No key or twist answers a pair while the page asks whether to drop the round.
claim before ear_test.record(_, _) { not ear_test.drop.running }

// A pair is put off only when it could be answered, and while nobody has answered it.
claim before ear_test.ask_another() {
  pair.beat == :done
    and not ear_test.drop.running
    and ear_test.sitting is some(current)
    and current.question() == pair.first
    and current.can_put_off()
}

// A round's answers are let go only after a yes, or once they're credited or their listener has
// gone.
claim before ear_test.end() {
  if ear_test.sitting is some(current) {
    current.answer_count() == 0
      or dialog.confirm returned true
      or listeners.credit called
      or ear_test.is_orphaned
  }
}

// Nothing goes around the calls that remove, answer, put off and credit.
claim never uses Change.remove except [listeners.remove]
claim never uses Round.answer except [ear_test.record]
claim never uses Round.put_off except [ear_test.ask_another]
claim never uses Change.credit except [listeners.credit]
claim never uses Roster.add_rounds except [journal.replay]
claim never uses Roster.without except [journal.replay, saved.erase_from_original]

view Page() {
  <div
    class="shop dark"
    on.keydown={
      presses.key_down(event)
      commands.key_down(event)
    }
    on.keyup={keyboard.key_up(event)}
    on.pointerdown={presses.pointer_down(event)}
    on.pointerup={
      presses.pointer_up(event)

      // A browser may let a finger start the sound only as it's lifted.
      if performance.is_sounding { mixer.wake() }
    }
  >
    <header class="masthead">
      <h1>"The " <em>"Endless"</em> " Barber Pole"</h1>
      <tabs.Tabs
        id="screens"
        aria-label="Screens"
        items={Screen.all}
        selected={screens.current}
        on.select={screens.show(value)}
      >
        view label(screen) { {screen.title} }
      </tabs.Tabs>
      <commands.Help/>
    </header>
    if mixer.has_failed {
      <p class="alert danger" role="alert">
        "The sound couldn't start. Check your connection, and try again. "
        "It needs a recent browser, and an address that begins with https."
      </p>
    }
    <NoticeBars/>
    <main>
      <tabs.Panel id="screens">
        match screens.current {
          :play => <Play/>
          :listen => <Listen/>
          :compare => <Compare/>
        }
      </tabs.Panel>
    </main>
    <dialog.ConfirmDialog/>
  </div>
}
