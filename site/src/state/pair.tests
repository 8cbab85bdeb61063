import test_tabs { wait }
import ../helpers { hear_pair, open_listen, sounding }

// The browser suspends this speaker for a while, as for a phone call. `call_at` counts from when
// the speaker has loaded.
data BusySpeaker { made: Moment, load_time: Duration, call_at: Duration, call_length: Duration }

fn BusySpeaker.since_call(self) -> Duration { Clock.now() - @made - @load_time - @call_at }

fn BusySpeaker.is_suspended(self) -> Bool { 0s <= @since_call() < @call_length }

BusySpeaker is Speaker {
  // A fake's `:timed_out` means "not yet".
  fn wake(self) -> Speaker.wake {
    if Clock.now() < @made + @load_time { :timed_out } else { :ready }
  }

  fn sing(self, _voices: [Voice]) {}
  fn stretch(self) -> Int? {
    if @is_suspended() { return none }
    if @since_call() < 0s { 0 } else { 1 }
  }
}

// The pause lasts until 1.2 s, the first note until 1.7 s, and the second from 1.8 s to 2.3 s.
fn any_busy_speaker() -> BusySpeaker {
  BusySpeaker {
    made: Clock.now(),
    load_time: each(0s, 1500ms),
    call_at: each(-1s, 500ms, 1400ms, 1750ms, 2200ms, 2500ms),
    call_length: each(200ms, 2500ms, 5s),
  }
}

test "a pair can be answered only if both notes sounded, whenever a call comes"
    with test_tabs, Speaker = any_busy_speaker() {
  set_time_limit(120s)
  tab = open_listen()
  tab.click("Start a round")
  var heard = Set<Text>(), is_any_lost = false
  while tab.is_visible("Listen…") {
    for note in sounding() {
      if Speaker.is_suspended() { is_any_lost = true } else { heard.add(note) }
    }

    wait(50ms)
  }

  if tab.is_enabled("It went up") {
    expect heard.size == 2 and not is_any_lost
  } else {
    // Only a call that overlaps the pair may cost a second hearing.
    expect Speaker.call_at < 2300ms and Speaker.call_at + Speaker.call_length > 0s
    tab.press("up")
    expect tab.is_visible("Ready when you are.") and tab.is_visible("Pair 1 of 12")
    wait(10s)
    tab.click("Play the pair")
    _ = hear_pair()
  }

  tab.press("up")
  expect tab.is_visible("Pair 2 of 12")
}
