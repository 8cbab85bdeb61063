import test_tabs { BrowserTab, css, open_tab, wait }
import ../helpers { anas_link, hear_pair, open_listen, open_page, sounding }
import ../rules/synth { Voice }

// It gives no answer until the test sets one.
data SlowSpeaker { answer: Speaker.wake = :timed_out }

SlowSpeaker is Speaker {
  fn wake(self) -> Speaker.wake { @answer }
  fn sing(self, _voices: [Voice]) {}
  fn stretch(self) -> Int? {
    if @answer is :ready { 0 } else { none }
  }
}

with test_tabs, Speaker = SlowSpeaker {}

fn is_warning(tab: BrowserTab) -> Bool {
  tab.count(css(".alert"), showing: "The sound couldn't start.") == 1
}

// The press that's meant has just been made.
fn expect_warning_in_five_seconds(tab: BrowserTab) {
  wait(4800ms)
  expect not is_warning(tab)
  wait(400ms)
  expect is_warning(tab)
}

test "any press that gets no sound in five seconds warns, until the sound starts" {
  set_time_limit(120s)
  tab = open_page()
  match each("button", "key", "mouse", "round", "comparison") {
    "button" => tab.click(each("Start the sound", "Step up", "Climb twelve steps", "The Quartet"))
    "key" => tab.key_down(each("up", "left", "q"))
    "mouse" => {
      tab.hover(each(css(".pole"), "Rising: fifth"))
      tab.pointer_down()
    }
    "round" => for button in ["Listen", "Start a round"] { tab.click(button) }
    else => {
      for id in 1..=2 { tab.visit(anas_link(id: id)) }
      tab.click("Play C to F♯")
    }
  }

  expect_warning_in_five_seconds(tab)
  wait(10s)
  expect is_warning(tab)
  Speaker.answer = :ready
  wait(200ms)
  expect not is_warning(tab)
}

type Meanwhile = step | harmony | escape | play | compare | listen
type FourSeconds = List<Meanwhile> where it.size <= 4

test "nothing that's done meanwhile puts off the warning" (later: FourSeconds) {
  set_time_limit(120s)
  tab = open_page()
  tab.click("Start the sound")
  for deed in later {
    wait(1s)
    match deed {
      :step => tab.press("up")
      :harmony => tab.press("q")
      :escape => tab.press("escape")
      :play => tab.click("Play")
      :compare => tab.click("Compare")
      :listen => {
        tab.click("Listen")
        tab.click(
          if tab.count(css("#progress")) == 0 {
            "Start a round"
          } else {
            css(".question .row > :first-child")
          }
        )
      }
    }
  }

  wait(1s * (4 - later.size) + 500ms)
  expect not is_warning(tab)
  wait(700ms)
  expect is_warning(tab) and tab.count(css("h2", text: "Listen…")) == 0
}

test "a sound that starts within five seconds plays the pair, and brings no warning" {
  tab = open_listen()
  tab.click("Start a round")
  wait(each(1500ms, 4700ms))
  Speaker.answer = :ready
  _ = hear_pair()
  wait(5s)
  expect tab.is_enabled("It went up") and not is_warning(tab)
}

test "a pair that has given up waits for another press, which gets its own five seconds" {
  tab = open_listen()
  tab.click("Start a round")
  expect_warning_in_five_seconds(tab)
  expect tab.is_visible("Ready when you are.")
  tab.click("Play the pair")
  wait(4800ms)
  expect tab.is_visible("Listen…") and is_warning(tab)
  wait(400ms)
  expect tab.is_visible("Ready when you are.") and is_warning(tab)

  Speaker.answer = :ready
  wait(5s)
  expect Speaker.sing.calls.all(call => call.args.voices.is_empty())
  expect tab.is_visible("Ready when you are.") and tab.is_disabled("It went up")
  tab.click("Play the pair")
  _ = hear_pair()
  expect tab.is_enabled("It went up") and not is_warning(tab)
}

expect gesture_of(PointerEvent { pen: true }) == :touch

fn rest_finger(tab: BrowserTab, is_on_pole: Bool) {
  if is_on_pole { return tab.finger_down(css(".pole"), 0.0, 400.0) }
  tab.finger_down("Rising: fifth", 10.0, 10.0)
}

test "a finger brings no warning until it's lifted" {
  set_time_limit(120s)
  Speaker.answer = each(:timed_out, :unavailable)
  tab = open_page()
  rest_finger(tab, each(true, false))
  wait(8s)
  expect not is_warning(tab)
  tab.finger_up()
  if Speaker.answer is :timed_out { return expect_warning_in_five_seconds(tab) }
  expect is_warning(tab)
}

test "a resting finger doesn't hold back the warning for a press" {
  set_time_limit(120s)
  tab = open_page()
  is_finger_first = each(true, false)
  if is_finger_first { rest_finger(tab, true) }
  tab.press("q")
  if not is_finger_first { rest_finger(tab, true) }
  expect_warning_in_five_seconds(tab)
}

test "a finger still wakes a sound that needs no press" {
  set_time_limit(120s)
  Speaker.answer = :ready
  tab = open_page()
  rest_finger(tab, each(true, false))
  expect Speaker.wake.calls.size == 1 and not sounding().is_empty()
}
