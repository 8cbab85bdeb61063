import test_tabs { BrowserTab, css, open_tab, wait }
import ../helpers { FakeSpeaker, sounding, voices }
import ../rules/pitch { shortest_way }
import ../state/speaker { Speaker }

with test_tabs, Speaker = FakeSpeaker {}

const the_pole = css(".pole")

fn odometer(tab: BrowserTab) -> Text { tab.texts(css("#odometer")).join("") }

fn front_note(tab: BrowserTab) -> Text { tab.texts(css(".engraving.front")).join("") }

fn spin(tab: BrowserTab) -> Text { tab.texts(css("#speed")).join("") }

fn open_still() -> BrowserTab {
  tab = open_tab("/")
  tab.type("Spin", "0")
  tab.set_frame_rate(10)

  // A pointer lands on whole pixels, and in this window a pixel is one of the drawing's units.
  tab.resize(1280, 786)
  tab
}

test "the pole turns at the speed that it says" {
  tab = open_tab("/")
  expect spin(tab) == "up 1 semitone a second"
  wait(4s)
  expect front_note(tab) == "E"
  tab.type("Spin", "-2500")
  expect spin(tab) == "down 2.5 semitones a second"
  wait(2s)
  expect front_note(tab) == "B"
}

test "a slow spin is no faster on a fast screen" {
  set_time_limit(120s)
  tab = open_tab("/")
  tab.set_frame_rate(165)
  tab.type("Spin", "250")
  wait(9s)
  expect front_note(tab) == "D"
}

test "the pole and its harmonies keep their speeds on any screen" (frames: u8, steps: i8) {
  set_time_limit(10m)
  (rate, speed) = (20 + Int(frames), 250 * (Int(steps) % 25))
  tab = open_tab("/")
  tab.set_frame_rate(rate)
  tab.type("Spin", "{speed}")
  for key in ["r", "v"] { tab.key_down(key) }
  wait(50ms)
  before = voices()
  wait(200ms)

  // The rising harmony moves by a tick a millisecond, so it tells how long the frames took.
  [lead, rise, fall] = List.filled_by(3, i => shortest_way(before[i].pitch, voices()[i].pitch))
    else panic("there are three")
  expect (rise - 200).abs() <= 1000 / rate + 1 and fall == -rise
  expect (1000 * lead - speed * rise).abs() < 1000
}

test "a drag to the right or upward climbs, and the stripes keep up with it" {
  tab = open_still()
  tab.point_at(the_pole, -52.0, 400.0)
  tab.pointer_down()
  tab.point_at(the_pole, -52.0, 270.0)
  expect front_note(tab) == "F♯"
  expect tab.attribute(css(".stripes"), "transform") == "translate(0 30.0)"
  tab.point_at(the_pole, 52.0, 270.0)
  expect front_note(tab) == "A"

  wait(300ms)
  tab.pointer_up()
  wait(2s)
  expect front_note(tab) == "A" and spin(tab) == "still"
}

test "a flick keeps the pole spinning until it's caught" {
  tab = open_still()
  tab.point_at(the_pole, 20.0, 400.0)
  tab.pointer_down()
  tab.point_at(the_pole, -8.0, 400.0)
  tab.pointer_up()
  wait(3s)
  expect spin(tab) == "down 2 semitones a second"
  tab.pointer_down()
  expect spin(tab) == "still"
}

test "a touch that's interrupted lets go of the pole without flicking it" {
  tab = open_still()
  tab.finger_down(the_pole, -40.0, 400.0)
  tab.finger_move(the_pole, 40.0, 400.0)
  expect tab.count(css(".pole.held")) == 1
  tab.cancel_touch()
  expect tab.count(css(".pole.held")) == 0 and spin(tab) == "still"
}

test "the page is silent until it's asked, and while it's hidden" {
  tab = open_tab("/")
  wait(2s)
  expect sounding() == []
  tab.click("Start the sound")
  wait(2s)
  expect sounding() == ["E"]
  tab.hide()
  expect sounding() == []
  tab.show()
  expect sounding() == ["E"]
  tab.click("Stop the sound")
  expect sounding() == []
}

test "a browser that can't make the sound says so, and can try again" {
  Speaker.wake.answer_next(:unavailable)
  tab = open_tab("/")
  tab.click("Start the sound")
  expect tab.has_text(css(".alert"), "The sound couldn't start.")
  tab.click("Stop the sound")
  tab.click("Start the sound")
  expect sounding() == ["C"] and tab.count(css(".alert")) == 0
}

test "twelve steps bring back exactly the sound that they began with" {
  tab = open_tab("/")
  wait(300ms)
  tab.click("Step up")
  start = voices()
  way = each("Step up", "Step down")
  for count in 1..=12 {
    tab.click(way)
    wait(100ms)
    expect (voices() == start) == (count == 12)
  }
}

test "the walk counts its twelve steps, even if it's started twice" {
  tab = open_tab("/")
  tab.click("Climb twelve steps")
  wait(1s)
  tab.click("Climb twelve steps")
  start = voices()
  wait(1500ms)
  expect odometer(tab) == "Step 3 of 12" and sounding() == ["F"]
  wait(10s)
  expect odometer(tab) == "Twelve steps up, and the pole is back at exactly the same mix of tones."
  expect voices() == start
}

test "moving the pole ends the walk" {
  tab = open_tab("/")
  tab.click("Climb twelve steps")
  wait(1s)
  tab.click("Step down")
  wait(2s)
  expect odometer(tab) == "Up 1 semitone so far, and no higher."
}

test "a hand that was on the pole before the walk began ends it by dragging" {
  tab = open_still()
  tab.point_at(the_pole, 0.0, 400.0)
  tab.pointer_down()
  tab.press_in("Climb twelve steps", "enter")
  wait(1s)
  tab.point_at(the_pole, 0.0, 324.0)  // Three and a half semitones.
  wait(6s)
  expect odometer(tab) == "Up 5 semitones so far, and no higher."
}

test "the odometer counts octaves and semitones in either direction" {
  tab = open_tab("/")
  tab.type("Spin", "6000")
  wait(4600ms)
  expect odometer(tab) == "Up 2 octaves and 3 semitones so far, and no higher."
  tab.type("Spin", "-5000")
  wait(8s)
  expect odometer(tab) == "Down 1 octave so far, and no lower."
}

test "a house special replaces the chord and the spin" {
  tab = open_tab("/")
  tab.click("The Quartet")
  expect sounding() == ["C", "E", "G", "A♯"] and tab.is_checked("Latch keys")
  tab.click("The Long Fade")
  expect sounding() == ["C", "D♯", "G"] and spin(tab) == "down 0.75 semitones a second"
}
