import test_tabs { BrowserTab, css, open_tab, wait }
import ../helpers { FakeSpeaker, sounding }
import ../state/speaker { Speaker }

with test_tabs, Speaker = FakeSpeaker {}

const the_pole = css(".pole")

fn front_note(tab: BrowserTab) -> Text { tab.texts(css(".engraving.front")).join("") }

fn spin(tab: BrowserTab) -> Text { tab.texts(css("#speed")).join("") }

fn open_still() -> BrowserTab {
  tab = open_tab("/")
  tab.type("Spin", "0")
  tab.set_frame_rate(10)

  // A pointer lands on whole pixels, and in this window a pixel is one of the drawing's units.
  tab.resize(1280, 786)
  tab
}

test "the pole turns at the speed that it says" {
  tab = open_tab("/")
  expect spin(tab) == "up 1 semitone a second"
  wait(4s)
  expect front_note(tab) == "E"
  tab.type("Spin", "-2500")
  expect spin(tab) == "down 2.5 semitones a second"
  wait(2s)
  expect front_note(tab) == "B"
}

test "a drag to the right or upward climbs, and the stripes keep up with it" {
  tab = open_still()
  tab.point_at(the_pole, -52.0, 400.0)
  tab.pointer_down()
  tab.point_at(the_pole, -52.0, 270.0)
  expect front_note(tab) == "F♯"
  expect tab.attribute(css(".stripes"), "transform") == "translate(0 30.0)"
  tab.point_at(the_pole, 52.0, 270.0)
  expect front_note(tab) == "A"

  wait(300ms)
  tab.pointer_up()
  wait(2s)
  expect front_note(tab) == "A" and spin(tab) == "still"
}

test "a flick keeps the pole spinning until it's caught" {
  tab = open_still()
  tab.point_at(the_pole, 20.0, 400.0)
  tab.pointer_down()
  tab.point_at(the_pole, -8.0, 400.0)
  tab.pointer_up()
  wait(3s)
  expect spin(tab) == "down 2 semitones a second"
  tab.pointer_down()
  expect spin(tab) == "still"
}

test "a touch that's interrupted lets go of the pole without flicking it" {
  tab = open_still()
  tab.finger_down(the_pole, -40.0, 400.0)
  tab.finger_move(the_pole, 40.0, 400.0)
  expect tab.count(css(".pole.held")) == 1
  tab.cancel_touch()
  expect tab.count(css(".pole.held")) == 0 and spin(tab) == "still"
}

test "the page is silent until it's asked, and while it's hidden" {
  tab = open_tab("/")
  wait(2s)
  expect sounding() == []
  tab.click("Start the sound")
  wait(2s)
  expect sounding() == ["E"]
  tab.hide()
  expect sounding() == []
  tab.show()
  expect sounding() == ["E"]
  tab.click("Stop the sound")
  expect sounding() == []
}

test "a browser that can't make the sound says so, and can try again" {
  Speaker.wake.answer_next(:unavailable)
  tab = open_tab("/")
  tab.click("Start the sound")
  expect tab.has_text(css(".alert"), "The sound couldn't start.")
  tab.click("Stop the sound")
  tab.click("Start the sound")
  expect sounding() == ["C"] and tab.count(css(".alert")) == 0
}
