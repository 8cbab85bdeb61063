import test_tabs { BrowserTab, css, wait }
import ../helpers { FakeSpeaker, hear_pair, open_listen, saved_text, sounding }
import ../state/speaker { Speaker }

with test_tabs, Speaker = FakeSpeaker {}

fn begin_twist(tab: BrowserTab, distance: F64) {
  tab.point_at(css(".pole"), 0.0, 400.0)
  tab.pointer_down()
  tab.point_at(css(".pole"), distance, 400.0)
}

test "a whole round can be answered by twisting, with right for up and left for down" {
  set_time_limit(120s)
  tab = open_listen()
  tab.click("Start a round")
  for _ in 0..12 {
    (first, _) = hear_pair()
    begin_twist(tab, if first < 4 { -50.0 } else { 50.0 })
    expect tab.texts(css(".leaning")) == [if first < 4 { "It went down" } else { "It went up" }]
    tab.pointer_up()
  }

  expect saved_text(tab).contains(`"falls":[1,1,1,1,0,0,0,0,0,0,0,0]`)
}

test "a twist that's early, slight, taken back or interrupted is no answer" {
  tab = open_listen()
  tab.click("Start a round")
  begin_twist(tab, 50.0)
  tab.pointer_up()
  _ = hear_pair()

  begin_twist(tab, 15.0)
  tab.pointer_up()

  begin_twist(tab, 50.0)
  tab.point_at(css(".pole"), 0.0, 400.0)
  tab.pointer_up()

  tab.finger_down(css(".pole"), 0.0, 400.0)
  tab.finger_move(css(".pole"), 60.0, 400.0)
  tab.cancel_touch()
  expect tab.is_visible("Pair 1 of 12") and tab.count(css(".leaning")) == 0
}

test "a twist that's made before both notes have played is no answer, however late it's let go" {
  set_time_limit(120s)
  tab = open_listen()
  tab.click("Start a round")
  wait(each(0s, 1500ms, 2100ms))
  begin_twist(tab, 50.0)
  wait(3s)
  expect tab.is_enabled("It went up") and tab.count(css(".leaning")) == 0
  tab.pointer_up()
  expect tab.is_visible("Pair 1 of 12")
}

test "a hand that came early answers by twisting on, but not by taking its twist back" {
  tab = open_listen()
  tab.click("Start a round")
  begin_twist(tab, 50.0)
  _ = hear_pair()
  tab.point_at(css(".pole"), 0.0, 400.0)
  expect tab.count(css(".leaning")) == 0
  tab.point_at(css(".pole"), 100.0, 400.0)
  expect tab.texts(css(".leaning")) == ["It went up"]
  tab.pointer_up()
  expect tab.is_visible("Pair 2 of 12")
}

test "a twist that's held while a pair plays again, or into a new round, is no answer" {
  tab = open_listen()
  tab.click("Start a round")
  _ = hear_pair()
  begin_twist(tab, 50.0)
  for button in each(["Hear it again"][..], ["Drop this round", "Start a round"][..]) {
    tab.press_in(button, "enter")
  }

  _ = hear_pair()
  tab.pointer_up()
  expect tab.is_visible("Pair 1 of 12")
}

test "a twist that's held over from one pair doesn't answer the next" {
  tab = open_listen()
  tab.click("Start a round")
  _ = hear_pair()
  begin_twist(tab, 50.0)
  tab.press("up")
  _ = hear_pair()
  tab.pointer_up()
  expect tab.is_visible("Pair 2 of 12")
}

test "a hand that rests on the pole can twist an answer, whatever led to the pair" {
  set_time_limit(120s)
  tab = open_listen()
  tab.click("Start a round")
  begin_twist(tab, 0.0)
  _ = hear_pair()
  match each("key", "button", "replay", "new round") {
    "key" => tab.press("up")
    "button" => tab.press_in("It went down", "enter")
    "replay" => tab.press("r")
    else => for button in ["Drop this round", "Start a round"] { tab.press_in(button, "enter") }
  }

  _ = hear_pair()
  answered = tab.count(css(".pip.answered"))
  tab.point_at(css(".pole"), 50.0, 400.0)
  expect tab.texts(css(".leaning")) == ["It went up"]
  tab.pointer_up()
  expect tab.count(css(".pip.answered")) == answered + 1
}

test "a finger can answer by sliding along the pole" {
  tab = open_listen()
  tab.click("Start a round")
  _ = hear_pair()
  tab.finger_down(css(".pole"), 0.0, 400.0)
  tab.finger_move(css(".pole"), 0.0, 340.0)
  expect tab.texts(css(".leaning")) == ["It went up"]
  tab.finger_up()
  expect tab.is_visible("Pair 2 of 12")
}

test "the pole spins after an answer, and is still again before the next pair sounds" {
  tab = open_listen()
  tab.set_frame_rate(30)
  tab.click("Start a round")
  _ = hear_pair()
  tab.click("It went up")
  wait(1s)
  expect sounding() == [] and tab.attribute(css(".stripes"), "transform") == "translate(0 73.3)"
  _ = hear_pair()
  expect tab.attribute(css(".stripes"), "transform") == "translate(0 73.3)"
}

test "a key that's pressed too early neither answers nor spins the pole" {
  tab = open_listen()
  tab.click("Start a round")
  wait(each(0s, 1500ms, 2100ms))
  tab.press("up")
  wait(3s)
  expect tab.is_visible("Pair 1 of 12") and tab.is_enabled("It went up")
  expect tab.attribute(css(".stripes"), "transform") == "translate(0 160.0)"
}

test "of two fingers on the pole, only the later one answers" {
  tab = open_listen()
  tab.click("Start a round")
  _ = hear_pair()
  tab.finger_down(css(".pole"), 0.0, 300.0, finger: 1)
  tab.finger_move(css(".pole"), -60.0, 300.0, finger: 1)
  tab.finger_down(css(".pole"), 0.0, 500.0, finger: 2)
  tab.finger_move(css(".pole"), 60.0, 500.0, finger: 2)
  tab.finger_up(finger: 1)
  expect tab.is_visible("Pair 1 of 12") and tab.texts(css(".leaning")) == ["It went up"]
  tab.finger_up(finger: 2)
  expect tab.is_visible("Pair 2 of 12")
}
