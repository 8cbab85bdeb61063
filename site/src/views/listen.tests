import test_tabs { BrowserTab, css, role, wait }
import ../helpers {
  FakeSpeaker, anas_link, answer_pairs, hear_pair, open_listen, open_together, saved_listener,
  sounding, store_roster,
}
import ../state/speaker { Speaker }

with test_tabs, Speaker = FakeSpeaker {}

test "a round plays each of the six pairs once in each order" {
  tab = open_listen()
  tab.click("Start a round")
  var played = List<(Int, Int)>()
  for i in 0..12 {
    expect tab.is_visible("Pair {i + 1} of 12") and tab.count(css(".pip.answered")) == i
    played.push(hear_pair())
    tab.click("It went up")
  }

  expect played.sorted() == List.filled_by(12, note => (note, (note + 6) % 12))
  expect tab.count(css("#progress")) == 0
}

test "a pair can be answered only once both notes have played, and only once" {
  tab = open_listen()
  tab.click("Start a round")
  wait(2s)
  expect tab.texts(css(".lamp.on")) == ["2"] and tab.is_disabled("It went up")
  wait(1s)
  tab.double_click("It went up")
  expect tab.is_visible("Pair 2 of 12")
}

test "hearing a pair again plays the same notes, and doesn't move on" {
  tab = open_listen()
  tab.click("Start a round")
  notes = hear_pair()
  tab.click("Hear it again")
  expect hear_pair() == notes and tab.is_visible("Pair 1 of 12")
}

test "a performance can interrupt a round, and none of it sounds over a pair" {
  tab = open_listen()
  tab.click("Start a round")
  wait(1500ms)
  tab.click("Play")
  expect sounding() == []
  tab.click("The Quartet")
  tab.click("Listen")
  tab.key_down("q")
  wait(3s)
  expect sounding() == [] and tab.is_disabled("It went up")

  tab.click("Play the pair")
  _ = hear_pair()
  expect tab.is_enabled("It went up")
}

test "a pair that couldn't be played can't be answered" {
  tab = open_listen()
  Speaker.wake.answer_next(:unavailable)
  tab.click("Start a round")
  wait(5s)
  expect tab.is_disabled("It went up") and tab.count(css(".alert")) == 1
}

test "a pair that's played in the comparison doesn't stand in for a paused round's" {
  tab = open_listen()
  for id in 1..=2 { tab.visit(anas_link(id: id)) }
  tab.click("Listen")
  tab.click("Start a round")
  asked = hear_pair()
  tab.click("Compare")
  tab.click("Play {each("C to F♯", "D to G♯")}")
  _ = hear_pair()
  tab.press("up")
  tab.click("Listen")
  expect tab.is_visible("Pair 1 of 12") and tab.is_disabled("It went up")
  tab.click("Play the pair")
  expect hear_pair() == asked and tab.is_enabled("It went up")
}

test "a paused round lets nobody take the chair, and outlasts a friend's link" {
  tab = open_listen()
  store_roster(tab, [saved_listener(1, "Me", rounds: 1)])
  tab.click("Play another round")
  answer_pairs(tab, 3)
  tab.click("Compare")
  expect tab.is_disabled("Seat a friend")
  for button in ["Listen", "Play the pair"] { tab.click(button) }
  _ = hear_pair()
  tab.visit(anas_link())
  expect tab.texts(css("h3")) == ["Me", "Ana"]
  tab.click("Listen")
  expect tab.is_visible("Pair 4 of 12") and tab.is_visible("Ready when you are.")
}

test "a mouse that slides from one answer to the other gives neither, alone or for two" {
  set_time_limit(120s)
  is_alone = each(true, false)
  tab = if is_alone { open_listen() } else { open_together() }
  if is_alone { tab.click("Start a round") }
  (up, down) = if is_alone {
    ("It went up", "It went down")
  } else {
    ("Ana: it went up", "Ana: it went down")
  }

  _ = hear_pair()
  before = tab.screen()
  tab.point_at(up, 20.0, 20.0)
  tab.pointer_down()
  tab.point_at(down, 20.0, 20.0)
  tab.pointer_up()
  expect tab.screen() == before
  tab.click(down)
  if not is_alone { tab.press("down") }
  expect tab.is_visible("Pair 2 of 12")
}

test "a finger that's held while its pair is put off answers neither pair" {
  set_time_limit(120s)
  tab = open_listen()
  tab.click("Start a round")
  _ = hear_pair()
  tab.finger_down("It went up", 20.0, 20.0)
  tab.press("l")
  _ = hear_pair()
  tab.finger_up()
  expect tab.is_visible("Pair 1 of 12")
  tab.tap("It went up")
  expect tab.is_visible("Pair 2 of 12")
}

type Presser = finger | mouse | space | enter
type Early = first_note | second_note | before_replay | before_put_off | before_answer

fn hold(tab: BrowserTab, presser: Presser, button: Str) {
  // A step can't name a button that's disabled.
  (box, outer) = (tab.bounding_box(button), tab.bounding_box(css(".under")))
  (x, y) = (box.x - outer.x + 20.0, box.y - outer.y + 20.0)
  match presser {
    :finger => tab.finger_down(css(".under"), x, y)
    :mouse => {
      tab.point_at(css(".under"), x, y)
      tab.pointer_down()
    }
    else => {
      // Enter answers as it goes down, so an early one has to begin somewhere else.
      is_on_button = presser == :space and tab.is_enabled(button)
      tab.focus(if is_on_button { button } else { role(:tab, "Listen") })
      tab.key_down(presser.name)
    }
  }
}

fn let_go(tab: BrowserTab, presser: Presser, button: Str) {
  match presser {
    :finger => tab.finger_up()
    :mouse => tab.pointer_up()
    else => {
      tab.focus(button)
      tab.key_repeat(presser.name)
      tab.key_up(presser.name)
    }
  }
}

test "a press of any kind answers just if it began after the latest playing, alone or for two" {
  set_time_limit(120s)
  (is_alone, presser) = (each(true, false), each(Presser.all))
  tab = if is_alone { open_listen() } else { open_together() }
  if is_alone { tab.click("Start a round") }
  button = if is_alone { "It went up" } else { "Ana: it went up" }
  _ = hear_pair()
  for early in Early.all {
    if early is :first_note | :second_note {
      tab.press("r")
      wait(if early == :first_note { 1400ms } else { 2200ms })
    }

    hold(tab, presser, button)
    match early {
      :before_replay => tab.press("r")
      :before_put_off => tab.press("l")
      :before_answer => for key in ["s", "down"] { tab.press(key) }
      else => {}
    }

    wait(2500ms)
    before = tab.screen()
    expect tab.is_enabled(button)
    let_go(tab, presser, button)
    expect tab.screen() == before
  }

  if presser == :enter {
    tab.press_in(button, "enter")
  } else {
    hold(tab, presser, button)
    wait(3s)
    let_go(tab, presser, button)
  }

  if not is_alone { tab.press("down") }
  expect tab.is_visible("Pair 3 of 12")
}
