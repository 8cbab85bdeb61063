import test_tabs { css, open_tab, wait }
import ../helpers { FakeSpeaker, sounding }
import ../state/speaker { Speaker }

with test_tabs, Speaker = FakeSpeaker {}

test "each key adds the interval that it's labeled with, until it's let go" {
  tab = open_tab("/")
  tab.type("Spin", "0")
  for (key, label, note) in [
    ("q", "Q minor third", "D♯"), ("s", "S major third", "E"), ("c", "C fourth", "F"),
    ("r", "R fifth", "G"), ("g", "G sixth", "A"), ("n", "N seventh", "A♯"),
  ] {
    tab.key_down(key)
    expect sounding() == ["C", note] and tab.texts(css(".key[aria-pressed=true]")) == [label]
    tab.key_up(key)
  }

  expect sounding() == ["C"]
}

test "harmonies rise and fall whatever the pole does, unless they follow it" {
  tab = open_tab("/")
  tab.type("Spin", "-2000")
  for key in ["r", "f", "v"] { tab.key_down(key) }
  expect sounding() == ["C", "G", "G", "G"]
  wait(2s)
  tab.key_repeat("v")
  expect sounding() == ["G♯", "A", "D♯", "F"]
  tab.key_up("f")
  expect sounding() == ["G♯", "A", "F"]
}

test "a latched key stays down until it's pressed again, or the latch is turned off" {
  tab = open_tab("/")
  tab.key_down("s")
  tab.click("Latch keys")
  tab.key_repeat("s")
  tab.key_up("s")
  tab.click("With the pole: fifth")
  expect sounding() == ["C", "E", "G"]
  tab.press("s")
  expect sounding() == ["C", "G"]
  tab.click("Latch keys")
  expect sounding() == ["C"]
}

test "Enter latches a key, a click doesn't, and stopping the sound lets go" {
  tab = open_tab("/")
  tab.press_in("Rising: fifth", "enter")
  tab.click("Rising: sixth")
  expect sounding() == ["C", "G"]
  tab.click("Stop the sound")
  expect tab.count(css(".key[aria-pressed=true]")) == 0
}

test "the browser's own shortcuts play nothing" {
  tab = open_tab("/")
  tab.press("ctrl+c")
  expect sounding() == []
}

test "Command lets go of the keys, since a Mac wouldn't report their release" {
  tab = open_tab("/")
  tab.key_down("f")
  expect sounding() == ["C", "G"]
  tab.key_down("meta")
  expect sounding() == ["C"]
}

test "a key that's held twice over sings until both let go, and an interruption lets go" {
  tab = open_tab("/")
  tab.type("Spin", "0")
  tab.finger_down("With the pole: fifth", 10.0, 10.0, finger: 1)
  tab.finger_down("With the pole: sixth", 10.0, 10.0, finger: 2)
  tab.press("f")
  expect sounding() == ["C", "G", "A"]
  tab.cancel_touch()
  expect sounding() == ["C"]
  tab.tap("With the pole: fifth")
  expect sounding() == ["C"]
}

test "a pointer that slides off a key still lets go of it" {
  tab = open_tab("/")
  tab.hover("Falling: fifth")
  tab.pointer_down()
  tab.point_at(css("h1"), 5.0, 5.0)
  expect sounding() == ["C", "G"]
  tab.pointer_up()
  expect sounding() == ["C"]
}

test "leaving the page lets go of a held key, but not of a latched one" {
  tab = open_tab("/")
  tab.press_in("With the pole: fifth", "enter")
  tab.key_down("s")
  tab.hide()
  tab.show()
  expect sounding() == ["C", "G"]
}
