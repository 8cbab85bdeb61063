import test_tabs { css, open_tab }
import ../helpers { FakeSpeaker, hear_pair, open_listen, sounding }
import ../state/speaker { Speaker }

with test_tabs, Speaker = FakeSpeaker {}

test "the arrow keys step and spin the pole, and Escape silences it" {
  tab = open_tab("/")
  for key in ["up", "up", "up", "down", "left", "left", "right"] { tab.press(key) }
  expect sounding() == ["D"] and tab.value("Spin") == "-250"
  tab.press("escape")
  expect sounding() == []
}

test "the slider and the tabs keep their own arrow keys" {
  tab = open_tab("/")
  tab.press_in("Spin", "up")
  tab.press_in("Spin", "right")
  expect tab.value("Spin") == "1500"
  tab.click("Listen")
  tab.press("left")
  expect tab.value("Spin") == "1500" and sounding() == []
}

test "a key answers one pair however long it's held, and R repeats the pair" {
  tab = open_listen()
  tab.click("Start a round")
  _ = hear_pair()
  tab.key_down("down")
  second = hear_pair()
  tab.key_repeat("down")
  tab.key_up("down")
  tab.press("r")
  expect hear_pair() == second and tab.is_visible("Pair 2 of 12")
}

test "L puts off one pair however long it's held, and the help lists it" {
  tab = open_listen()
  tab.click("Start a round")
  first = hear_pair()
  tab.key_down("l")
  second = hear_pair()
  tab.key_repeat("l")
  expect second != first and tab.is_enabled("It went up")
  tab.key_up("l")
  tab.press("r")
  expect hear_pair() == second
  tab.press("up")
  expect tab.is_visible("Pair 2 of 12")
  tab.click("How it works")
  expect tab.texts(css(".shortcuts"))[0].contains("Ask me later L")
}

test "the help lists the keys, and a harmony that's let go under it stops" {
  tab = open_tab("/")
  tab.key_down("f")
  tab.click("How it works")
  tab.key_up("f")
  expect tab.has_text(css("dialog"), "Step up a semitone") and sounding() == ["C"]
}

test "W and S go by their letters, or by their position in another alphabet" {
  (code, key, meant) = each(("KeyW", "ц", "w"), ("KeyS", "σ", "s"), ("KeyW", "z", "z"))
  expect in_latin(KeyEvent { code, key }).key == meant
}
