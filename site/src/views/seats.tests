import test_tabs { BrowserTab, css, wait }
import ../helpers {
  FakeSpeaker, answer_together, hear_pair, open_listen, open_together, regulars, remove_regular,
  start_together,
}
import ../state/speaker { Speaker }

with test_tabs, Speaker = FakeSpeaker {}

fn answered(tab: BrowserTab) -> List<Text> { tab.texts(css(".answered [role=status]")) }

test "each gets one round of their own answers, and a second makes their leans firm" {
  tab = open_together()
  expect answer_together(tab, 12).sorted() == List.filled_by(12, note => note)
  expect tab.is_visible("You heard 6 of 12 differently")
  expect regulars(tab) == ["Ana 1 round", "Ben 1 round"]
  expect tab.texts(css("h3, .verdict"))
    == ["Ana", "Highest between D and D♯", "Ben", "Highest between F and F♯"]
  disputed: List<Text> = ["C", "C♯", "D", "F♯", "G", "G♯"]
  expect tab.is_visible("You may disagree about 3 of the 6 pairs")
  expect tab.texts(css(".ringed")) == disputed + disputed and tab.count(css(".marked")) == 0
  expect tab.texts(css("td:last-child"))[3..] == ["may agree", "may agree", "may agree"]

  for button in ["Listen", "Play another round together"] { tab.click(button) }
  _ = answer_together(tab, 12)
  expect tab.is_visible("You heard 6 of 12 differently")
  expect regulars(tab) == ["Ana 2 rounds", "Ben 2 rounds"]
  expect tab.is_visible("You disagree about 3 of the 6 pairs")
  expect tab.count(css(".heard"), showing: "4 of 4") == 12
  expect tab.texts(css(".marked")) == disputed + disputed and tab.count(css(".ringed")) == 0
  expect tab.texts(css("td:last-child"))[3..] == ["agree", "agree", "agree"]
}

test "an answer is kept through a pause, and the other comes only after both notes" {
  tab = open_together()
  notes = hear_pair()
  tab.click("Ana: it went up")
  match each("replay", "silence", "screen") {
    "replay" => tab.click("Hear it again")
    "silence" => for key in ["escape", "down", "r"] { tab.press(key) }
    else => for button in ["Compare", "Listen", "Play the pair"] { tab.click(button) }
  }

  wait(1400ms)
  tab.press("down")
  expect tab.texts(css(".lamp.on")) == ["1"] and tab.is_disabled("Ben: it went down")
  tab.press("r")
  expect hear_pair() == notes and answered(tab) == ["Ana has answered"]
  expect tab.is_visible("Pair 1 of 12") and tab.is_disabled("Ana: it went down")
  tab.press("down")
  expect tab.is_visible("Pair 2 of 12") and answered(tab) == []
}

test "a key that's held answers one pair, and the help says whose keys are whose" {
  tab = open_together()
  _ = hear_pair()
  tab.key_down("w")
  tab.press("up")
  _ = hear_pair()
  tab.key_repeat("w")
  tab.key_up("w")
  expect tab.is_visible("Pair 2 of 12") and answered(tab) == []
  tab.click("How it works")
  expect tab.has_text(css("dialog"), "Ben: it went down")
}

test "a pair is put off for both, but not once either has answered it" {
  (key, name, other_key) = each(("w", "Ana", "down"), ("up", "Ben", "s"))
  tab = open_together()
  _ = answer_together(tab, 1)
  delayed = hear_pair()
  tab.press("l")
  instead = hear_pair()
  expect instead != delayed and tab.is_visible("Pair 2 of 12") and answered(tab) == []
  tab.press(key)
  expect tab.is_disabled("Ask me later") and not tab.is_visible("This one can't wait.")
  tab.press("l")
  tab.press("r")
  expect hear_pair() == instead and answered(tab) == ["{name} has answered"]
  tab.press(other_key)
  _ = hear_pair()
  expect tab.is_visible("Pair 3 of 12") and tab.is_enabled("Ask me later")
}

test "a finger that's held while its pair is put off answers neither pair" {
  set_time_limit(120s)
  tab = open_together()
  _ = hear_pair()
  tab.finger_down("Ana: it went up", 20.0, 20.0)
  tab.press("l")
  _ = hear_pair()
  tab.finger_up()
  expect tab.is_visible("Pair 1 of 12") and answered(tab) == []
}

test "a twist neither answers nor turns the pole" {
  set_time_limit(120s)
  tab = open_together()
  _ = hear_pair()
  tab.point_at(css(".pole"), 0.0, 400.0)
  tab.pointer_down()
  tab.point_at(css(".pole"), 50.0, 400.0)
  tab.pointer_up()
  expect tab.is_visible("Pair 1 of 12") and answered(tab) == []
  expect tab.attribute(css(".stripes"), "transform") == "translate(0 160.0)"
}

// Only Ben's last answer is missing.
fn open_nearly_finished() -> BrowserTab {
  tab = open_together()
  _ = answer_together(tab, 11)
  _ = hear_pair()
  tab.press("w")
  tab
}

test "dropping counts both listeners' answers, and no key answers while it asks" {
  tab = open_nearly_finished()
  tab.click("Drop this round")
  for key in ["up", "down", "w", "s"] { tab.press(key) }
  expect tab.is_visible("You would lose 23 answers.")
  tab.click("Drop")
  expect tab.is_visible("Start a round") and regulars(tab) == ["Ana 0 rounds", "Ben 0 rounds"]
}

test "dropping asks if either has answered, and a no keeps that answer" {
  (key, name) = each(("w", "Ana"), ("up", "Ben"))
  tab = open_together()
  _ = hear_pair()
  tab.press(key)
  tab.click("Drop this round")
  expect tab.is_visible("You would lose 1 answer.")
  tab.click("Cancel")
  expect answered(tab) == ["{name} has answered"]
}

test "a reload, or removing either listener, ends the round for both" {
  tab = open_nearly_finished()
  removed: Text? = each(none, "Ana", "Ben")
  if removed is some(name) { remove_regular(tab, name) } else { tab.reload() }
  tab.click("Listen")
  expect tab.is_visible("Start a round")
  expect regulars(tab) == ["Ana", "Ben"].filter(it => it != removed).map(it => "{it} 0 rounds")
}

test "nobody gets the round if another tab has removed a listener, unknown to this one" {
  tab = open_nearly_finished()
  other = open_listen(browser: "other")
  for key in tab.stored_keys(:local) { other.store(:local, key, tab.stored(:local, key)) }
  remove_regular(other, "Ben")
  for key in tab.stored_keys(:local) + other.stored_keys(:local) {
    tab.store(:local, key, other.stored(:local, key), is_heard: false)
  }

  tab.press("down")
  expect tab.is_visible("Start a round") and regulars(tab) == ["Ana 0 rounds"]
}

test "on a phone all four buttons are in view, and two fingers can press at once" {
  set_time_limit(120s)
  tab = open_listen()
  tab.resize(390, 600)
  tab.store(:local, "listeners", "\{")
  start_together(tab, "Ana", "W".repeat(20))
  boxes = tab.bounding_boxes(css(".answer"))
  expect boxes.size == 4 and not tab.overflows_horizontally(css("html"))
  expect boxes.all(it => it.y >= 0.0 and it.y + it.height <= 600.0)

  _ = hear_pair()
  tab.finger_down(css(".place:first-child .up"), 20.0, 20.0, finger: 1)
  tab.finger_down(css(".place:last-child .down"), 20.0, 20.0, finger: 2)
  tab.finger_move(css(".place:last-child .down"), 60.0, 30.0, finger: 2)
  for finger in each([1, 2], [2, 1]) { tab.finger_up(finger: finger) }
  expect tab.is_visible("Pair 2 of 12")
}

test "a finger that's early, held over or slid away is no answer" {
  set_time_limit(120s)
  tab = open_together()
  tab.finger_down(css(".place:first-child"), 60.0, 90.0)
  _ = hear_pair()
  tab.finger_up()

  tab.finger_down("Ana: it went up", 20.0, 20.0)
  tab.finger_move("Ana: it went up", 20.0, -40.0)
  tab.finger_up()
  expect answered(tab) == []

  tab.finger_down("Ana: it went up", 20.0, 20.0)
  for key in ["s", "up"] { tab.press(key) }
  _ = hear_pair()
  tab.finger_up()
  expect tab.is_visible("Pair 2 of 12") and answered(tab) == []
  tab.tap("Ana: it went up")
  expect answered(tab) == ["Ana has answered"]
}

test "of two fingers on one button, only the later one answers" {
  set_time_limit(120s)
  tab = open_together()
  _ = hear_pair()
  for finger in [1, 2] {
    tab.finger_down("Ana: it went up", 30.0 * F64(finger), 20.0, finger: finger)
  }

  tab.finger_up(finger: 1)
  expect answered(tab) == []
  tab.finger_up(finger: 2)
  expect answered(tab) == ["Ana has answered"]
}

// What the page shows, and how often its sound changes, until just before the last answer. The
// notes are left out, since each round is shuffled as it begins.
fn watch_round(browser: Str, heard: fn(Int, Int) -> Direction) -> List<Text> {
  tab = open_together(browser: browser)
  calls_before = Speaker.sing.calls.size
  var seen = List<Text>()
  for i in 0..23 {
    if i % 2 == 0 { _ = hear_pair() }
    if i is 2 | 8 {
      tab.press("l")
      _ = hear_pair()
    }

    seat = (i + i / 2) % 2
    way = heard(seat, i / 2)
    if i % 3 == 0 {
      tab.click("{["Ana", "Ben"][seat]}: it went {way.name}")
    } else {
      tab.press(key_for(seat, way))
    }

    wait(250ms)
    stripes = tab.attribute(css(".stripes"), "transform") else ""
    seen.push(
      "{tab.screen()} {stripes} {tab.is_focused(css("#seats"))} {Speaker.sing.calls.size - calls_before}"
    )
  }

  for screen in ["Play", "Compare"] { tab.click(screen) }
  seen + [tab.screen()]
}

test "until the last answer, the page shows and plays the same whichever way they answer" {
  set_time_limit(120s)
  all_up = watch_round("one", (_, _) => :up)
  expect watch_round("two", (_, _) => :down) == all_up
  expect watch_round("three", (seat, i) => if (seat + i / 3) % 2 == 0 { :up } else { :down })
    == all_up
}
