import test_tabs { BrowserTab, css, wait }
import ../helpers { FakeSpeaker, answer_together, hear_pair, open_together }
import ../state/speaker { Speaker }

with test_tabs, Speaker = FakeSpeaker {}

fn answered(tab: BrowserTab) -> List<Text> { tab.texts(css(".answered [role=status]")) }

fn regulars(tab: BrowserTab) -> List<Text> {
  tab.click("Compare")
  tab.texts(css(".who"))
}

test "each gets one round of their own answers, and a second makes their leans firm" {
  tab = open_together()
  expect answer_together(tab, 12).sorted() == List.filled_by(12, note => note)
  expect regulars(tab) == ["Ana 1 round", "Ben 1 round"]
  expect tab.texts(css("h3, .verdict"))
    == ["Ana", "Highest between D and D♯", "Ben", "Highest between F and F♯"]
  disputed: List<Text> = ["C", "C♯", "D", "F♯", "G", "G♯"]
  expect tab.is_visible("You may disagree about 3 of the 6 pairs")
  expect tab.texts(css(".ringed")) == disputed + disputed and tab.count(css(".marked")) == 0
  expect tab.texts(css("td:last-child"))[3..] == ["may agree", "may agree", "may agree"]

  tab.reload()
  for button in ["Listen", "Listen together", "Start together"] { tab.click(button) }
  _ = answer_together(tab, 12)
  expect regulars(tab) == ["Ana 2 rounds", "Ben 2 rounds"]
  expect tab.is_visible("You disagree about 3 of the 6 pairs")
  expect tab.count(css(".heard"), showing: "4 of 4") == 12
  expect tab.texts(css(".marked")) == disputed + disputed and tab.count(css(".ringed")) == 0
  expect tab.texts(css("td:last-child"))[3..] == ["agree", "agree", "agree"]
}

test "an answer is kept through a pause, and the other comes only after both notes" {
  tab = open_together()
  notes = hear_pair()
  tab.click("Ana: it went up")
  match each("replay", "silence", "screen") {
    "replay" => tab.click("Hear it again")
    "silence" => for key in ["escape", "down", "r"] { tab.press(key) }
    else => for button in ["Compare", "Listen", "Play the pair"] { tab.click(button) }
  }

  wait(1400ms)
  tab.press("down")
  expect tab.texts(css(".lamp.on")) == ["1"] and tab.is_disabled("Ben: it went down")
  tab.press("r")
  expect hear_pair() == notes and answered(tab) == ["Ana has answered"]
  expect tab.is_visible("Pair 1 of 12") and tab.is_disabled("Ana: it went down")
  tab.press("down")
  expect tab.is_visible("Pair 2 of 12") and answered(tab) == []
}

test "a key that's held answers one pair, and the help says whose keys are whose" {
  tab = open_together()
  _ = hear_pair()
  tab.key_down("w")
  tab.press("up")
  _ = hear_pair()
  tab.key_repeat("w")
  tab.key_up("w")
  expect tab.is_visible("Pair 2 of 12") and answered(tab) == []
  tab.click("How it works")
  expect tab.has_text(css("dialog"), "Ben: it went down")
}

test "a twist neither answers nor turns the pole" {
  set_time_limit(120s)
  tab = open_together()
  _ = hear_pair()
  tab.point_at(css(".pole"), 0.0, 400.0)
  tab.pointer_down()
  tab.point_at(css(".pole"), 50.0, 400.0)
  tab.pointer_up()
  expect tab.is_visible("Pair 1 of 12") and answered(tab) == []
  expect tab.attribute(css(".stripes"), "transform") == "translate(0 160.0)"
}

// Only Ben's last answer is missing.
fn open_nearly_finished() -> BrowserTab {
  tab = open_together()
  _ = answer_together(tab, 11)
  _ = hear_pair()
  tab.press("w")
  tab
}

test "dropping counts both listeners' answers, and no key answers while it asks" {
  tab = open_nearly_finished()
  tab.click("Drop this round")
  for key in ["up", "down", "w", "s"] { tab.press(key) }
  expect tab.is_visible("You would lose 23 answers.")
  tab.click("Drop")
  expect tab.is_visible("Start a round") and regulars(tab) == ["Ana 0 rounds", "Ben 0 rounds"]
}

test "dropping asks if either has answered, and a no keeps that answer" {
  (key, name) = each(("w", "Ana"), ("up", "Ben"))
  tab = open_together()
  _ = hear_pair()
  tab.press(key)
  tab.click("Drop this round")
  expect tab.is_visible("You would lose 1 answer.")
  tab.click("Cancel")
  expect answered(tab) == ["{name} has answered"]
}

test "a reload, or removing either listener, ends the round for both" {
  tab = open_nearly_finished()
  removed: Text? = each(none, "Ana", "Ben")
  if removed is some(name) {
    for button in ["Compare", "Remove {name}", "Remove"] { tab.click(button) }
  } else {
    tab.reload()
  }

  tab.click("Listen")
  expect tab.is_visible("Start a round")
  expect regulars(tab) == ["Ana", "Ben"].filter(it => it != removed).map(it => "{it} 0 rounds")
}

test "nobody gets the round if another tab has removed a listener, unknown to this one" {
  tab = open_nearly_finished()
  saved = tab.stored(:local, "listeners") else ""
  (ana, _) = saved.cut_text(`,{"id"`)
  tab.store(:local, "listeners", "{ana}]}", is_heard: false)
  tab.press("down")
  expect tab.is_visible("Start a round") and regulars(tab) == ["Ana 0 rounds"]
}
