import test_tabs { BrowserTab, css, wait }
import ../helpers { FakeSpeaker, hear_pair, open_listen, sounding }
import ./speaker { Speaker }

with test_tabs, Speaker = FakeSpeaker {}

fn answer_pairs(tab: BrowserTab, count: Int) {
  for _ in 0..count {
    _ = hear_pair()
    tab.click("It went up")
  }
}

// The pair after those that are answered has played.
fn open_round(answered: Int) -> BrowserTab {
  tab = open_listen()
  tab.click("Start a round")
  answer_pairs(tab, answered)
  _ = hear_pair()
  tab
}

fn is_asking(tab: BrowserTab) -> Bool { tab.count(css("dialog"), showing: "Drop this round?") == 1 }

fn regulars(tab: BrowserTab) -> List<Text> {
  tab.click("Compare")
  tab.texts(css(".regulars .who"))
}

test "the question says how many answers would be lost" {
  (count, words) = each((1, "1 answer"), (3, "3 answers"), (11, "11 answers"))
  tab = open_round(count)
  tab.click("Drop this round")
  expect is_asking(tab) and tab.is_visible("You would lose {words}.")
}

test "a no keeps the round as it was, whatever keys were pressed meanwhile" {
  tab = open_round(3)
  tab.click("Drop this round")
  for key in ["up", "down", "r", "?"] { tab.press(key) }
  expect is_asking(tab) and tab.count(css("dialog")) == 1
  match each("button", "escape", "enter") {
    "button" => tab.click("Cancel")
    key => tab.press(key)
  }

  expect not is_asking(tab) and tab.is_visible("Pair 4 of 12")
  tab.click("It went up")
  answer_pairs(tab, 8)
  expect (tab.stored(:local, "listeners") else "").contains(`"falls":[0,0,0,0,0,0,0,0,0,0,0,0]`)
  expect regulars(tab) == ["Me 1 round"]
}

test "a pair that ends under the question is answered only after a no" {
  tab = open_round(1)
  tab.click("It went up")
  tab.click("Drop this round")
  _ = hear_pair()
  tab.press("up")
  tab.click("Cancel")
  expect tab.is_visible("Pair 3 of 12")
  tab.press("up")
  expect tab.is_visible("Pair 4 of 12")
}

test "a twist that's held under the question is no answer, before the no or after it" {
  set_time_limit(120s)
  tab = open_round(1)
  tab.point_at(css(".pole"), 0.0, 400.0)
  tab.pointer_down()
  tab.point_at(css(".pole"), 50.0, 400.0)
  tab.press_in("Drop this round", "enter")
  tab.point_at(css("dialog"), 0.0, 0.0)
  is_let_go_first = each(true, false)
  if is_let_go_first { tab.pointer_up() }
  expect is_asking(tab)
  tab.press("escape")
  if not is_let_go_first { tab.pointer_up() }
  expect not is_asking(tab) and tab.is_visible("Pair 2 of 12")
}

test "a yes drops the round, and a round with no answers goes unasked" {
  tab = open_round(3)
  tab.click("Drop this round")
  tab.click("Drop")
  tab.click("Start a round")
  expect tab.is_visible("Pair 1 of 12")
  wait(1500ms)
  tab.click("Drop this round")
  expect not is_asking(tab) and tab.is_visible("Start a round") and sounding() == []
  expect regulars(tab) == ["Me 0 rounds"]
}

test "the question goes if another tab removes the round's listener" {
  tab = open_round(1)
  tab.click("Drop this round")
  tab.store(:local, "listeners", `{"listeners":[]}`)
  expect not is_asking(tab) and tab.is_visible("Start a round")
}
