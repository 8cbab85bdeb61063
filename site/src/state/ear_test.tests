import test_tabs { BrowserTab, css, open_tab, wait }
import ../helpers {
  FakeSpeaker, answer_pairs, hear_pair, open_listen, regulars, remove_regular, saved_text, sounding,
}
import ./speaker { Speaker }

with test_tabs, Speaker = FakeSpeaker {}

// The pair after those that are answered has played.
fn open_round(answered: Int) -> BrowserTab {
  tab = open_listen()
  tab.click("Start a round")
  answer_pairs(tab, answered)
  _ = hear_pair()
  tab
}

fn is_asking(tab: BrowserTab) -> Bool { tab.count(css("dialog"), showing: "Drop this round?") == 1 }

test "the question says how many answers would be lost" {
  (count, words) = each((1, "1 answer"), (3, "3 answers"), (11, "11 answers"))
  tab = open_round(count)
  tab.click("Drop this round")
  expect is_asking(tab) and tab.is_visible("You would lose {words}.")
}

test "a no keeps the round as it was, whatever keys were pressed meanwhile" {
  tab = open_round(3)
  tab.click("Drop this round")
  for key in ["up", "down", "r", "?"] { tab.press(key) }
  expect is_asking(tab) and tab.count(css("dialog")) == 1
  match each("button", "escape", "enter") {
    "button" => tab.click("Cancel")
    key => tab.press(key)
  }

  expect not is_asking(tab) and tab.is_visible("Pair 4 of 12")
  tab.click("It went up")
  answer_pairs(tab, 8)
  expect saved_text(tab).contains(`"falls":[0,0,0,0,0,0,0,0,0,0,0,0]`)
  expect regulars(tab) == ["Me 1 round"]
}

test "a pair that ends under the question is answered only after a no" {
  tab = open_round(1)
  tab.click("It went up")
  tab.click("Drop this round")
  _ = hear_pair()
  tab.press("up")
  tab.click("Cancel")
  expect tab.is_visible("Pair 3 of 12")
  tab.press("up")
  expect tab.is_visible("Pair 4 of 12")
}

test "a twist that's held under the question is no answer, before the no or after it" {
  set_time_limit(120s)
  tab = open_round(1)
  tab.point_at(css(".pole"), 0.0, 400.0)
  tab.pointer_down()
  tab.point_at(css(".pole"), 50.0, 400.0)
  tab.press_in("Drop this round", "enter")
  tab.point_at(css("dialog"), 0.0, 0.0)
  is_let_go_first = each(true, false)
  if is_let_go_first { tab.pointer_up() }
  expect is_asking(tab)
  tab.press("escape")
  if not is_let_go_first { tab.pointer_up() }
  expect not is_asking(tab) and tab.is_visible("Pair 2 of 12")
}

test "a yes drops the round, and a round with no answers goes unasked" {
  tab = open_round(3)
  tab.click("Drop this round")
  tab.click("Drop")
  tab.click("Start a round")
  expect tab.is_visible("Pair 1 of 12")
  wait(1500ms)
  tab.click("Drop this round")
  expect not is_asking(tab) and tab.is_visible("Start a round") and sounding() == []
  expect regulars(tab) == ["Me 0 rounds"]
}

test "the question goes if another tab removes the round's listener" {
  tab = open_round(1)
  tab.click("Drop this round")
  remove_regular(open_tab("/"), "Me")
  expect not is_asking(tab) and tab.is_visible("Start a round")
}

fn is_at(tab: BrowserTab, place: Int) -> Bool {
  tab.is_visible("Pair {place} of 12") and tab.count(css(".pip.answered")) == place - 1
}

test "a pair that's put off gives way to another, which is answered only once it has played" {
  tab = open_round(3)
  tab.press("r")
  delayed = hear_pair()
  before = tab.screen()
  tab.click("Ask me later")
  expect is_at(tab, 4)

  // These fall in the pause, the first note, the gap and the second note.
  for step in [1s, 400ms, 350ms, 450ms] {
    expect not tab.is_enabled("It went up")
    wait(step)
    tab.press("up")
  }

  expect sounding().size == 1 and is_at(tab, 4)
  wait(200ms)
  expect tab.screen() == before
  tab.click("Hear it again")
  expect hear_pair() != delayed
  tab.press("up")
  expect is_at(tab, 5)
}

test "L does nothing until both notes are over, or under the question about dropping" {
  tab = open_round(1)
  tab.press("r")
  notes = hear_pair()
  tab.click("Hear it again")
  moment = each(600ms, 1400ms, 1750ms, 2s, 3s)
  wait(moment)
  if moment == 3s { tab.click("Drop this round") } else { expect tab.is_disabled("Ask me later") }
  tab.press("l")
  if moment == 3s { tab.click("Cancel") }
  wait(3s)
  tab.click("Hear it again")
  expect hear_pair() == notes

  tab.press("l")
  instead = hear_pair()
  tab.click("Hear it again")
  expect instead != notes and hear_pair() == instead and is_at(tab, 2)
}

test "L does nothing to a pair that was silenced, or from another screen" {
  tab = open_round(0)
  tab.press("r")
  notes = hear_pair()
  is_away = each(true, false)
  if is_away { tab.click("Play") } else { tab.press("escape") }
  tab.press("l")
  tab.click("Listen")
  expect tab.is_disabled("Ask me later")
  tab.click("Play the pair")
  expect hear_pair() == notes
}

test "pairs that are put off aren't answers that dropping would lose" {
  tab = open_round(0)
  var heard = Set<(Int, Int)>()
  for _ in 0..5 {
    tab.click("Ask me later")
    heard.add(hear_pair())
  }

  expect heard.size == 5 and is_at(tab, 1)
  tab.click("Drop this round")
  expect not is_asking(tab)

  tab.click("Start a round")
  answer_pairs(tab, 2)
  _ = hear_pair()
  tab.click("Ask me later")
  tab.click("Drop this round")
  expect tab.is_visible("You would lose 2 answers.")
}

test "the twelfth pair can't wait" {
  tab = open_round(11)
  expect tab.is_disabled("Ask me later") and tab.is_visible("This one can't wait.")
  tab.press("l")
  expect tab.is_visible("Did it go up or down?") and is_at(tab, 12)
  tab.press("up")
  expect regulars(tab) == ["Me 1 round"]
}

test "however often pairs are put off, each answer is saved for the pair that was last heard" {
  set_time_limit(120s)
  tab = open_listen()
  tab.click("Start a round")
  delays = each(1, 2, 5)
  high = [0, 1, 4, 6, 9]
  var heard = List<Int>(), answered = List<Int>()
  for place in 1..=12 {
    heard.push(hear_pair().0)
    for _ in 0..delays {
      can_wait = place <= 9
      expect tab.is_enabled("Ask me later") == can_wait
      expect tab.is_visible("This one can't wait.") == not can_wait
      tab.press("l")
      if can_wait { heard.push(hear_pair().0) }
    }

    expect is_at(tab, place)
    answered.push(heard[heard.size - 1])
    tab.press(if high.has(heard[heard.size - 1]) { "down" } else { "up" })
  }

  expect answered.sorted() == List.filled_by(12, note => note)
  for i in 1..heard.size { expect heard[i] % 6 != heard[i - 1] % 6 }
  expect saved_text(tab).contains(`"rounds":1,"falls":[1,1,0,0,1,0,1,0,0,1,0,0]`)
}

test "a twist that's held while its pair is put off answers neither pair" {
  set_time_limit(120s)
  tab = open_round(1)
  tab.point_at(css(".pole"), 0.0, 400.0)
  tab.pointer_down()
  tab.point_at(css(".pole"), 50.0, 400.0)
  expect tab.count(css(".leaning")) == 1
  tab.press("l")
  if each(true, false) { _ = hear_pair() }
  tab.pointer_up()
  expect is_at(tab, 2)
}
