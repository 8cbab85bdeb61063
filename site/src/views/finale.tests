import test_tabs { BrowserTab, css, wait }
import ../helpers {
  FakeSpeaker, answer_together, hear_pair, link_to, note_names, open_listen, open_together,
  regulars, saved_listener, seat_on, sounding, store_roster,
}
import ../state/speaker { Speaker }

with test_tabs, Speaker = FakeSpeaker {}

fn title(first: Int) -> Text { "{note_names[first]} to {note_names[(first + 6) % 12]}" }

fn way(is_down: Bool) -> Text {
  if is_down { "↓ down" } else { "↑ up" }
}

// The row for a pair that `answer_together` has answered.
fn row_text(first: Int) -> Text {
  (ana, ben) = (way(first < 6), way(3 <= first < 9))
  "{title(first)} {ana} {ben} {if ana == ben { "alike" } else { "differently" }}"
}

fn open_finale() -> BrowserTab {
  tab = open_together()
  _ = answer_together(tab, 12)
  tab
}

test "the pairs are listed as they were played, with both answers, and each can be heard" {
  tab = open_together()
  played = answer_together(tab, 12)
  expect tab.texts(css("h2")) == ["You heard 6 of 12 differently"] and tab.is_focused(css("h2"))
  expect tab.texts(css("tr")) == ["Pair Ana Ben Heard"] + played.map(row_text)
  expect tab.count(css("mark")) == 6 and tab.count(css(".turned.different")) == 6

  for first in played {
    tab.click("Play {title(first)}")
    expect hear_pair() == (first, (first + 6) % 12)
  }

  for key in ["w", "s", "up", "down"] { tab.press(key) }
  expect regulars(tab) == ["Ana 1 round", "Ben 1 round"]
}

test "pairs that were put off are listed once each, in the order answered" {
  tab = open_together()
  var played = List<Int>()
  for _ in 0..4 {
    _ = hear_pair()
    tab.click("Ask me later")
    played += answer_together(tab, 2)
  }

  played += answer_together(tab, 4)
  expect played.sorted() == List.filled_by(12, note => note)
  expect tab.texts(css("tr"))[1..] == played.map(row_text)
}

test "two who always answer alike are told so" {
  tab = open_together()
  for _ in 0..12 {
    _ = hear_pair()
    for button in ["Ben: it went down", "Ana: it went down"] { tab.click(button) }
  }

  expect tab.texts(css("h2")) == ["You heard all 12 the same way"] and tab.is_focused(css("h2"))
  expect tab.count(css("mark")) == 0
}

test "a second press changes nothing, and nor does an early one" {
  tab = open_together()
  (first, _) = hear_pair()
  tab.press("w")
  after_one = tab.screen()
  tab.press("s")
  expect tab.screen() == after_one and tab.is_visible("Pair 1 of 12")
  tab.click("Hear it again")
  wait(1400ms)
  tab.press(each("up", "down"))
  wait(1s)
  tab.press("down")
  _ = answer_together(tab, 11)
  expect tab.texts(css("tr"))[1] == "{title(first)} ↑ up ↓ down differently"
}

test "Compare opens on the two of them, whoever is in the chair and whoever else has a circle" {
  tab = open_listen()
  store_roster(tab, [saved_listener(1, "Me", rounds: 1)])
  tab.click("Listen together")
  seat_on(tab, "right", "Ben")
  seat_on(tab, "left", "Ana")
  tab.click("Start together")
  _ = answer_together(tab, 12)
  tab.visit(link_to("Cy", 2, 1, [0; 12]))
  expect tab.texts(css("h3")) == ["Me", "Cy"]
  for button in ["Listen", "Compare your circles"] { tab.click(button) }
  expect tab.texts(css("h3")) == ["Ana", "Ben"]
  for button in ["Listen", "Compare"] { tab.click(button) }
  expect tab.texts(css("h3")) == ["Me", "Ben"]
}

test "the reveal goes when they're done, or drop the next round, or one of them is removed" {
  tab = open_finale()
  tab.click("Play C to F♯")
  wait(300ms)
  buttons = each(
    ["Done"][..],
    ["Play another round together", "Drop this round"][..],
    ["Compare", "Remove Ben", "Remove", "Listen"][..],
  )
  for button in buttons { tab.click(button) }
  expect tab.texts(css("h2")) == ["Up or down?"] and sounding() == []
}

test "a finger gives the last answer on a phone, and the reveal fits and is in view" {
  set_time_limit(120s)
  tab = open_together()
  tab.resize(360, 500)
  _ = answer_together(tab, 11)
  _ = hear_pair()
  tab.tap("Ana: it went up")
  tab.tap("Ben: it went down")
  wait(300ms)
  expect sounding() == [] and tab.bounding_box(css("#finale")).y >= 0.0
  expect not tab.overflows_horizontally(css("html, td"))
}
