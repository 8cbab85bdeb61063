import test_tabs { css }
import ../helpers {
  FakeSpeaker, finish_round, open_listen, regulars, remove_regular, saved_listener, seat_friend,
  store_roster, take_round,
}
import ../state/speaker { Speaker }

with test_tabs, Speaker = FakeSpeaker {}

test "a friend's round goes to their own circle, and they keep the chair after a reload" {
  tab = open_listen()
  take_round(tab, [0, 1, 2, 3, 4, 5])
  seat_friend(tab, "  Ana ")
  tab.reload()
  tab.click("Listen")
  expect tab.texts(css("h3, .verdict")) == ["Ana", "No circle yet"]
  take_round(tab, [6, 7, 8, 9, 10, 11])
  expect tab.texts(css("h3, .verdict")) == ["Ana", "Highest between G♯ and A"]
  tab.click(css(".seat", text: "Me"))
  expect tab.texts(css("h3, .verdict")) == ["Me", "Highest between D and D♯"]
}

test "a name can't be blank or taken, and a form that's left adds nobody" {
  tab = open_listen()
  tab.click("Start a round")
  tab.click("Drop this round")
  tab.click("Seat a friend")
  tab.type("Name", "  ")
  expect tab.is_disabled("Take the chair")
  tab.type("Name", "Me")
  expect tab.is_disabled("Take the chair") and tab.is_visible("Someone here already has that name.")
  tab.type("Name", "Bo")
  tab.press("escape")
  expect tab.texts(css(".seat")) == ["Me"]
}

test "rounds that overlap in two tabs both count" {
  first = open_listen()
  first.click("Start a round")
  first.press("escape")
  second = open_listen()
  take_round(second, [0, 1, 2, 3, 4, 5])
  first.click("Play the pair")
  finish_round(first, [0, 1, 2, 3, 4, 5])
  for tab in [first, second] { expect tab.is_visible("That agrees with 24 of 24 answers.") }
}

test "a round goes to whoever began it, though another tab gives the chair to a friend" {
  first = open_listen()
  first.click("Start a round")
  first.press("escape")
  seat_friend(open_listen(), "Ana")
  first.click("Play the pair")
  finish_round(first, [0, 1, 2, 3, 4, 5])
  expect regulars(first) == ["Me 1 round", "Ana 0 rounds"]
}

test "the chair goes to the first listener when the one who's in it is removed" {
  tab = open_listen()
  store_roster(tab, [saved_listener(1, "Me"), saved_listener(2, "Ana"), saved_listener(3, "Ben")])
  tab.click(css(".seat", text: "Ben"))
  remove_regular(tab, "Ben")
  if each(true, false) { tab.reload() }
  tab.click("Listen")
  expect tab.texts(css(".seat[aria-pressed=true]")) == ["Me"]
}
