import test_tabs { css, open_tab }
import ../helpers { FakeSpeaker, hear_pair, open_listen, seat_friend, take_round }
import ../state/speaker { Speaker }

with test_tabs, Speaker = FakeSpeaker {}

test "two friends see which pairs they hear differently, and can play one" {
  tab = open_listen()
  take_round(tab, [0, 1, 2, 3, 4, 5])
  tab.click("Compare with a friend")
  seat_friend(tab, "Ana")
  take_round(tab, [2, 3, 4, 5, 6, 7, 8])
  tab.click("Compare with a friend")

  expect tab.is_visible("You disagree about 2 of the 6 pairs")
  expect tab.texts(css("tr")) == [
    "Pair Ana Me Verdict",
    "C to F♯ ↑ up ↓ down disagree",
    "C♯ to G ↑ up ↓ down disagree",
    "D to G♯ split ↓ down unclear",
    "D♯ to A ↓ down ↓ down agree",
    "E to A♯ ↓ down ↓ down agree",
    "F to B ↓ down ↓ down agree",
  ]
  expect tab.texts(css(".verdict")) == ["Uncertain: 2 orientations tie", "Highest between D and D♯"]
  expect tab.texts(css(".mirror:first-child .marked")) == ["C", "C♯", "F♯", "G"]
  tab.click("Play C♯ to G")
  expect hear_pair() == (1, 7)
}

test "any two of three can be compared, but nobody with themselves" {
  tab = open_listen()
  take_round(tab, [0, 1, 2, 3, 4, 5])
  seat_friend(tab, "Ana")
  take_round(tab, [])
  seat_friend(tab, "Bo")
  take_round(tab, [0, 1, 2, 3, 4, 5])
  tab.click("Compare")
  expect tab.texts(css("h3")) == ["Bo", "Ana"] and tab.is_visible("No clear disagreement yet")
  tab.type("Second listener", "Me")
  expect tab.texts(css("h3")) == ["Bo", "Me"] and tab.is_visible("You agree about every pair")
  tab.type("First listener", "Me")
  expect tab.texts(css("h3")) == ["Me", "Bo"]
}

test "with no circles, the screen leads to the ear test" {
  tab = open_tab("/")
  tab.click("Compare")
  tab.click("Go and listen")
  expect tab.is_visible("Start a round")
}
