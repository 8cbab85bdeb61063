import test_tabs { css, open_tab }
import ../helpers {
  Answers, FakeSpeaker, hear_pair, note_names, open_listen, seat_friend, take_round,
}
import ../state/speaker { Speaker }

with test_tabs, Speaker = FakeSpeaker {}

test "two friends see which pairs they hear differently, and can play one" {
  tab = open_listen()
  take_round(tab, [0, 1, 2, 3, 4, 5])
  tab.click("Compare with a friend")
  seat_friend(tab, "Ana")
  take_round(tab, [2, 3, 4, 5, 6, 7, 8])
  tab.click("Compare with a friend")

  expect tab.is_visible("You disagree about 2 of the 6 pairs")
  expect tab.texts(css("tr")) == [
    "Pair Ana Me Verdict",
    "C to F♯ ↑ up ↓ down disagree",
    "C♯ to G ↑ up ↓ down disagree",
    "D to G♯ split ↓ down unclear",
    "D♯ to A ↓ down ↓ down agree",
    "E to A♯ ↓ down ↓ down agree",
    "F to B ↓ down ↓ down agree",
  ]
  expect tab.texts(css(".verdict")) == ["Uncertain: 2 orientations tie", "Highest between D and D♯"]
  expect tab.texts(css(".mirror:first-child .marked")) == ["C", "C♯", "F♯", "G"]
  tab.click("Play C♯ to G")
  expect hear_pair() == (1, 7)
}

test "any two of three can be compared, but nobody with themselves" {
  tab = open_listen()
  take_round(tab, [0, 1, 2, 3, 4, 5])
  seat_friend(tab, "Ana")
  take_round(tab, [])
  seat_friend(tab, "Bo")
  take_round(tab, [0, 1, 2, 3, 4, 5])
  tab.click("Compare")
  expect tab.texts(css("h3")) == ["Bo", "Ana"] and tab.is_visible("No clear disagreement yet")
  tab.type("Second listener", "Me")
  expect tab.texts(css("h3")) == ["Bo", "Me"] and tab.is_visible("You agree about every pair")
  tab.type("First listener", "Me")
  expect tab.texts(css("h3")) == ["Me", "Bo"]
}

test "with no circles, the screen leads to the ear test" {
  tab = open_tab("/")
  tab.click("Compare")
  tab.click("Go and listen")
  expect tab.is_visible("Start a round")
}

fn mostly_heard(answers: Answers, first: Int) -> Text {
  if answers.wins(first) == answers.wins(first + 6) { return "split" }
  if answers.wins(first) > answers.wins(first + 6) { "↓ down" } else { "↑ up" }
}

test "any two listeners are compared as a plain model says" (ana: Answers, bo: Answers) {
  set_time_limit(5m)
  var rows: List<Text> = ["Pair Ana Bo Verdict"], gold = List<Text>()
  for first, name in note_names {
    heard = [mostly_heard(ana, first), mostly_heard(bo, first)]
    word = if heard.has("split") {
      "unclear"
    } else if heard[0] == heard[1] {
      "agree"
    } else {
      "disagree"
    }

    if first < 6 {
      rows.push("{name} to {note_names[first + 6]} {heard[0]} {heard[1]} {word}")
    }

    if word == "disagree" { gold.push(name) }
  }

  tab = open_tab(ana.link("Ana", 1))
  tab.visit(bo.link("Bo", 2))
  expect tab.texts(css("tr")) == rows
  expect tab.texts(css(".marked")) == gold + gold
  expect tab.texts(css(".differences h2")) == [
    if not gold.is_empty() {
      "You disagree about {gold.size / 2} of the 6 pairs"
    } else if rows.any(row => row.ends_with("unclear")) {
      "No clear disagreement yet"
    } else {
      "You agree about every pair"
    },
  ]
}
