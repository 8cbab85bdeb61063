import test_tabs { css, open_tab }
import ../helpers {
  Answers, FakeSpeaker, anas_link, hear_pair, link_to, note_names, open_listen, saved_listener,
  seat_friend, steady_falls, store_roster, take_round,
}
import ../state/speaker { Speaker }

with test_tabs, Speaker = FakeSpeaker {}

test "two friends see which pairs they hear differently, and can play one" {
  tab = open_listen()
  take_round(tab, [0, 1, 2, 3, 4, 5])
  tab.click("Compare with a friend")
  seat_friend(tab, "Ana")
  take_round(tab, [2, 3, 4, 5, 6, 7, 8])
  tab.click("Compare with a friend")

  expect tab.is_visible("You may disagree about 2 of the 6 pairs")
  expect tab.texts(css("tr")) == [
    "Pair Ana Me Verdict",
    "C to F♯ ↑ up 2 of 2 not firm ↓ down 2 of 2 not firm may disagree",
    "C♯ to G ↑ up 2 of 2 not firm ↓ down 2 of 2 not firm may disagree",
    "D to G♯ split 1 of 2 not firm ↓ down 2 of 2 not firm unclear",
    "D♯ to A ↓ down 2 of 2 not firm ↓ down 2 of 2 not firm may agree",
    "E to A♯ ↓ down 2 of 2 not firm ↓ down 2 of 2 not firm may agree",
    "F to B ↓ down 2 of 2 not firm ↓ down 2 of 2 not firm may agree",
  ]
  expect tab.texts(css(".verdict")) == ["Uncertain: 2 orientations tie", "Highest between D and D♯"]
  expect tab.texts(css(".mirror:first-child .ringed")) == ["C", "C♯", "F♯", "G"]
  expect tab.count(css(".marked")) == 0
  tab.click("Play C♯ to G")
  expect hear_pair() == (1, 7)
  tab.click("Go and listen")
  expect tab.is_visible("Play another round")
}

// These links are typed out, since they're the README's example.
test "two links in a new browser give two circles and their verdict" {
  tab = open_tab("/#circle-416e61-7-3-3-3-3-3-3-3-0-0-0-0-0-0")
  tab.visit("/#circle-42656e-8-3-0-0-0-3-3-3-3-3-3-0-0-0")
  expect tab.texts(css("h3, .verdict"))
    == ["Ana", "Highest between D and D♯", "Ben", "Highest between F and F♯"]
  expect tab.is_visible("You disagree about 3 of the 6 pairs")
}

test "the headline counts only the pairs on which both are firm" {
  tab = open_tab(link_to("Ana", 1, 3, [3, 2, 0, 0, 0, 0, 1, 1, 0, 0, 0, 0]))
  tab.visit(link_to("Cy", 2, 3, [0, 0, 1, 1, 1, 1, 3, 3, 1, 1, 1, 1]))
  expect tab.is_visible("You disagree about 1 of the 6 pairs")
  expect tab.texts(css("td:last-child"))
    == ["disagree", "may disagree", "unclear", "unclear", "unclear", "unclear"]
  expect tab.texts(css(".heard"))[..4]
    == ["↓ down 5 of 6 firm", "↑ up 6 of 6 firm", "↓ down 4 of 6 not firm", "↑ up 6 of 6 firm"]
  expect tab.texts(css(".marked")) == ["C", "F♯", "C", "F♯"]
  expect tab.texts(css(".ringed")) == ["C♯", "G", "C♯", "G"]
}

test "two who are firm on every pair agree, up to the most rounds that a link can hold" {
  rounds = each(2, 4_294_967_295)
  falls = steady_falls(0, rounds)
  tab = open_tab(link_to("Ana", 1, rounds, falls))
  tab.visit(link_to("Cy", 2, rounds, falls))
  expect tab.is_visible("You agree about every pair")
  expect tab.texts(css(".heard")) == List.filled(12, "↓ down {2 * rounds} of {2 * rounds} firm")
}

test "any two of three can be compared, but nobody with themselves" {
  tab = open_listen()
  take_round(tab, [0, 1, 2, 3, 4, 5])
  seat_friend(tab, "Ana")
  take_round(tab, [])
  seat_friend(tab, "Bo")
  take_round(tab, [0, 1, 2, 3, 4, 5])
  tab.click("Compare")
  expect tab.texts(css("h3")) == ["Bo", "Ana"] and tab.is_visible("No clear disagreement yet")
  tab.type("Second listener", "Me")
  expect tab.texts(css("h3")) == ["Bo", "Me"]
  expect tab.texts(css("td:last-child")) == List.filled(6, "may agree")
  expect tab.is_visible("No clear disagreement yet")
  tab.type("First listener", "Me")
  expect tab.texts(css("h3")) == ["Me", "Bo"]
}

test "both circles have a chooser or neither has, and either chooser can swap them" {
  tab = open_tab(link_to("Ana", 1, 1, [0; 12]))
  expect tab.count(css("select")) == 0
  tab.visit(link_to("Cy", 2, 1, [0; 12]))
  expect tab.texts(css("h3")) == ["Ana", "Cy"] and tab.count(css(".mirror select")) == 2
  if each(true, false) {
    tab.type("First listener", "Cy")
  } else {
    tab.type("Second listener", "Ana")
  }

  expect tab.texts(css("h3")) == ["Cy", "Ana"]
  expect tab.value("First listener") == "2" and tab.value("Second listener") == "1"
}

test "the first listener is whoever had the chair as the screen opened, and the second is kept" {
  tab = open_listen()
  everyone = ["Me", "Di", "Ed", "Flo"]
  store_roster(tab, List.filled_by(4, i => saved_listener(i + 1, everyone[i], rounds: 1)))
  tab.click("Compare")
  tab.type("Second listener", "Di")
  open_listen().click(css(".seat", text: "Ed"))
  expect tab.texts(css("h3")) == ["Me", "Di"]
  tab.type("First listener", "Flo")
  tab.click("Compare")
  expect tab.texts(css("h3")) == ["Flo", "Di"]
  for screen in ["Play", "Compare"] { tab.click(screen) }
  expect tab.texts(css("h3")) == ["Ed", "Di"]
  expect open_tab(anas_link()).texts(css("h3")) == ["Ed", "Ana"]
}

test "a link from the first listener doesn't swap the two" {
  tab = open_tab(anas_link())
  for id, name in ["Bo", "Cy"] { tab.visit(link_to(name, id, 1, [0; 12])) }
  tab.type("Second listener", "Bo")
  tab.visit(anas_link(rounds: 2))
  expect tab.texts(css("h3")) == ["Ana", "Cy"]
}

test "with no circles, the screen leads to the ear test" {
  tab = open_tab("/")
  tab.click("Compare")
  tab.click("Go and listen")
  expect tab.is_visible("Start a round")
}

fn mostly_heard(answers: Answers, first: Int) -> Text {
  if answers.wins(first) == answers.wins(first + 6) { return "split" }
  if answers.wins(first) > answers.wins(first + 6) { "↓ down" } else { "↑ up" }
}

fn is_firm(answers: Answers, first: Int) -> Bool {
  (answers.wins(first) - answers.wins(first + 6)).pow(2) >= 5 * answers.rounds()
}

fn cell(answers: Answers, first: Int) -> Text {
  count = max(answers.wins(first), answers.wins(first + 6))
  firmness = if is_firm(answers, first) { "firm" } else { "not firm" }
  "{mostly_heard(answers, first)} {count} of {2 * answers.rounds()} {firmness}"
}

fn verdict(ana: Answers, bo: Answers, first: Int) -> Text {
  heard = [mostly_heard(ana, first), mostly_heard(bo, first)]
  if heard.has("split") { return "unclear" }
  word = if heard[0] == heard[1] { "agree" } else { "disagree" }
  if is_firm(ana, first) and is_firm(bo, first) { word } else { "may {word}" }
}

test "any two listeners are compared as a plain model says" (ana: Answers, bo: Answers) {
  set_time_limit(5m)
  var rows: List<Text> = ["Pair Ana Bo Verdict"], gold = List<Text>(), ringed = List<Text>()
  for first, name in note_names {
    word = verdict(ana, bo, first)
    if first < 6 {
      rows.push("{name} to {note_names[first + 6]} {cell(ana, first)} {cell(bo, first)} {word}")
    }

    if word == "disagree" { gold.push(name) }
    if word == "may disagree" { ringed.push(name) }
  }

  tab = open_tab(ana.link("Ana", 1))
  tab.visit(bo.link("Bo", 2))
  expect tab.texts(css("tr")) == rows
  expect tab.texts(css(".marked")) == gold + gold and tab.texts(css(".ringed")) == ringed + ringed
  expect tab.is_visible("Go and listen") == (gold.is_empty() and not ringed.is_empty())
  expect tab.texts(css(".differences h2")) == [
    if not gold.is_empty() {
      "You disagree about {gold.size / 2} of the 6 pairs"
    } else if not ringed.is_empty() {
      "You may disagree about {ringed.size / 2} of the 6 pairs"
    } else if [0, 1, 2, 3, 4, 5].all(first => verdict(ana, bo, first) == "agree") {
      "You agree about every pair"
    } else {
      "No clear disagreement yet"
    },
  ]
}
