import math { tau }
import test_tabs { BrowserTab, css, open_tab }
import ../helpers {
  Answers, FakeSpeaker, answer_pairs, note_names, open_listen, seat_friend, take_round,
}
import ../state/speaker { Speaker }

with test_tabs, Speaker = FakeSpeaker {}

fn caption(tab: BrowserTab) -> List<Text> { tab.texts(css("figcaption p")) }

fn petal(tab: BrowserTab, note: Str) -> Text? {
  tab.attribute(css("[data-note='{note}'] .petal"), "transform")
}

test "the circle is turned to the listener's top, and is still there after a reload" {
  tab = open_listen()
  expect caption(tab) == ["No circle yet", "Finish a round to draw it."]
  expect tab.count(css(".petal, .candidate, .peak")) == 0

  // D to G are the higher half, and the pair that begins on A♯ is heard the other way.
  take_round(tab, [2, 3, 4, 5, 6, 7, 10])
  tab.reload()
  tab.click("Listen")
  expect caption(tab) == ["Highest between E and F", "That agrees with 11 of 12 answers."]
  expect tab.texts(css(".spoke.upper")) == ["D", "D♯", "E", "F", "F♯", "G"]
  expect petal(tab, "F") == "rotate(15) scale(1)"
  expect petal(tab, "E") == "rotate(345) scale(0.5)"
  expect petal(tab, "A♯") == "rotate(165) scale(0.5)"
  expect tab.count(css(".petal")) == 7 and tab.count(css(".peak")) == 1
  expect tab.attribute(css("[data-note='F'] .bead"), "transform")
    == "rotate(15) translate(0 -122) rotate(-15)"
}

test "a tie is uncertain and has no top, until another round settles it" {
  tab = open_listen()
  take_round(tab, [2, 3, 4, 5, 6, 7, 8])
  expect caption(tab) == [
    "Uncertain: 2 orientations tie",
    "The top may lie between E and F, or between F and F♯.",
    "Each agrees with 11 of 12 answers. Another round may settle it.",
  ]
  expect tab.count(css(".peak, .spoke.upper")) == 0 and tab.count(css(".candidate")) == 2
  for angle in [135, 165] {
    expect tab.count(css(".candidate[transform^='rotate({angle})']")) == 1
  }

  take_round(tab, [3, 4, 5, 6, 7, 8])
  expect caption(tab) == ["Highest between F and F♯", "That agrees with 23 of 24 answers."]
}

test "a tie of two says where each lies, and a tie of twelve has no list" {
  tab = open_listen()
  take_round(tab, [1, 2, 3, 4, 5])
  expect caption(tab) == [
    "Uncertain: 2 orientations tie",
    "The top may lie between D and D♯, or between D♯ and E.",
    "Each agrees with 11 of 12 answers. Another round may settle it.",
  ]

  seat_friend(tab, "Ben")
  take_round(tab, [])
  expect caption(tab) == [
    "Uncertain: 12 orientations tie",
    "Each agrees with 6 of 12 answers. Another round may settle it.",
  ]
}

test "a round that's dropped or cut short adds nothing" {
  tab = open_listen()
  take_round(tab, [9, 10, 11, 0, 1, 2])
  tab.click("Play another round")
  answer_pairs(tab, 11)
  if each(true, false) {
    tab.click("Drop this round")
    tab.click("Drop")
  } else {
    tab.reload()
  }

  tab.click("Listen")
  expect caption(tab) == ["Highest between B and C", "That agrees with 12 of 12 answers."]
}

// The model stands the circle up, with its top just after the note `top`, and measures heights.
fn height(note: Int, top: Int) -> F64 { (tau * (F64(note - top) - 0.5) / 12.0).cos() }

fn agreeing(answers: Answers, top: Int) -> Int {
  var count = 0
  for first in 0..12 {
    is_fall = height(first, top) > height(first + 6, top)
    count += if is_fall { answers.falls(first) } else { answers.rounds() - answers.falls(first) }
  }

  count
}

// Every note is in its place, with a petal as long as its share of its pair's answers.
fn expect_spokes(tab: BrowserTab, answers: Answers, degrees_of_c: Int) {
  for note, name in note_names {
    angle = (degrees_of_c + 30 * note).floor_mod(360)
    bead = ".mirror:first-child [data-note='{name}'] .bead"
    expect tab.texts(css(bead)) == [name]
    expect tab.attribute(css(bead), "transform")
      == "rotate({angle}) translate(0 -122) rotate({-angle})"
    if answers.wins(note) == 0 {
      expect tab.count(css("[data-note='{name}'] .petal")) == 0
    } else {
      share = (F64(answers.wins(note)) / F64(2 * answers.rounds())).round_to(3)
      expect petal(tab, name) == "rotate({angle}) scale({share})"
    }
  }
}

test "any answers are drawn and captioned as a plain model says" (answers: Answers) {
  set_time_limit(5m)
  scores = List.filled_by(12, top => agreeing(answers, top))
  best = scores.max() else panic("there are twelve")
  tops = List.filled_by(12, top => top).filter(top => scores[top] == best)
  score = "{best} of {12 * answers.rounds()} answers"

  tab = open_tab(answers.link("Ana", 1))
  if tops is [top] {
    expect caption(tab)[..2] == [
      "Highest between {note_names[top]} and {note_names[(top + 1) % 12]}",
      "That agrees with {score}.",
    ]
    expect tab.count(css(".peak")) == 1 and tab.count(css(".candidate")) == 0
    (upper, lower) = (tab.texts(css(".spoke.upper")), tab.texts(css(".spoke.lower")))
    for note, name in note_names {
      expect upper.has(name) == (height(note, top) > 0.0)
      expect lower.has(name) == (height(note, top) < 0.0)
    }

    expect_spokes(tab, answers, -30 * top - 15)
  } else {
    var lines: List<Text> = ["Uncertain: {tops.size} orientations tie"]
    if tops.size <= 3 {
      var places = tops.map(top => "between {note_names[top]} and {note_names[(top + 1) % 12]}")
      places[tops.size - 1] = "or {places[tops.size - 1]}"
      lines.push("The top may lie {places.join(", ")}.")
    }

    lines.push("Each agrees with {score}. Another round may settle it.")
    expect tab.texts(css(".mirror:first-child figcaption p")) == lines
    expect tab.count(css(".peak, .spoke.upper, .spoke.lower")) == 0
    expect tab.count(css(".candidate")) == tops.size
    for tied in tops {
      expect tab.count(css(".candidate[transform^='rotate({30 * tied + 15})']")) == 1
    }

    expect_spokes(tab, answers, 0)
  }
}
