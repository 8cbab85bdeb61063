import test_tabs { BrowserTab, css }
import ../helpers { FakeSpeaker, hear_pair, open_listen, take_round }
import ../state/speaker { Speaker }

with test_tabs, Speaker = FakeSpeaker {}

fn caption(tab: BrowserTab) -> List<Text> { tab.texts(css("figcaption p")) }

fn petal(tab: BrowserTab, note: Str) -> Text? {
  tab.attribute(css("[data-note='{note}'] .petal"), "transform")
}

test "the circle is turned to the listener's top, and is still there after a reload" {
  tab = open_listen()
  expect caption(tab) == ["No circle yet", "Finish a round to draw it."]
  expect tab.count(css(".petal, .candidate, .peak")) == 0

  // D to G are the higher half, and the pair that begins on A♯ is heard the other way.
  take_round(tab, [2, 3, 4, 5, 6, 7, 10])
  tab.reload()
  tab.click("Listen")
  expect caption(tab) == ["Highest between E and F", "That agrees with 11 of 12 answers."]
  expect tab.texts(css(".spoke.upper")) == ["D", "D♯", "E", "F", "F♯", "G"]
  expect petal(tab, "F") == "rotate(15) scale(1)"
  expect petal(tab, "E") == "rotate(345) scale(0.5)"
  expect petal(tab, "A♯") == "rotate(165) scale(0.5)"
  expect tab.count(css(".petal")) == 7 and tab.count(css(".peak")) == 1
  expect tab.attribute(css("[data-note='F'] .bead"), "transform")
    == "rotate(15) translate(0 -122) rotate(-15)"
}

test "a tie is uncertain and has no top, until another round settles it" {
  tab = open_listen()
  take_round(tab, [2, 3, 4, 5, 6, 7, 8])
  expect caption(tab) == [
    "Uncertain: 2 orientations tie",
    "Each agrees with 11 of 12 answers. Another round may settle it.",
  ]
  expect tab.count(css(".peak, .spoke.upper")) == 0 and tab.count(css(".candidate")) == 2
  for angle in [135, 165] {
    expect tab.count(css(".candidate[transform^='rotate({angle})']")) == 1
  }

  take_round(tab, [3, 4, 5, 6, 7, 8])
  expect caption(tab) == ["Highest between F and F♯", "That agrees with 23 of 24 answers."]
}

test "a round that's dropped or cut short adds nothing" {
  tab = open_listen()
  take_round(tab, [9, 10, 11, 0, 1, 2])
  tab.click("Play another round")
  for _ in 0..11 {
    _ = hear_pair()
    tab.click("It went up")
  }

  if each(true, false) { tab.click("Drop this round") } else { tab.reload() }
  tab.click("Listen")
  expect caption(tab) == ["Highest between B and C", "That agrees with 12 of 12 answers."]
}
