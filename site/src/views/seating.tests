import test_tabs { BrowserTab, css }
import ../helpers {
  FakeSpeaker, answer_together, link_to, open_listen, saved_listener, seat_on, store_roster,
  take_round,
}
import ../state/speaker { Speaker }

with test_tabs, Speaker = FakeSpeaker {}

fn offered(tab: BrowserTab) -> List<Int> {
  ["Ana", "Ben", "Cy"].map(name => tab.count(css("dialog option", text: name)))
}

// The names on the left and on the right, with "" for an empty seat.
fn sitters(tab: BrowserTab) -> List<Text> {
  ["left", "right"].map(side => {
    if tab.is_visible("Nobody on the {side} yet") { return "" }
    tab.texts(css("option[value='{tab.value("On the {side}")}']"))[0]
  })
}

test "neither a guest nor the same listener twice is offered, and a friend can be seated" {
  tab = open_listen()
  store_roster(tab, [saved_listener(1, "Ana")])
  tab.visit(link_to("Cy", 2, 1, [0; 12]))
  tab.click("Listen")
  tab.click("Listen together")
  expect offered(tab) == [1, 0, 0] and tab.is_disabled("Start together")
  seat_on(tab, "right", "Ben")
  expect offered(tab) == [1, 1, 0]
  tab.click("Start together")
  expect tab.texts(css(".place h3")) == ["Ana", "Ben"]
}

test "an empty device seats two, from either side" {
  tab = open_listen()
  tab.click("Listen together")
  seat_on(tab, "right", "Ben")
  expect tab.is_visible("Nobody on the left yet") and tab.is_disabled("Start together")
  seat_on(tab, "left", "Ana")
  tab.click("Start together")
  expect tab.texts(css(".place h3")) == ["Ana", "Ben"]
}

test "any two of three can sit on either side, and the chair stays as it was" {
  tab = open_listen()
  store_roster(tab, [saved_listener(1, "Ana"), saved_listener(2, "Ben"), saved_listener(3, "Cy")])
  tab.click(css(".seat", text: "Ben"))
  tab.click("Listen together")
  expect tab.value("On the left") == "2" and tab.value("On the right") == "1"
  tab.type("On the left", "Cy")
  tab.click("Swap sides")
  tab.click("Start together")
  expect tab.texts(css(".place h3")) == ["Ana", "Cy"]
  tab.click("Drop this round")
  expect tab.texts(css(".seat[aria-pressed=true]")) == ["Ben"]
}

test "a friend who takes the only listener's seat stays there, and gets their own answers" {
  tab = open_listen()
  take_round(tab, [])
  tab.click("Listen together")
  seat_on(tab, "left", "Ana")
  expect sitters(tab) == ["Ana", "Me"]
  seat_on(tab, "right", "Ben")
  expect sitters(tab) == ["Ana", "Ben"]
  tab.click("Start together")
  _ = answer_together(tab, 12)
  tab.click("Compare your circles")
  expect tab.texts(css(".who")) == ["Me 1 round", "Ana 1 round", "Ben 1 round"]
  expect tab.texts(css("h3, .verdict"))
    == ["Ana", "Highest between D and D♯", "Ben", "Highest between F and F♯"]
  tab.type("First listener", "Me")
  expect tab.texts(css(".verdict"))[0] == "Uncertain: 12 orientations tie"
}

type Move = left | right | swap

test "whoever is saved and whatever came before, a friend sits where they're seated" {
  tab = open_listen()
  store_roster(tab, [saved_listener(1, "Me"), saved_listener(2, "Di")][..each(0..=2)])
  tab.click("Listen together")
  var wanted = sitters(tab)
  for name in ["Ana", "Ben", "Cy"] {
    move = each(Move.all)
    if move == :swap {
      tab.click("Swap sides")
      wanted.reverse()
    } else {
      seat_on(tab, move.name, name)
      (own, other) = (Int(move), 1 - Int(move))
      if wanted[other] == "" { wanted[other] = wanted[own] }
      wanted[own] = name
    }

    expect sitters(tab) == wanted
  }

  if wanted.has("") { return }
  tab.click("Start together")
  expect tab.texts(css(".place h3")) == wanted
}
