import test_tabs { BrowserTab, css, open_blank_tab, open_tab, role, wait }
import ../helpers {
  FakeSpeaker, anas_link, answer_together, damaged_link, link_to, open_listen, open_page, regulars,
  remove_regular, rename_regular, saved_listener, saved_roster, saved_text, seat_friend, seat_on,
  store_roster, take_round,
}
import ./speaker { Speaker }

with test_tabs, Speaker = FakeSpeaker {}

const failure = "Your changes couldn't be saved on this device."

const unreadable =
  "The answers saved in this browser couldn't be read, so the page has started without them."

// Pages that are in use have written just this text, so it has to stay as it is.
const written = [
  (
    "listeners",
    `{"listeners":[{"id":1,"name":"Me","tally":{"rounds":2,"falls":[2,2,2,2,2,2,0,0,0,0,0,0]}}]}`,
  ),
  (
    "listeners/s1",
    `{"id":"s1","step":1,"entries":[{"listener_id":5,"life":0,"deed":{"enrolled":"Di"}}]}`,
  ),
  (
    "listeners/s2",
    `{"id":"s2","step":2,"entries":[{"listener_id":1,"life":0,"deed":{"played":{"rounds":1,"falls":[1,1,1,1,1,1,0,0,0,0,0,0]}}}]}`,
  ),
  (
    "listeners/s3",
    `{"id":"s3","step":3,"entries":[{"listener_id":5,"life":0,"deed":{"renamed":"Jo"}}]}`,
  ),
  ("listeners/s5", `{"id":"s5","step":5,"entries":[{"listener_id":7,"life":1,"deed":"removed"}]}`),
  (
    "listeners/s6",
    `{"id":"s6","step":6,"entries":[{"listener_id":8,"life":0,"deed":{"welcomed":["Ben",{"rounds":3,"falls":[0,0,0,3,3,3,3,3,3,0,0,0]}]}}]}`,
  ),
]

test "every kind of save is read as it was written" {
  tab = open_blank_tab()
  for (key, text) in written { tab.store(:local, key, text) }
  tab.visit("/")
  expect regulars(tab) == ["Me 3 rounds", "Jo 0 rounds", "Ben 3 rounds, sent by link"]
  expect tab.is_visible("You disagree about 3 of the 6 pairs") and tab.count(role(:alert)) == 0
}

// Each save's text after its id, which is random. Up to nine come in the order of their steps.
fn saves_in(tab: BrowserTab) -> List<Text> {
  var found = List<Text>()
  for key in tab.stored_keys(:local) {
    id = key.strip_prefix("listeners/") else continue
    text = tab.stored(:local, key) else panic("the key was listed")
    found.push(text.strip_prefix(`{"id":"` + id + `",`) else panic("a save has its key's id"))
  }

  found.sorted()
}

test "a round for two is one save, in the roster's order, and a removal takes out only its own" {
  tab = open_listen()
  store_roster(tab, [saved_listener(1, "Ben"), saved_listener(2, "Ana")])
  for button in ["Listen together", "Swap sides", "Start together"] { tab.click(button) }
  _ = answer_together(tab, 12)
  bens =
    `{"listener_id":1,"life":0,"deed":{"played":{"rounds":1,"falls":[0,0,0,1,1,1,1,1,1,0,0,0]}}}`
  anas =
    `{"listener_id":2,"life":0,"deed":{"played":{"rounds":1,"falls":[1,1,1,1,1,1,0,0,0,0,0,0]}}}`
  expect saves_in(tab) == [`"step":1,"entries":[` + bens + "," + anas + "]}"]

  remove_regular(tab, "Ben")
  expect saves_in(tab) == [
    `"step":1,"entries":[` + anas + "]}",
    `"step":2,"entries":[{"listener_id":1,"life":1,"deed":"removed"}]}`,
  ]
}

test "a save has the name that the listener got, and what changes nothing isn't saved" {
  tab = open_page(roster: saved_roster([saved_listener(1, "Ana")]))
  for rounds in [1, 1] { tab.visit(anas_link(rounds: rounds)) }
  tab.visit(anas_link(id: 1))
  rename_regular(tab, "Ana 2", "Me")
  rename_regular(tab, "Me", "Me")
  for rounds in [2, 1] { tab.visit(anas_link(rounds: rounds)) }
  expect saves_in(tab) == [
    `"step":1,"entries":[{"listener_id":7,"life":0,"deed":{"welcomed":["Ana 2",{"rounds":1,"falls":[1,1,1,1,1,1,0,0,0,0,0,0]}]}}]}`,
    `"step":2,"entries":[{"listener_id":7,"life":0,"deed":{"renamed":"Me"}}]}`,
    `"step":3,"entries":[{"listener_id":7,"life":0,"deed":{"welcomed":["Me",{"rounds":2,"falls":[2,2,2,2,2,2,0,0,0,0,0,0]}]}}]}`,
  ]

  remove_regular(tab, "Ana")
  for button in ["Listen", "Start a round"] { tab.click(button) }
  expect saves_in(tab)[4].ends_with(`,"life":0,"deed":{"enrolled":"Me 2"}}]}`)
}

test "removing a listener erases their name and answers, but not their partner's" {
  tab = open_listen()
  store_roster(tab, [saved_listener(1, "Ana")])
  tab.click("Listen together")
  seat_on(tab, "right", "Ben")
  tab.click("Start together")
  _ = answer_together(tab, 12)
  anas = ("Ana", "[1,1,1,1,1,1,0,0,0,0,0,0]")
  bens = ("Ben", "[0,0,0,1,1,1,1,1,1,0,0,0]")
  (gone, kept) = each((anas, bens), (bens, anas))
  remove_regular(tab, gone.0)
  text = saved_text(tab)
  expect text.contains(kept.0) and text.contains(kept.1)
  expect not text.contains(gone.0) and not text.contains(gone.1)
  tab.reload()
  expect regulars(tab) == ["{kept.0} 1 round"]
}

test "a link brings back a guest who was removed, with just its own answers" {
  tab = open_tab(link_to("Ana", 7, 3, [0; 12]))
  remove_regular(tab, "Ana")
  tab.visit(link_to("Ana", 7, 2, [0; 12]))
  tab.reload()
  expect regulars(tab) == ["Ana 2 rounds, sent by link"]
}

test "a change that doesn't fit is reported, and is saved with the next that does" {
  tab = open_tab("/")
  tab.set_storage_full(true)
  tab.visit(link_to("Ana", 7, 2, [0; 12]))
  expect tab.is_visible(failure) and tab.texts(css(".who")) == ["Ana 2 rounds, sent by link"]
  if each(true, false) { tab.click("Dismiss") }
  tab.set_storage_full(false)
  tab.visit(link_to("Ben", 8, 3, [0; 12]))
  expect not tab.is_visible(failure)
  tab.reload()
  expect regulars(tab) == ["Ana 2 rounds, sent by link", "Ben 3 rounds, sent by link"]
}

test "a save that can't be read is reported and set aside, and the others still count" {
  tab = open_blank_tab()
  store_roster(tab, [saved_listener(1, "Me")])
  tab.store(:local, "listeners/spoiled", "\{")
  tab.visit(link_to("Ana", 7, 2, [0; 12]))
  expect tab.has_text(css("[role=alert]"), "couldn't be read")
  tab.reload()
  expect regulars(tab) == ["Me 0 rounds", "Ana 2 rounds, sent by link"]
  expect tab.count(css("[role=alert]")) == 0
  expect tab.stored(:local, "listeners.unread/spoiled") == "\{"
}

test "answers that can't be read are reported on any screen, until that's dismissed" {
  short_tally = saved_roster([saved_listener(1, "Me", rounds: 1, falls: [1])])

  // A link opens another screen, and saves its guest at once.
  tab = open_page(address: each("/", anas_link()), roster: each("\{", "", short_tally))
  expect tab.is_visible(unreadable)
  for button in ["Compare", "Listen", "Start a round"] { tab.click(button) }
  wait(1m)
  expect tab.is_visible(unreadable)
  tab.click("Dismiss")
  tab.click("Play")
  wait(1s)
  expect not tab.is_visible(unreadable)
}

test "a new round is saved in place of the unreadable text, which is still kept" {
  tab = open_page(address: each("/", anas_link()), roster: "\{")
  expect tab.is_visible(unreadable)
  tab.click("Listen")
  take_round(tab, [0, 1, 2, 3, 4, 5])
  tab.reload()
  tab.click("Listen")
  expect not tab.is_visible(unreadable) and tab.is_visible("Highest between D and D♯")
  expect tab.stored(:local, "listeners.unread") == "\{"
}

test "a first visit has no notice, and gets one only if its answers are spoiled later" {
  tab = open_tab(each("/", anas_link()))
  expect not tab.is_visible(unreadable)
  tab.store(:local, "listeners", "\{")
  expect tab.is_visible(unreadable)
}

test "three notices show in their order, and each is dismissed by itself" {
  tab = open_blank_tab()
  tab.store(:local, "listeners", "\{")
  tab.set_storage_full(true)
  for address in [anas_link(), damaged_link] { tab.visit(address) }
  damaged = "That link is damaged. Ask your friend to send it again."
  expect tab.texts(css(".notice p")) == [unreadable, failure, damaged]
  tab.click(css("#unsaved button"))
  expect tab.texts(css(".notice p")) == [unreadable, damaged]
  expect regulars(tab) == ["Ana 1 round, sent by link"]
}

test "the notice about unreadable answers covers no button on a small phone" {
  set_time_limit(120s)
  tab = open_page(roster: "\{")
  tab.resize(360, 640)
  for button in ["Play", "Compare", "Listen", "Start a round"] {
    tab.click(button)
    box = tab.bounding_box(css("[role=alert]", showing: unreadable))
    expect not tab.bounding_boxes(css("header button, main button")).any(it => it.overlaps(box))
  }
}

fn texts_in(tab: BrowserTab) -> Map<Text, Text?> {
  Map.of(tab.stored_keys(:local), key => (key, tab.stored(:local, key)))
}

// Two tabs that save within a few milliseconds see nothing of each other. So each has a browser of
// its own here, and gets the other's writes afterward. Under one key, the second tab's write stays.
fn at_once(first: BrowserTab, second: BrowserTab, steps: fn()) {
  before = texts_in(first)
  steps()
  var writes = Map<Text, Text?>()
  for tab in [first, second] {
    for key in before.keys() + tab.stored_keys(:local) {
      text = tab.stored(:local, key)
      if text != (before.get(key) else none) { writes[key] = text }
    }
  }

  for key, text in writes {
    for tab in [first, second] { tab.store(:local, key, text) }
  }

  wait(100ms)
}

// Two tabs that have the same listeners, for `at_once`.
fn open_two(everyone: [Text]) -> (BrowserTab, BrowserTab) {
  text = saved_roster(everyone)
  (open_page(browser: "first", roster: text), open_page(browser: "second", roster: text))
}

// Both tabs have just these listeners, in the same order, and still do after a reload.
fn expect_settled(first: BrowserTab, second: BrowserTab, wanted: [Text]) {
  for is_reloaded in [false, true] {
    if is_reloaded {
      for tab in [first, second] { tab.reload() }
    }

    expect regulars(first).sorted() == wanted.sorted() and regulars(second) == regulars(first)
  }
}

test "two links that are opened at once both join" {
  (first, second) = open_two([saved_listener(1, "Me", rounds: 20)])
  at_once(first, second, () => {
    first.visit(link_to("Ana", 7, 3, [0; 12]))
    second.visit(link_to("Ben", 8, 3, [0; 12]))
  })

  guests: List<Text> = ["Ana 3 rounds, sent by link", "Ben 3 rounds, sent by link"]
  expect_settled(first, second, guests + ["Me 20 rounds"])
}

test "a round that ends as a link loads counts once, and the friend stays until she's removed" {
  (first, second) = open_two([saved_listener(1, "Me", rounds: 20)])
  (player, reader) = each((first, second), (second, first))
  at_once(first, second, () => {
    player.click("Listen")
    take_round(player, [])
    reader.visit(link_to("Ana", 7, 3, [0; 12]))
  })

  expect_settled(first, second, ["Me 21 rounds", "Ana 3 rounds, sent by link"])
  at_once(first, second, () => remove_regular(player, "Ana"))
  expect_settled(first, second, ["Me 21 rounds"])
}

// Every kind of thing that saves. Me and Di are this device's listeners, and Cy is a guest.
type Errand = play_together | seat_eve | anas_link | cys_link | rename_di | remove_di | remove_cy

fn run(tab: BrowserTab, errand: Errand) {
  match errand {
    :play_together => {
      for button in ["Listen", "Listen together", "Start together"] { tab.click(button) }
      _ = answer_together(tab, 12)
    }
    :seat_eve => {
      tab.click("Listen")
      seat_friend(tab, "Eve")
    }
    :anas_link => tab.visit(link_to("Ana", 7, 3, [0; 12]))
    :cys_link => tab.visit(link_to("Cy", 3, 4, [0; 12]))
    :rename_di => rename_regular(tab, "Di", "Jo")
    :remove_di => remove_regular(tab, "Di")
    :remove_cy => remove_regular(tab, "Cy")
  }
}

fn regulars_after(errands: [Errand]) -> List<Text> {
  played = errands.count(it => it == :play_together)
  var wanted: List<Text> = ["Me {20 + played} rounds"]
  if not errands.has(:remove_di) {
    wanted.push("{if errands.has(:rename_di) { "Jo" } else { "Di" }} {5 + played} rounds")
  }

  if not errands.has(:remove_cy) {
    wanted.push("Cy {if errands.has(:cys_link) { 4 } else { 2 }} rounds, sent by link")
  }

  if errands.has(:anas_link) { wanted.push("Ana 3 rounds, sent by link") }
  if errands.has(:seat_eve) { wanted.push("Eve 0 rounds") }
  if errands.all(it => it == :seat_eve) { wanted.push("Eve 2 0 rounds") }
  wanted
}

test "whatever two tabs do at the same moment, both end up with all of it" {
  set_time_limit(120s)
  (first, second) = open_two([
    saved_listener(1, "Me", rounds: 20),
    saved_listener(2, "Di", rounds: 5),
    saved_listener(3, "Cy", rounds: 2, is_guest: true),
  ])
  one = each(Errand.all)
  errands = [one, each(Errand.all[Int(one)..])]
  at_once(first, second, () => {
    run(first, errands[0])
    run(second, errands[1])
  })

  expect_settled(first, second, regulars_after(errands))
}
