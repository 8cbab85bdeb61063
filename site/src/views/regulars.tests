import test_tabs { BrowserTab, css, open_tab }
import ../helpers {
  FakeSpeaker, anas_link, damaged_link, link_to, open_listen, open_page, regulars, remove_regular,
  rename_regular, saved_listener, saved_roster, steady_falls, take_round,
}
import ../state/speaker { Speaker }

with test_tabs, Speaker = FakeSpeaker {}

test "a circle goes to a friend's phone by a link, and they compare it with their own" {
  tab = open_listen()
  take_round(tab, [0, 1, 2, 3, 4, 5])
  tab.click("Compare")
  tab.click("Share the circle of Me")
  tab.type("Name", "Zoë")
  tab.click("Get the link")
  tab.click("Copy the link")
  copied = tab.copied() else ""
  expect copied.starts_with("http") and tab.is_visible("Copied.")
  address = "/#{copied.cut('#').1 else ""}"

  phone = open_tab(address, browser: "phone")
  expect phone.is_visible("Do you hear what Zoë hears?")
  phone.click("Go and listen")
  take_round(phone, [6, 7, 8, 9, 10, 11])
  phone.click("Compare")
  expect phone.texts(css("h3, .verdict"))
    == ["Me", "Highest between G♯ and A", "Zoë", "Highest between D and D♯"]
  expect phone.is_visible("You may disagree about 6 of the 6 pairs")

  // The sender's own link changes nothing.
  tab.visit(address)
  expect tab.texts(css(".who")) == ["Zoë 1 round"]
}

test "a friend's newest link wins, however often and in whatever order links are opened" {
  tab = open_tab(anas_link())
  for rounds in [2, 2, 1] { tab.visit(anas_link(rounds: rounds)) }
  expect regulars(tab) == ["Ana 2 rounds, sent by link"]
}

test "a friend keeps the name that they were given here, when a newer link comes" {
  tab = open_tab(anas_link(rounds: 3))
  rename_regular(tab, "Ana", "ANA")
  tab.visit(anas_link(rounds: 4))
  tab.reload()
  expect regulars(tab) == ["ANA 4 rounds, sent by link"]
}

// test/refused_copy.py goes on from here, since a page test can't have the clipboard refuse.
test "a listener with a name gets their link at once" {
  ana = saved_listener(7, "Ana", rounds: 12, falls: steady_falls(0, 12))
  tab = open_page(roster: saved_roster([ana]))
  for button in ["Compare", "Share the circle of Ana"] { tab.click(button) }
  expect tab.value("Link").ends_with("#circle-416e61-7-12-12-12-12-12-12-12-00-00-00-00-00-00")
}

test "friends with the same name are told apart, and a link shows its own sender" {
  tab = open_tab(anas_link(id: 6))
  tab.visit(anas_link())
  tab.visit(anas_link(id: 8))
  expect tab.texts(css("h3")) == ["Ana", "Ana 3"]
  tab.visit(anas_link(rounds: 2))
  expect tab.texts(css("h3")) == ["Ana", "Ana 2"]
}

test "a first round doesn't make a second Me" {
  tab = open_tab(anas_link())
  rename_regular(tab, "Ana", "Me")
  tab.click("Go and listen")
  take_round(tab, [])
  expect regulars(tab) == ["Me 1 round, sent by link", "Me 2 1 round"]
}

test "a name is taken however its case, spaces and accents were typed" {
  alike = each("ZOË LI", "Zoë  Li", "Zoe\u{308} Li", "Zoë Li\u{a0}")
  tab = open_tab(link_to("Zoë Li", 8, 1, steady_falls(0, 1)))
  tab.visit(anas_link())
  tab.click("Rename Ana")
  tab.type("Name", alike)
  expect tab.is_disabled("Rename") and tab.is_visible("Someone here already has that name.")
  tab.click("Cancel")
  tab.visit(link_to(alike, 9, 1, steady_falls(0, 1)))
  expect regulars(tab)[2].ends_with(" 2 1 round, sent by link")
}

test "namesakes who were saved by an earlier page keep their answers" {
  falls = steady_falls(0, 1)
  tab = open_page(roster: saved_roster([
    saved_listener(1, "Me", rounds: 1, falls: falls, is_guest: true),
    saved_listener(2, "Me", rounds: 1, falls: falls),
  ]))
  expect regulars(tab) == ["Me 1 round, sent by link", "Me 1 round"]
}

test "a damaged link says so, and adds nobody" {
  tab = open_tab(damaged_link)
  expect tab.is_visible("That link is damaged. Ask your friend to send it again.")
  expect regulars(tab) == []
}

test "a link that has lost its last digit is damaged, and doesn't shut out the whole one" {
  whole = link_to("Ana", 7, 12, [12, 12, 12, 12, 12, 10, 10, 10, 10, 10, 10, 12])
  tab = open_tab(whole.first_bytes(whole.size - 1))
  expect tab.is_visible("That link is damaged. Ask your friend to send it again.")
  tab.visit(whole)
  expect tab.is_visible("Highest between C♯ and D")
  expect tab.is_visible("That agrees with 84 of 144 answers.")
}

test "a listener can be renamed, and is removed for good only after a yes" {
  tab = open_tab(anas_link())
  rename_regular(tab, "Ana", "Bo")
  tab.click("Remove Bo")
  tab.click("Cancel")
  expect regulars(tab) == ["Bo 1 round, sent by link"]
  remove_regular(tab, "Bo")
  tab.reload()
  expect regulars(tab) == []
}

test "removing a listener ends the round that they were in" {
  tab = open_listen()
  tab.click("Start a round")
  remove_regular(tab, "Me")
  tab.click("Listen")
  expect tab.is_visible("Start a round")
}

test "a browser that can't save still draws the circle" {
  tab = open_listen()
  tab.set_storage_full(true)
  take_round(tab, [0, 1, 2, 3, 4, 5])
  expect tab.is_visible("Highest between D and D♯")
}
