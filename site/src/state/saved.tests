import test_tabs { BrowserTab, css, open_blank_tab, open_tab }
import ../helpers {
  FakeSpeaker, answer_together, link_to, open_listen, regulars, remove_regular, saved_listener,
  saved_text, seat_on, store_roster,
}
import ./speaker { Speaker }

with test_tabs, Speaker = FakeSpeaker {}

const failure = "Your changes couldn't be saved on this device."

test "removing a listener erases their name and answers, but not their partner's" {
  tab = open_listen()
  store_roster(tab, [saved_listener(1, "Ana")])
  tab.click("Listen together")
  seat_on(tab, "right", "Ben")
  tab.click("Start together")
  _ = answer_together(tab, 12)
  anas = ("Ana", "[1,1,1,1,1,1,0,0,0,0,0,0]")
  bens = ("Ben", "[0,0,0,1,1,1,1,1,1,0,0,0]")
  (gone, kept) = each((anas, bens), (bens, anas))
  remove_regular(tab, gone.0)
  text = saved_text(tab)
  expect text.contains(kept.0) and text.contains(kept.1)
  expect not text.contains(gone.0) and not text.contains(gone.1)
  tab.reload()
  expect regulars(tab) == ["{kept.0} 1 round"]
}

test "a link brings back a guest who was removed, with just its own answers" {
  tab = open_tab(link_to("Ana", 7, 3, [0; 12]))
  remove_regular(tab, "Ana")
  tab.visit(link_to("Ana", 7, 2, [0; 12]))
  tab.reload()
  expect regulars(tab) == ["Ana 2 rounds, sent by link"]
}

test "a change that doesn't fit is reported, and is saved with the next that does" {
  tab = open_tab("/")
  tab.set_storage_full(true)
  tab.visit(link_to("Ana", 7, 2, [0; 12]))
  expect tab.is_visible(failure) and tab.texts(css(".who")) == ["Ana 2 rounds, sent by link"]
  if each(true, false) { tab.click("Dismiss") }
  tab.set_storage_full(false)
  tab.visit(link_to("Ben", 8, 3, [0; 12]))
  expect not tab.is_visible(failure)
  tab.reload()
  expect regulars(tab) == ["Ana 2 rounds, sent by link", "Ben 3 rounds, sent by link"]
}

test "a save that can't be read is reported and set aside, and the others still count" {
  tab = open_blank_tab()
  store_roster(tab, [saved_listener(1, "Me")])
  tab.store(:local, "listeners/spoiled", "\{")
  tab.visit(link_to("Ana", 7, 2, [0; 12]))
  expect tab.has_text(css("[role=alert]"), "couldn't be read")
  tab.reload()
  expect regulars(tab) == ["Me 0 rounds", "Ana 2 rounds, sent by link"]
  expect tab.count(css("[role=alert]")) == 0
  expect tab.stored(:local, "listeners.unread/spoiled") == "\{"
}
