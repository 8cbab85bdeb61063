import test_tabs { BrowserTab, css, open_blank_tab, open_tab }
import ../helpers { FakeSpeaker, answer_together, link_to, open_listen, saved_text, seat_on }
import ./speaker { Speaker }

with test_tabs, Speaker = FakeSpeaker {}

const failure = "Your changes couldn't be saved on this device."

fn regulars_after_reload(tab: BrowserTab) -> List<Text> {
  tab.reload()
  tab.click("Compare")
  tab.texts(css(".who"))
}

test "removing a listener erases their name and answers, but not their partner's" {
  tab = open_listen()
  tab.store(:local, "listeners", `{"listeners":[{"id":1,"name":"Ana"}]}`)
  tab.click("Listen together")
  seat_on(tab, "right", "Ben")
  tab.click("Start together")
  _ = answer_together(tab, 12)
  anas = ("Ana", "[1,1,1,1,1,1,0,0,0,0,0,0]")
  bens = ("Ben", "[0,0,0,1,1,1,1,1,1,0,0,0]")
  (gone, kept) = each((anas, bens), (bens, anas))
  for button in ["Compare", "Remove {gone.0}", "Remove"] { tab.click(button) }
  text = saved_text(tab)
  expect text.contains(kept.0) and text.contains(kept.1)
  expect not text.contains(gone.0) and not text.contains(gone.1)
  expect regulars_after_reload(tab) == ["{kept.0} 1 round"]
}

test "a link brings back a guest who was removed, with just its own answers" {
  tab = open_tab(link_to("Ana", 7, 3, [0; 12]))
  for button in ["Remove Ana", "Remove"] { tab.click(button) }
  tab.visit(link_to("Ana", 7, 2, [0; 12]))
  expect regulars_after_reload(tab) == ["Ana 2 rounds, sent by link"]
}

test "a change that doesn't fit is reported, and is saved with the next that does" {
  tab = open_tab("/")
  tab.set_storage_full(true)
  tab.visit(link_to("Ana", 7, 2, [0; 12]))
  expect tab.is_visible(failure) and tab.texts(css(".who")) == ["Ana 2 rounds, sent by link"]
  if each(true, false) { tab.click("Dismiss") }
  tab.set_storage_full(false)
  tab.visit(link_to("Ben", 8, 3, [0; 12]))
  expect not tab.is_visible(failure)
  expect regulars_after_reload(tab) == ["Ana 2 rounds, sent by link", "Ben 3 rounds, sent by link"]
}

test "a save that can't be read is reported and set aside, and the others still count" {
  tab = open_blank_tab()
  tab.store(:local, "listeners", `{"listeners":[{"id":1,"name":"Me"}]}`)
  tab.store(:local, "listeners/spoiled", "\{")
  tab.visit(link_to("Ana", 7, 2, [0; 12]))
  expect tab.has_text(css("[role=alert]"), "couldn't be read")
  expect regulars_after_reload(tab) == ["Me 0 rounds", "Ana 2 rounds, sent by link"]
  expect tab.count(css("[role=alert]")) == 0
  expect tab.stored(:local, "listeners.unread/spoiled") == "\{"
}
