import test_tabs { BrowserTab, css, open_blank_tab, open_tab, wait }
import ../helpers { FakeSpeaker, take_round }
import ./speaker { Speaker }

with test_tabs, Speaker = FakeSpeaker {}

const notice =
  "The answers saved in this browser couldn't be read, so the page has started without them."

const anas_link = "/#circle-416e61-7-1-1-1-1-1-1-1-0-0-0-0-0-0"

fn open_with_saved(text: Str, address: Str) -> BrowserTab {
  tab = open_blank_tab()
  tab.store(:local, "listeners", text)
  tab.visit(address)
  tab.set_frame_rate(4)
  tab
}

test "answers that can't be read are reported on any screen, until that's dismissed" {
  short_tally = `{"listeners":[{"id":1,"name":"Me","tally":{"rounds":1,"falls":[1]}}]}`

  // A link opens another screen, and saves its guest at once.
  tab = open_with_saved(each("\{", "", short_tally), each("/", anas_link))
  expect tab.is_visible(notice)
  for button in ["Compare", "Listen", "Start a round"] { tab.click(button) }
  wait(1m)
  expect tab.is_visible(notice)
  tab.click("Dismiss")
  tab.click("Play")
  wait(1s)
  expect not tab.is_visible(notice)
}

test "a new round is saved in place of the unreadable text, which is still kept" {
  tab = open_with_saved("\{", each("/", anas_link))
  expect tab.is_visible(notice)
  tab.click("Listen")
  take_round(tab, [0, 1, 2, 3, 4, 5])
  tab.reload()
  tab.click("Listen")
  expect not tab.is_visible(notice) and tab.is_visible("Highest between D and D♯")
  expect tab.stored(:local, "listeners.unread") == "\{"
}

test "a first visit has no notice, and gets one only if its answers are spoiled later" {
  tab = open_tab(each("/", anas_link))
  expect not tab.is_visible(notice)
  tab.store(:local, "listeners", "\{")
  expect tab.is_visible(notice)
}

test "the notice covers no button on a small phone" {
  set_time_limit(120s)
  tab = open_with_saved("\{", "/")
  tab.resize(360, 640)
  for button in ["Play", "Compare", "Listen", "Start a round"] {
    tab.click(button)
    box = tab.bounding_box(css("[role=alert]", showing: notice))
    expect not tab.bounding_boxes(css("header button, main button")).any(it => it.overlaps(box))
  }
}
