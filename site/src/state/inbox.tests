import test_tabs { BoundingBox, BrowserTab, css, open_blank_tab, open_tab, wait }
import ../helpers { FakeSpeaker, hear_pair, seat_on }
import ./speaker { Speaker }

with test_tabs, Speaker = FakeSpeaker {}

const notice = "That link is damaged. Ask your friend to send it again."
const whole_link = "/#circle-437979-7-1-1-1-1-1-1-1-0-0-0-0-0-0"
const short_link = "/#circle-437979-7-1-1"

fn open_phone(address: Str) -> BrowserTab {
  tab = open_blank_tab()
  tab.add_touch_screen()
  tab.resize(390, 740)
  tab.visit(address)
  tab.set_frame_rate(4)
  tab
}

fn is_in_view(box: BoundingBox) -> Bool {
  0.0 <= box.x <= 390.0 - box.width and 0.0 <= box.y <= 740.0 - box.height
}

fn expect_clear_notice(tab: BrowserTab) {
  wait(500ms)
  box = tab.bounding_box(css("[role=alert]", showing: notice))
  expect is_in_view(box)
  expect not tab.bounding_boxes(css("header button, main button")).any(it => it.overlaps(box))
}

test "a damaged link's notice stays until it's dismissed, or a whole link is opened" {
  tab = open_tab(short_link)
  tab.click("Listen")
  wait(1m)
  expect tab.is_visible(notice)
  if each(true, false) { tab.click("Dismiss") } else { tab.visit(whole_link) }
  expect not tab.is_visible(notice)
  tab.visit(short_link)
  expect tab.is_visible(notice)
}

test "on a phone the notice covers no button, and is in view even if the page was scrolled" {
  set_time_limit(120s)
  tab = open_phone(short_link)
  expect_clear_notice(tab)
  tab.click("Dismiss")
  tab.click("The Quartet")
  expect tab.bounding_box(css("h1")).y < -100.0
  tab.visit(short_link)
  expect_clear_notice(tab)
}

test "on a phone a round for two has its buttons in view, with the notice or without" {
  set_time_limit(120s)
  tab = open_phone("/")
  for button in ["Listen", "Listen together"] { tab.click(button) }
  seat_on(tab, "left", "Ana")
  seat_on(tab, "right", "Ben")
  tab.click("Start together")
  _ = hear_pair()
  for has_notice in [false, true] {
    if has_notice {
      tab.visit(short_link)
      expect_clear_notice(tab)
    }

    boxes = tab.bounding_boxes(css(".answer")) + [tab.bounding_box("Ask me later")]
    expect boxes.size == 5 and boxes.all(is_in_view)
  }
}
