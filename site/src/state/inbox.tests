import test_tabs { BoundingBox, BrowserTab, css, open_blank_tab, open_tab, wait }
import ../helpers { FakeSpeaker, anas_link, damaged_link, hear_pair, open_page, start_together }
import ./speaker { Speaker }

with test_tabs, Speaker = FakeSpeaker {}

const notice = "That link is damaged. Ask your friend to send it again."

fn is_in_view(box: BoundingBox) -> Bool {
  0.0 <= box.x <= 390.0 - box.width and 0.0 <= box.y <= 740.0 - box.height
}

fn expect_clear_notice(tab: BrowserTab) {
  wait(500ms)
  box = tab.bounding_box(css("[role=alert]", showing: notice))
  expect is_in_view(box)
  expect not tab.bounding_boxes(css("header button, main button")).any(it => it.overlaps(box))
}

test "a damaged link's notice stays until it's dismissed, or a whole link is opened" {
  tab = open_tab(damaged_link)
  tab.click("Listen")
  wait(1m)
  expect tab.is_visible(notice)
  if each(true, false) { tab.click("Dismiss") } else { tab.visit(anas_link()) }
  expect not tab.is_visible(notice)
  tab.visit(damaged_link)
  expect tab.is_visible(notice)
}

test "on a phone the notice covers no button, and is in view even if the page was scrolled" {
  set_time_limit(120s)
  tab = open_page(address: damaged_link, has_touch: true, size: (390, 740))
  expect_clear_notice(tab)
  tab.click("Dismiss")
  tab.click("The Quartet")
  expect tab.bounding_box(css("h1")).y < -100.0
  tab.visit(damaged_link)
  expect_clear_notice(tab)
}

test "on a phone a round for two has its buttons in view, with the notice or without" {
  set_time_limit(120s)
  tab = open_page(has_touch: true, size: (390, 740))
  start_together(tab, "Ana", "Ben")
  _ = hear_pair()
  for has_notice in [false, true] {
    if has_notice {
      tab.visit(damaged_link)
      expect_clear_notice(tab)
    }

    boxes = tab.bounding_boxes(css(".answer")) + [tab.bounding_box("Ask me later")]
    expect boxes.size == 5 and boxes.all(is_in_view)
  }
}
