import test_tabs { BrowserTab, css, open_blank_tab, open_tab, wait }
import ./helpers {
  FakeSpeaker, anas_link, answer_together, link_to, open_page, start_together, steady_falls,
}

const widest_name = "W".repeat(20)

// One round each, for a listener with the widest name and for Ana.
fn show_single_rounds(tab: BrowserTab) {
  tab.visit(link_to(widest_name, 1, 1, [1, 1, 1, 1, 1, 1, 1, 0, 0, 0, 0, 0]))
  tab.visit(link_to("Ana", 2, 1, steady_falls(2, 1)))
}

// This has the longest counts that a link can hold, beside the longest verdict.
fn show_most_rounds(tab: BrowserTab) {
  most = 4_294_967_295
  tab.visit(anas_link(id: 1))
  tab.visit(link_to("Cy", 2, most, [most, 0, 0, 0, 0, 0, 0, 9, 0, 0, 0, 0]))
  expect tab.is_visible("may disagree")
}

// This has each lean too.
fn show_every_verdict(tab: BrowserTab, left: Str, right: Str, rounds: Int) {
  (all, half, over) = (rounds, rounds / 2, rounds / 2 + 1)
  tab.visit(link_to(left, 1, rounds, steady_falls(11, rounds)))
  tab.visit(link_to(right, 2, rounds, [all, 0, over, half, half, 0, 0, all, half, over, half, all]))
  tab.type("First listener", left)
  expect tab.texts(css("td:last-child"))
    == ["agree", "disagree", "may agree", "may disagree", "unclear", "agree"]
}

fn show_reveal(tab: BrowserTab, left: Str, right: Str) {
  start_together(tab, left, right)
  _ = answer_together(tab, 12)
  wait(2s)
}

test "Play and Listen fit a phone" with test_tabs, Speaker = FakeSpeaker {} {
  set_time_limit(120s)
  tab = open_page(size: (360, 740))
  show_single_rounds(tab)
  for button in ["Play", "Now test your ears →", "Start a round"] {
    tab.click(button)
    expect not tab.overflows_horizontally(css("html"))
  }
}

type Scene = single_rounds | most_rounds | every_verdict | reveal_of_a_round

test "from 320 pixels up, all that's in either table is whole and needs no scrolling"
    with test_tabs, Speaker = FakeSpeaker {} {
  set_time_limit(120s)
  tab = open_page(has_touch: each(true, false))
  names = [("Ana", "Ben"), (widest_name[..], "MAXIMILIAN ALEXANDER")]
  match each(Scene.all) {
    :single_rounds => show_single_rounds(tab)
    :most_rounds => show_most_rounds(tab)
    :every_verdict => {
      (left, right) = each(names)
      show_every_verdict(tab, left, right, each(20, 2_000_000_000))
    }
    :reveal_of_a_round => {
      (left, right) = each(names)
      show_reveal(tab, left, right)
    }
  }

  // These include both sides of each width at which the layout changes.
  for width in [320, 340, 360, 375, 390, 430, 480, 481, 600, 768, 769, 992, 993, 1280] {
    tab.resize(width, 740)
    expect not tab.overflows_horizontally(css("html, .pair-table, table, td, td *"))
  }
}

test "random use, with the real speaker, breaks nothing" with test_tabs {
  set_time_limit(120s)
  tab = open_page(address: each("/", link_to("Ana", 2, 1, steady_falls(2, 1))))
  tab.run_random_steps(40)
}
