import test_tabs { BrowserTab, css, open_blank_tab, open_tab, wait }
import ./helpers { FakeSpeaker, answer_together, link_to, open_page, start_together, steady_falls }

test "every screen fits a phone, even with a long name" with test_tabs, Speaker = FakeSpeaker {} {
  set_time_limit(120s)
  tab = open_tab(link_to("W".repeat(20), 1, 1, [1, 1, 1, 1, 1, 1, 1, 0, 0, 0, 0, 0]))
  tab.resize(360, 740)
  tab.visit(link_to("Ana", 2, 1, steady_falls(2, 1)))
  expect not tab.overflows_horizontally(css("table"))
  for screen in ["Compare", "Play", "Now test your ears →", "Start a round"] {
    tab.click(screen)
    expect not tab.overflows_horizontally(css("html"))
  }
}

fn show_reveal(tab: BrowserTab, left: Str, right: Str) {
  start_together(tab, left, right)
  _ = answer_together(tab, 12)
  wait(2s)
}

// This has each of the five verdicts, and each lean.
fn show_comparison(tab: BrowserTab, left: Str, right: Str, rounds: Int) {
  (all, half) = (rounds, rounds / 2)
  tab.visit(link_to(left, 1, rounds, [all, all, all, all, all, 0, 0, 0, 0, 0, 0, all]))
  tab.visit(link_to(right, 2, rounds, [
    all,
    0,
    half + 1,
    half,
    half,
    0,
    0,
    all,
    half,
    half + 1,
    half,
    all,
  ]))
  tab.type("First listener", left)
  expect tab.texts(css("td:last-child"))
    == ["agree", "disagree", "may agree", "may disagree", "unclear", "agree"]
}

test "a phone shows whole verdicts" with test_tabs, Speaker = FakeSpeaker {} {
  set_time_limit(120s)
  tab = open_page(has_touch: true)
  if each(true, false) {
    show_reveal(tab, "Ana", "Ben")
  } else {
    show_comparison(tab, "Ana", "Ben", 20)
  }

  for width in [390, 360, 320] {
    tab.resize(width, 740)
    expect not tab.overflows_horizontally(css("td"))
  }
}

test "from 320 pixels up, all that's in either table is whole and needs no scrolling"
    with test_tabs, Speaker = FakeSpeaker {} {
  set_time_limit(120s)
  tab = open_page(has_touch: true)
  (left, right) = ("W".repeat(20), "MAXIMILIAN ALEXANDER")
  match each(none, 20, 2_000_000_000) {
    some(rounds) => show_comparison(tab, left, right, rounds)
    none => show_reveal(tab, left, right)
  }

  // These include both sides of each width at which the layout changes.
  for width in [320, 340, 360, 375, 390, 430, 480, 481, 600, 768, 769, 992, 993, 1280] {
    tab.resize(width, 740)
    expect not tab.overflows_horizontally(css("html, .pair-table, td, td *"))
  }
}

test "random use, with the real speaker, breaks nothing" with test_tabs {
  set_time_limit(120s)
  tab = open_page(address: each("/", link_to("Ana", 2, 1, steady_falls(2, 1))))
  tab.run_random_steps(40)
}
