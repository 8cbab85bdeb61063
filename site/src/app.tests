import test_tabs { css, open_tab }
import ./helpers { FakeSpeaker }

test "every screen fits a phone, even with a long name" with test_tabs, Speaker = FakeSpeaker {} {
  set_time_limit(120s)
  tab = open_tab("/#circle-{"57".repeat(20)}-1-1-1-1-1-1-1-1-1-0-0-0-0-0")
  tab.resize(360, 740)
  tab.visit("/#circle-416e61-2-1-0-0-1-1-1-1-1-1-0-0-0-0")
  expect not tab.overflows_horizontally(css("table"))
  for screen in ["Compare", "Play", "Now test your ears →", "Start a round"] {
    tab.click(screen)
    expect not tab.overflows_horizontally(css("html"))
  }
}

test "random use, with the real speaker, breaks nothing" with test_tabs {
  set_time_limit(120s)
  tab = open_tab(each("/", "/#circle-416e61-2-1-0-0-1-1-1-1-1-1-0-0-0-0"))
  tab.set_frame_rate(4)
  tab.run_random_steps(40)
}
