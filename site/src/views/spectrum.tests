import test_tabs { BoundingBox, css, open_tab, wait }
import ../helpers { FakeSpeaker }
import ../state/speaker { Speaker }

with test_tabs, Speaker = FakeSpeaker {}

test "each tone's bar is at its height, and as long as it's loud" {
  tab = open_tab("/")
  tab.click("Step down")
  tab.key_down("f")
  expect tab.count(css(".levels line")) == 18

  // A fifth above B is F♯, whose fifth tone is at the bell's peak.
  middle = css(".levels.voice-follow line:nth-child(5)")
  expect tab.attribute(middle, "y1") == "50%" and tab.attribute(middle, "x2") == "98%"

  // B's highest tone is 1/108 from the top, and nearly silent.
  highest = css(".levels.voice-lead line:nth-child(9)")
  expect tab.attribute(highest, "y1") == "0.93%" and tab.attribute(highest, "x2") == "84.01%"
}

test "a harmony's trail is at its own pitch, and scrolls away once it's let go" {
  tab = open_tab("/")
  tab.type("Spin", "0")
  tab.key_down("f")
  wait(1s)
  expect (tab.attribute(css(".stroke.voice-follow"), "d") else "").ends_with("L0 7000")
  tab.key_up("f")
  tab.set_frame_rate(10)
  wait(31s)
  expect tab.count(css(".stroke.voice-follow")) == 0
}

test "a rising trail ends at its tone's bar" {
  tab = open_tab("/")
  bar = tab.bounding_box(css(".levels line:nth-child(5)"))
  expect tab.bounding_box(css(".spectrum use:nth-of-type(5)"))
    .overlaps(BoundingBox { x: bar.x - 2.0, y: bar.y - 2.0, width: 4.0, height: 4.0 })
}
