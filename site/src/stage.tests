// The bones on the mount, their joints and their tooltips.
import test_tabs { css, open_tab }
import ./steps { build_footstool, start_with_a_friend }

with test_tabs

test "the arrow keys wrap round the mounted bones, and leave Alt with an arrow to the browser" {
  hips = "Hips. Every match starts here."
  tab = open_tab("/")
  start_with_a_friend(tab, "Sunday Sailback")
  build_footstool(tab, [:hoof])
  expect tab.name_of(css(".picture")) == "The mount, with 5 bones on the hips"
  tab.press_in("Mute", "tab")
  expect tab.name_of(css(":focus")) == hips
  tab.press("left")
  expect tab.name_of(css(":focus")) == "Hoof. Marsh Periscope: leg, +3. Sunday Sailback: neck, +1."
  tab.press("right")
  expect tab.name_of(css(":focus")) == hips
  tab.press("alt+right")
  expect tab.name_of(css(":focus")) == hips
}
