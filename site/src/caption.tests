// The lines under the mount.
import test_tabs { BrowserTab, css, open_tab, wait }
import ./helpers { four_hooves }
import ./steps { build_footstool, pick, start_with_a_friend, tag }

with test_tabs

fn second_line(tab: BrowserTab) -> Text { tab.texts(css(".remark")).join("") }

test "the caption explains the tags for each player's first bone, and no later" {
  explanation = "Each tag shows the points that the blue theory and the red one would gain."
  tab = open_tab("/")
  start_with_a_friend(tab, "Sunday Sailback")
  expect second_line(tab)
    == "One crate of bones, and two theories. Make the fossil look more like yours."
  for socket in 1..=2 {
    pick(tab, :thigh)
    expect second_line(tab) == explanation
    tab.click(tag("the hips, socket {socket}"))
  }

  pick(tab, :thigh)
  expect second_line(tab) == "Prof. Rust added a thigh to the Sunday Sailback's leg."
}

test "the caption says when no ball socket is free, and then which bone a hint has picked" {
  tab = open_tab("/")
  start_with_a_friend(tab, "Sunday Sailback")
  build_footstool(tab, [])
  pick(tab, :spine)
  expect tab.count(css(".tag")) == 0
  expect steps.prompt(tab) == "The spine needs a ● ball socket, and none is free."
  tab.click("Hint")
  expect steps.prompt(tab) == "Dr. Cobalt's move. Try the hoof at the star."
}

test "the caption gives the beast's habits as it walks, and the last move once it's back" {
  set_time_limit(2m)
  tab = open_tab("/")
  tab.set_frame_rate(5)
  start_with_a_friend(tab, "Sunday Sailback")
  build_footstool(tab, four_hooves)
  wait(3s)
  expect second_line(tab) == "The Marsh Periscope. Grazed one valley while standing in another."
  tab.click("Back to the mount")
  expect second_line(tab)
    == "Prof. Rust added a hoof to the Sunday Sailback's leg. "
      + "It was the last hoof, and the Marsh Periscope still lacks one."
}
