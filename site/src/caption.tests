// The lines under the mount.
import test_tabs { BrowserTab, css, open_tab, wait }
import ./helpers { four_hooves }
import ./steps {
  bone_count, build_footstool, pick, place, prompt, scores, start_with_a_friend, tag,
}

with test_tabs

fn second_line(tab: BrowserTab) -> Text { tab.texts(css(".remark")).join("") }

test "the caption explains the tags for each player's first bone, and no later" {
  explanation = "Each tag shows the points that the blue theory and the red one would gain."
  tab = open_tab("/")
  start_with_a_friend(tab, "Sunday Sailback")
  expect second_line(tab)
    == "One crate of bones, and two theories. Make the fossil look more like yours."
  for socket in 1..=2 {
    pick(tab, :thigh)
    expect second_line(tab) == explanation
    tab.click(tag("the hips, socket {socket}"))
  }

  pick(tab, :thigh)
  expect second_line(tab) == "Prof. Rust added a thigh to the Sunday Sailback's leg."
}

test "the caption says when no ball socket is free, and then which bone a hint has picked" {
  tab = open_tab("/")
  start_with_a_friend(tab, "Sunday Sailback")
  build_footstool(tab, [])
  pick(tab, :spine)
  expect tab.count(css(".tag")) == 0
  expect prompt(tab) == "The spine needs a ● ball socket, and none is free."
  tab.click("Hint")
  expect prompt(tab) == "Dr. Cobalt's move. Try the hoof at the star."
}

test "the caption gives the beast's habits as it walks, and the last move once it's back" {
  set_time_limit(2m)
  tab = open_tab("/")
  tab.set_frame_rate(5)
  start_with_a_friend(tab, "Sunday Sailback")
  build_footstool(tab, four_hooves)
  wait(3s)
  expect second_line(tab) == "The Marsh Periscope. Grazed one valley while standing in another."
  tab.click("Back to the mount")
  expect second_line(tab)
    == "Prof. Rust added a hoof to the Sunday Sailback's leg. "
      + "It was the last hoof, and the Marsh Periscope still lacks one."
}

test "a bone that fits nowhere says why, and can be put back" {
  tab = open_tab("/")
  pick(tab, :skull)
  expect prompt(tab) == "The skull needs a ◆ peg socket, and none is free."
  pick(tab, :skull)
  expect prompt(tab) == "Your move. Pick a bone from the crate."
  pick(tab, :thigh)
  tab.press("escape")
  expect tab.count(css(".tag")) == 0
}

test "the caption tells two friends the least that a dead end costs" {
  tab = open_tab("/")
  tab.set_frame_rate(5)
  start_with_a_friend(tab, "Committee")
  place(tab, :spine, "the hips, socket 1")
  place(tab, :taper, "the hips, socket 2")
  place(tab, :hoof, "bone 2,")
  place(tab, :taper, "the hips, socket 3")
  place(tab, :hoof, "bone 4,")
  place(tab, :taper, "the hips, socket 4")
  place(tab, :ribcage, "bone 1,")
  place(tab, :club, "bone 6,")
  expect scores(tab) == ["14", "16"]
  expect tab.texts(css(".remark")) == [
    "Prof. Rust added a club to the Committee's tail. "
      + "That stops the Marsh Periscope's leg 1 bone short.",
  ]
}

test "a tie says who gets the label, and playing again clears the hall" {
  set_time_limit(2m)
  tab = open_tab("/")
  tab.set_frame_rate(5)
  start_with_a_friend(tab, "Sunday Sailback")
  build_footstool(tab, [:hoof, :hoof, :claw, :claw])
  expect prompt(tab) == "Level at 16 each. Prof. Rust won, having moved second."
  wait(5s)
  tab.click("Play again")
  tab.click("Open the crate")
  wait(20s)
  expect bone_count(tab) == 0 and tab.count(css(".placard")) == 0 and scores(tab) == ["0", "0"]
}
