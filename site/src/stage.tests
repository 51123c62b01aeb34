// The bones on the mount, their joints and their tooltips.
import random
import test_tabs { css, open_tab, wait }
import ./helpers { put, wandered }
import ./record { Record }
import ./setup { Setup }
import ./steps { build_footstool, open_saved, pick, place, start_with_a_friend }

with test_tabs

test "the mount shows each free socket's joint, and grays a bone that a theory has no place for" {
  moves = [put(:thigh, 0, 0), put(:shin, 1, 0), put(:claw, 2, 0), put(:taper, 0, 1)]
  tab = open_saved(Record { moves })
  expect tab.count(css(".picture .socket[data-joint=ball]")) == 2
  expect tab.count(css(".picture .socket[data-joint=peg]")) == 1
  tab.click("As Marsh Periscope")
  wait(1s)
  expect tab.count(css(".stray")) == 1 and tab.count(css(".stray[data-bone=claw]")) == 1
  tab.click("As Dread Goose")
  expect tab.count(css(".stray")) == 0
}

test "a bone on the mount says what each theory takes it for" {
  tab = open_tab("/")
  place(tab, :spine, "the hips, socket 1")
  expect tab.attribute(css(".mounted-bones [data-bone=spine]"), "data-tip")
    == "Spine. Marsh Periscope: tail, +3. Dread Goose: body, +1."
  pick(tab, :thigh)
  expect tab.count(css(".mounted-bones [data-tip]")) == 0
}

test "the keyboard can ask what each theory takes a bone for" {
  tab = open_tab("/")
  place(tab, :spine, "the hips, socket 1")
  tab.press_in("Mute", "tab")
  tab.press("right")
  wait(400ms)
  expect tab.texts(css("[role=tooltip]"))
    == ["Spine. Marsh Periscope: tail, +3. Dread Goose: body, +1."]
}

test "the keyboard reaches all that a tooltip tells the mouse, in any pose" {
  set_time_limit(2m)
  lens = each("As mounted", "As Marsh Periscope", "As Dread Goose")
  moves = wandered(:periscope, :goose, random.new(lens.size).bytes(9)).mount.moves
  tab = open_saved(Record { setup: Setup { rival: none }, moves }, has_sound: true)
  tab.set_frame_rate(5)
  tab.click(lens)
  wait(1s)

  // A diagram's tooltips only name its bones, as the crate does under the same drawings.
  expect tab.count(css("[data-tip]")) == tab.count(css(".theory [data-tip]")) + moves.size + 1
  tab.press_in("Mute", "tab")
  for piece in 0..=moves.size {
    wait(400ms)
    tip = tab.attribute(css(".mounted-bones > :nth-child({piece + 1})"), "data-tip") else ""
    expect tab.name_of(css(":focus")) == tip and tab.has_text(css("[role=tooltip]"), tip)
    tab.press("right")
  }

  // The whole skeleton is one stop on the way to the crate.
  tab.press("tab")
  expect tab.is_focused("As mounted")
}

test "the arrow keys wrap round the mounted bones, and leave Alt with an arrow to the browser" {
  hips = "Hips. Every match starts here."
  tab = open_tab("/")
  start_with_a_friend(tab, "Sunday Sailback")
  build_footstool(tab, [:hoof])
  expect tab.name_of(css(".picture")) == "The mount, with 5 bones on the hips"
  tab.press_in("Mute", "tab")
  expect tab.name_of(css(":focus")) == hips
  tab.press("left")
  expect tab.name_of(css(":focus")) == "Hoof. Marsh Periscope: leg, +3. Sunday Sailback: neck, +1."
  tab.press("right")
  expect tab.name_of(css(":focus")) == hips
  tab.press("alt+right")
  expect tab.name_of(css(":focus")) == hips
}
