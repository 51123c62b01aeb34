import test_tabs { BrowserTab, css, open_tab, wait }
import ./helpers { footstool, four_hooves }
import ./record { Record }
import ./setup { Setup }
import ./steps {
  bone_count, build_footstool, hall_position, open_saved, pick, place, play_to_the_end, prompt,
  scores, start_with_a_friend, wait_for_rival,
}

with test_tabs

// How far in front of the hips a bone is drawn. Its transform begins "translate(X Y)".
fn ahead_of_hips(tab: BrowserTab, bone: Str) -> F64 {
  transform = tab.attribute(css(".mounted-bones [data-bone={bone}]"), "transform") else ""
  (x, _) = (transform.strip_prefix("translate(") else "").cut(' ')
  x.to_float() else panic("the bone's transform has another form")
}

test "a theory swings the bones round to where it wants them, and the mount gets them back" {
  tab = open_tab("/")
  place(tab, :ribcage, "the hips, socket 2")
  wait_for_rival()
  before = scores(tab)
  expect ahead_of_hips(tab, "ribcage") == -43.0 and tab.count(css(".imagined")) == 0
  tab.click("As Marsh Periscope")
  wait(400ms)
  expect -43.0 < ahead_of_hips(tab, "ribcage") < 43.0
  wait(1s)
  expect ahead_of_hips(tab, "ribcage") == 43.0 and tab.count(css(".player-blue .imagined")) == 1
  expect scores(tab) == before

  // Picking up a bone is enough to bring the mount back.
  pick(tab, :thigh)
  wait(1s)
  expect ahead_of_hips(tab, "ribcage") == -43.0 and tab.count(css(".tag")) > 0
  tab.click("As Dread Goose")
  expect tab.count(css(".tag")) == 0 and tab.count(css(".compartment[aria-pressed=true]")) == 0
}

test "the finished beast walks out with all of its bones, under the winner's label" {
  set_time_limit(2m)
  tab = open_tab("/")
  tab.set_frame_rate(5)
  play_to_the_end(tab)
  bones = bone_count(tab)
  [own, rivals] = scores(tab).map(it => it.to_int() else -1) else panic("there are two scores")
  expect tab.count(css(".placard")) == 0 and tab.is_disabled("Hint")
  wait(20s)
  expect tab.texts(css(".placard .nickname"))
    == [if own > rivals { "Marsh Periscope" } else { "Dread Goose" }]
  expect tab.count(css(".picture .beast [data-bone]")) == bones + 1
  expect hall_position(tab) == "translate(-1230 0)"

  tab.click("Back to the mount")
  wait(20s)
  expect tab.count(css(".placard")) == 0 and bone_count(tab) == bones
  tab.click("Let it walk")
  wait(6s)
  expect tab.count(css(".placard")) == 1

  // Taking back the last move in the middle of the walk brings the beast home.
  tab.click("Take back")
  wait(20s)
  expect tab.count(css(".placard")) == 0 and hall_position(tab) == "translate(0 0)"
  expect prompt(tab) == "Your move. Pick a bone from the crate."
}

test "the curators daydream until the first bone, and point when it's their turn" {
  tab = open_tab("/")
  expect tab.count(css(".daydream")) == 2 and tab.count(css(".pointing.player-blue")) == 1
  place(tab, :spine, "the hips, socket 1")
  expect tab.count(css(".daydream")) == 0 and tab.count(css(".pointing.player-red")) == 1
}

test "someone who asks for less motion finds the beast already outside" {
  tab = open_tab("/")
  tab.set_reduced_motion(true)
  start_with_a_friend(tab, "Dread Goose")
  build_footstool(tab, four_hooves)
  wait(1600ms)
  expect hall_position(tab) == "translate(-1230 0)"
  expect tab.texts(css(".placard .nickname")) == ["Marsh Periscope"]
  expect tab.count(css(".cheering.player-blue")) == 1 and tab.count(css(".crushed.player-red")) == 1
}

// A game between friends whose last bone has just been attached.
fn just_finished() -> BrowserTab {
  tab = open_saved(Record { setup: Setup { rival: none }, moves: footstool([:hoof, :hoof, :hoof]) })
  tab.set_frame_rate(10)
  place(tab, :hoof, "bone 4,")
  tab
}

test "a beast that's let out at once keeps its label" {
  tab = just_finished()
  tab.click("Let it walk")
  wait(1400ms)
  expect tab.count(css(".placard")) == 1
  wait(300ms)
  expect tab.count(css(".placard")) == 1
}

test "however soon a walk begins, it goes on just as a later one does" {
  set_time_limit(2m)
  pause = each(0ms, 500ms, 1000ms, 1400ms)
  tab = just_finished()
  wait(pause)
  tab.click("Let it walk")
  wait(4s)
  reached = hall_position(tab)
  expect reached != "translate(0 0)"

  tab.click("Back to the mount")
  wait(1s)
  tab.click("Let it walk")
  wait(4s)
  expect hall_position(tab) == reached
}
