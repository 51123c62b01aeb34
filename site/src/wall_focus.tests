// Escaped stays in step while games finish behind it, in this tab or another.
import json
import random
import test_tabs { BrowserTab, css, open_tab, wait }
import ./helpers { footstool, four_hooves }
import ./record { Record }
import ./setup { Setup }
import ./steps {
  after_the_usual_first_game, build_footstool, friends, open_a_crate, open_saved, periscope_button,
  place, poster_button, poster_count, prompt, sailback_button, store_wall, stored_game,
}

with test_tabs

test "the focus stays with its beast when another tab hangs a poster" {
  set_time_limit(2m)
  tab = after_the_usual_first_game()
  open_a_crate(tab)
  build_footstool(tab, [:claw, :claw, :claw, :claw])
  tab.click("Escaped")
  tab.press("tab")
  expect tab.is_focused(sailback_button)
  other = open_tab("/")
  open_a_crate(other)
  build_footstool(other, [:hoof, :hoof, :hoof, :claw])
  expect tab.count(css(".poster")) == 3 and tab.is_focused(sailback_button)
  tab.press("enter")
  expect prompt(tab) == "Nothing else fits. Prof. Rust won, 16 to 12."
}

// What the question says under its heading, if it's open.
fn question(tab: BrowserTab) -> List<Text> { tab.texts(css("[role=alertdialog] p")) }

const loses_game = "Bringing a beast back abandons this game, which then counts for nothing."

test "once the game has finished, the question still waits, and no longer warns" {
  set_time_limit(2m)
  agrees = each(false, true)
  setup = Setup { second: :sailback, rival: :intern }
  tab = open_saved(Record { setup, moves: footstool([:hoof, :hoof]) })
  poster = Record { setup: friends, moves: footstool(four_hooves) }
  store_wall(tab, [poster])
  place(tab, :hoof, "bone 3,")
  tab.click("Escaped")
  tab.click(periscope_button)
  expect question(tab) == [loses_game]
  tab.focus("Bring it back")
  wait(10s)
  expect prompt(tab) == "Nothing else fits. You won, 16 to 14."
  expect question(tab) == ["This game has now finished."] and tab.is_focused("Bring it back")
  if agrees {
    tab.press("enter")
    expect prompt(tab) == "Nothing else fits. Dr. Cobalt won, 16 to 12." and poster_count(tab) == 2
  } else {
    tab.click("Cancel")
    expect question(tab) == [] and tab.is_focused(periscope_button)
  }
}

test "the question follows what another tab makes of this debate" {
  set_time_limit(2m)
  tab = after_the_usual_first_game()
  tab.click("Play the return")
  build_footstool(tab, [:hoof, :hoof, :hoof])
  tab.click("Escaped")
  tab.click(periscope_button)
  expect question(tab)
    == ["Bringing a beast back abandons this debate, which then counts for nothing."]
  place(open_tab("/"), :claw, "bone 4,")
  expect question(tab)
    == ["Bringing a beast back abandons this game. The debate's first finish still counts."]
}

// These look alike, and differ only in their seeds.
fn lookalike(seed: Int, had_help: Bool) -> Record {
  Record { setup: friends, seed, moves: footstool(four_hooves), had_help }
}

type Focus = heading | close | beast(seed: Int)

fn Focus.target(self, wall: [Int]) -> Text {
  match self {
    :heading => css("h2", text: "Last seen leaving the building")
    :close => "Close"
    :beast(seed) => poster_button((wall.find(seed) else panic("it's on the wall")) + 1)
  }
}

test "however the wall changes, the focus keeps to its beast or goes to the heading" {
  set_time_limit(2m)
  var dice = random.new(each(0..6))
  tab = open_saved(Record { setup: friends, moves: footstool([]) })
  var wall: List<Int> = [0, 1, 2], focus = Focus.heading, is_asking = false
  store_wall(tab, wall.map(seed => lookalike(seed, false)))
  tab.click("Escaped")
  for _ in 0..30 {
    roll = dice.below(8)
    if roll < 4 {
      // Beasts come, go and change places, and one that's finished again may have had help.
      wall = [0, 1, 2, 3]
      dice.shuffle(edit wall)
      wall.truncate(2 + dice.below(3))
      store_wall(tab, wall.map(seed => lookalike(seed, roll == 0)))
    } else if is_asking {
      if roll < 6 { tab.click("Cancel") } else { tab.press("escape") }
      is_asking = false
    } else {
      focus = if roll == 4 { :close } else { :beast(wall[dice.below(wall.size)]) }
      tab.focus(focus.target(wall))
      is_asking = roll == 7
      if is_asking { tab.press("enter") }
    }

    if not is_asking and focus is :beast(seed) and not wall.has(seed) { focus = :heading }
    expect question(tab).size == if is_asking { 1 } else { 0 }
    expect tab.is_focused(if is_asking { "Cancel" } else { focus.target(wall) })
  }

  if focus is :beast(seed) {
    if not is_asking { tab.press("enter") }
    tab.click("Bring it back")
    expect stored_game(tab).seed == seed
  }
}
