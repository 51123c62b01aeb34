// Escaped stays in step while games finish behind it, in this tab or another.
import json
import test_tabs { BrowserTab, css, open_tab, wait }
import ./helpers { footstool }
import ./record { Record }
import ./setup { Setup }
import ./steps {
  after_the_usual_first_game, build_footstool, friends, open_saved, place, poster_count, prompt,
}

with test_tabs

const periscope = "Bring it back: Marsh Periscope, Dr. Cobalt won 16 to 12"
const sailback = "Bring it back: Sunday Sailback, Prof. Rust won 16 to 12"

fn play_a_new_game(tab: BrowserTab, feet: [Text]) {
  tab.click("New game")
  tab.click("Open the crate")
  build_footstool(tab, feet)
}

test "the focus stays with its beast when another tab hangs a poster" {
  set_time_limit(2m)
  tab = after_the_usual_first_game()
  play_a_new_game(tab, ["Claw", "Claw", "Claw", "Claw"])
  tab.click("Escaped")
  tab.press("tab")
  expect tab.is_focused(sailback)
  play_a_new_game(open_tab("/"), ["Hoof", "Hoof", "Hoof", "Claw"])
  expect tab.count(css(".poster")) == 3 and tab.is_focused(sailback)
  tab.press("enter")
  expect prompt(tab) == "Nothing else fits. Prof. Rust won, 16 to 12."
}

// What the question says under its heading, if it's open.
fn question(tab: BrowserTab) -> List<Text> { tab.texts(css("[role=alertdialog] p")) }

const loses_game = "Bringing a beast back abandons this game, which then counts for nothing."

test "once the game has finished, the question still waits, and no longer warns" {
  set_time_limit(2m)
  agrees = each(false, true)
  setup = Setup { second: :sailback, rival: :intern }
  tab = open_saved(Record { setup, moves: footstool([:hoof, :hoof]) })
  poster = Record { setup: friends, moves: footstool([:hoof, :hoof, :hoof, :hoof]) }
  tab.store(:local, "escaped", json.encode([poster]))
  place(tab, "Hoof", "bone 3,")
  tab.click("Escaped")
  tab.click(periscope)
  expect question(tab) == [loses_game]
  tab.focus("Bring it back")
  wait(10s)
  expect prompt(tab) == "Nothing else fits. You won, 16 to 14."
  expect question(tab) == ["This game has now finished."] and tab.is_focused("Bring it back")
  if agrees {
    tab.press("enter")
    expect prompt(tab) == "Nothing else fits. Dr. Cobalt won, 16 to 12." and poster_count(tab) == 2
  } else {
    tab.click("Cancel")
    expect question(tab) == [] and tab.is_focused(periscope)
  }
}
