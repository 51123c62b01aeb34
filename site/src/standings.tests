import test_tabs { BrowserTab, css, open_tab, wait }
import ./bones { Bone }
import ./game { Side }
import ./helpers { footstool, four_hooves }
import ./record { FirstGame, Record }
import ./setup { Setup }
import ./steps {
  after_the_usual_first_game, bone_count, build_footstool, debate_line, friends, open_a_crate,
  open_saved, place, poster_count, reload_with, standings_shown, stored_game,
}

with test_tabs

const cobalt_won: List<Text> = [
  "Dr. Cobalt v. Prof. Rust | 1 | 0 | 0 | 0",
  "Prof. Rust v. Dr. Cobalt | 0 | 0 | 1 | 0",
]

// With a claw there, Dr. Cobalt wins the debate 30 to 28. With a hoof, it's drawn.
fn one_foot_from_the_end() -> BrowserTab {
  tab = after_the_usual_first_game()
  tab.click("Play the return")
  build_footstool(tab, [:hoof, :hoof, :hoof])
  tab
}

test "a debate counts when it's finished, and a single game doesn't" {
  tab = one_foot_from_the_end()
  expect standings_shown(tab) == []
  place(tab, :claw, "bone 4,")
  tab.reload()
  expect debate_line(tab) == "Dr. Cobalt won the debate, 30 to 28."
  expect standings_shown(tab) == cobalt_won and poster_count(tab) == 2
}

test "the same drawn debate counts again if it's played again from New game" {
  set_time_limit(2m)
  tab = one_foot_from_the_end()
  place(tab, :hoof, "bone 4,")
  expect standings_shown(tab)
    == ["Dr. Cobalt v. Prof. Rust | 0 | 1 | 0 | 0", "Prof. Rust v. Dr. Cobalt | 0 | 1 | 0 | 0"]
  open_a_crate(tab)
  build_footstool(tab, four_hooves)
  tab.click("Play the return")
  build_footstool(tab, four_hooves)
  expect standings_shown(tab)
    == ["Dr. Cobalt v. Prof. Rust | 0 | 2 | 0 | 0", "Prof. Rust v. Dr. Cobalt | 0 | 2 | 0 | 0"]
}

test "a finish after a take-back replaces its beast, but isn't counted" {
  (foot, verdict) = each(
    (Bone.hoof, "The debate is drawn at 28 each."),
    (Bone.claw, "Dr. Cobalt won the debate, 30 to 28."),
  )
  tab = one_foot_from_the_end()
  place(tab, :claw, "bone 4,")
  tab.click("Take back")
  place(tab, foot, "bone 4,")
  for _ in 0..2 {
    wait(5s)
    expect debate_line(tab) == "{verdict} This finish isn't counted."
      and tab.count(css(".placard")) == 1
    expect standings_shown(tab) == cobalt_won and poster_count(tab) == 2
    tab.reload()
  }
}

test "a finish in a second tab hangs on the wall, but isn't counted" {
  one = one_foot_from_the_end()
  other = open_tab("/")
  place(one, :claw, "bone 4,")
  place(other, :hoof, "bone 4,")
  expect debate_line(one) == "Dr. Cobalt won the debate, 30 to 28."
  for _ in 0..2 {
    expect debate_line(other) == "The debate is drawn at 28 each. This finish isn't counted."
    expect standings_shown(one) == cobalt_won and standings_shown(other) == cobalt_won
    expect poster_count(other) == 3
    other.reload()
  }
}

test "each press of Play the return begins a debate of its own" {
  one = after_the_usual_first_game()
  other = open_tab("/")
  for tab in [one, other] { tab.click("Play the return") }
  build_footstool(one, [:hoof, :hoof, :hoof, :claw])
  build_footstool(other, four_hooves)
  expect standings_shown(one)
    == ["Dr. Cobalt v. Prof. Rust | 1 | 1 | 0 | 0", "Prof. Rust v. Dr. Cobalt | 0 | 1 | 1 | 0"]
}

test "a debate with a rival goes in that rival's row, whichever of the two made the last move" {
  (rank, rival_side) =
    (each(Rank.intern, Rank.keeper, Rank.director), each(Side.first, Side.second))

  // The Sailback won the first game 16 to 12, and no last bone can make up for that.
  first_game = FirstGame { debate_id: "one", moves: footstool([:claw, :claw, :claw, :claw]) }
  setup = Setup { second: :sailback, rival: rank, rival_side, starter: :red }
  tab = open_saved(Record { setup, moves: footstool([:hoof, :hoof, :hoof]), first_game })
  if rival_side == :first { place(tab, :claw, "bone 4,") } else { wait(2s) }
  (winner, cells) = if rival_side == :first {
    ("The {rank.title}", "0 | 0 | 1 | 0")
  } else {
    ("You", "1 | 0 | 0 | 0")
  }

  expect debate_line(tab) == "{winner} won the debate, 32 to 26."
  expect standings_shown(tab) == ["You v. the {rank.title} | {cells}"]
}

const cobalt_won_with_help: List<Text> = [
  "Dr. Cobalt v. Prof. Rust | 1 | 0 | 0 | 1",
  "Prof. Rust v. Dr. Cobalt | 0 | 0 | 1 | 0",
]

test "a hint in the first game makes a win one with help, even after a reload" {
  tab = open_saved(Record { setup: friends })
  tab.click("Hint")
  tab.reload()
  build_footstool(tab, [:claw, :claw, :claw, :claw])
  tab.click("Play the return")
  build_footstool(tab, four_hooves)
  expect debate_line(tab) == "Prof. Rust won the debate, 32 to 24."
  expect standings_shown(tab)
    == ["Dr. Cobalt v. Prof. Rust | 0 | 0 | 1 | 0", "Prof. Rust v. Dr. Cobalt | 1 | 0 | 0 | 1"]
}

test "taking back the first game's ending is help, and a new game starts without any" {
  set_time_limit(2m)
  tab = after_the_usual_first_game()
  tab.click("Take back")
  place(tab, :hoof, "bone 4,")
  tab.click("Play the return")
  build_footstool(tab, [:hoof, :hoof, :hoof, :claw])
  expect standings_shown(tab) == cobalt_won_with_help
  open_a_crate(tab)
  build_footstool(tab, four_hooves)
  tab.click("Play the return")
  build_footstool(tab, [:hoof, :hoof, :hoof, :claw])
  expect standings_shown(tab)[0] == "Dr. Cobalt v. Prof. Rust | 2 | 0 | 0 | 1"
}

test "help in a return counts after a reload, and in another tab that has that return" {
  (help, is_elsewhere) = (each("Hint", "Take back"), each(false, true))
  one = one_foot_from_the_end()
  other = open_tab("/")
  one.click(help)
  if not is_elsewhere {
    other.reload()
    if help == "Take back" { place(other, :hoof, "bone 3,") }
  }

  place(other, :claw, "bone 4,")
  expect standings_shown(other) == cobalt_won_with_help
}

test "a hint in an old tab is help, but doesn't replace the saved game" {
  one = one_foot_from_the_end()
  (other, newer) = (open_tab("/"), open_tab("/"))
  open_a_crate(newer)
  one.click("Hint")
  newer.reload()
  expect bone_count(newer) == 0
  place(other, :claw, "bone 4,")
  expect standings_shown(other) == cobalt_won_with_help
}

test "a hint before anything has been saved is remembered" {
  tab = open_tab("/")
  tab.click("Hint")
  expect stored_game(tab).had_help
}

test "a debate stays in the standings after 24 single games have pushed its beasts off the wall" {
  set_time_limit(2m)
  tab = one_foot_from_the_end()
  place(tab, :claw, "bone 4,")
  for seed in 0..24 {
    reload_with(tab, Record { setup: friends, seed, moves: footstool([:claw, :claw, :claw]) })
    place(tab, :claw, "bone 4,")
  }

  expect standings_shown(tab) == cobalt_won
  tab.click("Escaped")
  expect tab.texts(css(".poster span")) == List.filled(24, Text("Prof. Rust won 16 to 12"))
}

test "every column of the standings shows on a small phone" {
  tab = one_foot_from_the_end()
  place(tab, :claw, "bone 4,")
  tab.resize(320, 568)
  tab.click("Escaped")
  expect tab.texts(css(".standings th")) == ["Debates", "Won", "Drawn", "Lost", "Wins with help"]
  around = tab.bounding_box(css(".standings"))
  expect tab.bounding_box(css(".standings table")).width <= around.width
  expect not tab.overflows_horizontally(css("dialog"))
}
