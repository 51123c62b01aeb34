// Bringing a beast back from the wall.
import json
import test_tabs { BrowserTab, css, open_tab, wait }
import ./bones { Bone }
import ./helpers { finished, footstool, four_hooves }
import ./record { FirstGame, Record }
import ./setup { Setup }
import ./standings { Finish, Standings }
import ./steps {
  after_the_usual_first_game, bone_count, bones_in_crate, bring_back, build_footstool, debate_line,
  friends, full_wall, hall_position, open_a_crate, open_on_a_phone, open_saved, periscope_button,
  pick, place, poster_button, poster_count, prompt, sailback_button, scores, standings_shown,
  store_game, store_wall, totals,
}

with test_tabs

const two_posters: List<Text> = [
  "Sunday Sailback, Prof. Rust won 16 to 12",
  "Marsh Periscope, Dr. Cobalt won 16 to 12",
]

fn after_the_two_games() -> BrowserTab {
  tab = after_the_usual_first_game()
  open_a_crate(tab)
  build_footstool(tab, [:claw, :claw, :claw, :claw])

  // With fewer frames than this, the walk slows down.
  tab.set_frame_rate(4)
  tab
}

fn posters(tab: BrowserTab) -> List<Text> {
  tab.click("Escaped")
  lines = tab.texts(css(".poster :is(strong, span)"))
  tab.click("Close")
  lines.chunks(2).map(it => it.join(", "))
}

fn expect_the_periscope(tab: BrowserTab) {
  expect tab.count(css("dialog")) == 0 and tab.count(css(".placard")) == 0
  expect bone_count(tab) == 8 and bones_in_crate(tab) == 16
  expect tab.count(css(".mounted-bones [data-bone=thigh]")) == 4 and tab.is_visible("Thigh, 0 left")
  expect tab.count(css(".mounted-bones [data-bone=hoof]")) == 4 and tab.is_visible("Hoof, 0 left")
  expect prompt(tab) == "Nothing else fits. Dr. Cobalt won, 16 to 12."
  expect scores(tab) == ["16", "12"]
  wait(5s)
  expect tab.texts(css(".placard.player-blue :is(.nickname, .credit)"))
    == ["Marsh Periscope", "Identified by Dr. Cobalt"]
  expect tab.count(css(".picture .player-blue .beast [data-bone]")) == 9
  expect hall_position(tab) != "translate(0 0)" and posters(tab) == two_posters
}

test "a beast comes back as its game ended, and is saved, and the wall keeps its order" {
  set_time_limit(2m)
  tab = after_the_two_games()
  tab.click("Escaped")
  expect tab.texts(css(".poster button")) == ["Bring it back", "Bring it back"]
  tab.click(periscope_button)
  expect_the_periscope(tab)
  tab.reload()
  expect_the_periscope(tab)
}

test "its ending can be taken back, and the new one replaces it" {
  set_time_limit(2m)
  tab = after_the_two_games()
  bring_back(tab, 2)
  tab.click("Take back")
  place(tab, :claw, "bone 4,")
  expect prompt(tab) == "Nothing else fits. Dr. Cobalt won, 16 to 14."
  expect posters(tab) == ["Marsh Periscope, Dr. Cobalt won 16 to 14", two_posters[0]]
}

test "it offers its return each time, and each is a debate of its own" {
  set_time_limit(2m)
  tab = after_the_two_games()
  bring_back(tab, 2)
  tab.click("Play the return")
  build_footstool(tab, [:hoof, :hoof, :hoof, :claw])
  expect prompt(tab) == "Nothing else fits. Prof. Rust won, 16 to 14."
  expect debate_line(tab) == "Dr. Cobalt won the debate, 30 to 28."
  expect standings_shown(tab)[0] == "Dr. Cobalt v. Prof. Rust | 1 | 0 | 0 | 0"
  expect poster_count(tab) == 3

  bring_back(tab, 3)
  expect totals(tab) == [] and debate_line(tab) == ""
  tab.click("Play the return")
  build_footstool(tab, four_hooves)
  expect standings_shown(tab)[0] == "Dr. Cobalt v. Prof. Rust | 1 | 1 | 0 | 0"
}

test "the beast that's already on the mount walks out from the start, however far it had got" {
  set_time_limit(2m)
  tab = after_the_two_games()
  for pause in [20s, 5s, 1s] {
    wait(pause)
    tab.click("Escaped")
    tab.click(sailback_button)
    expect hall_position(tab) == "translate(0 0)" and tab.count(css(".placard")) == 0
  }

  wait(5s)
  tab.click("Back to the mount")
  tab.click("As Marsh Periscope")
  expect tab.count(css(".player-blue .imagined")) == 1
  bring_back(tab, 1)
  expect tab.texts(css(".lenses [aria-pressed=true]")) == ["As mounted"]
  wait(20s)
  expect hall_position(tab) == "translate(-1230 0)"
  expect tab.texts(css(".placard.player-red .nickname")) == ["Sunday Sailback"]
  expect posters(tab) == two_posters
}

test "a game against the Director comes back with its players, and the Director adds nothing" {
  set_time_limit(2m)
  setup = Setup { first: :goose, second: :committee, rival: :director, rival_side: :first }
  tab = open_saved(Record { setup, moves: footstool([:hoof, :hoof, :claw]) })
  place(tab, :claw, "bone 4,")
  ended = (scores(tab), prompt(tab))
  tab.click("New game")
  for choice in ["A friend", "Marsh Periscope, moving first", "Sunday Sailback, moving second"] {
    tab.click(choice)
  }

  tab.click("Open the crate")
  build_footstool(tab, four_hooves)
  bring_back(tab, 2)
  wait(1m)
  expect tab.texts(css(".theory.player-blue :is(.curator, h2)")) == ["The Director", "Dread Goose"]
  expect tab.texts(css(".theory.player-red :is(.curator, h2)")) == ["You", "Committee"]
  expect (scores(tab), prompt(tab)) == ended
  expect posters(tab)[1] == "Committee, You won 16 to 12" and scores(tab) == ["12", "16"]
  expect tab.count(css(".picture .beast [data-bone]")) == 9
  tab.click("Play again")
  expect tab.is_checked("The Director") and tab.is_checked("Dread Goose, moving first")
}

test "a return comes back with its totals and its caption, and isn't counted again" {
  set_time_limit(2m)
  is_uncounted = each(false, true)
  tab = after_the_usual_first_game()
  tab.click("Play the return")
  build_footstool(tab, [:hoof, :hoof, :hoof, :claw])
  if is_uncounted {
    tab.click("Take back")
    place(tab, :claw, "bone 4,")
  }

  open_a_crate(tab)
  stored = (tab.stored(:local, "escaped"), tab.stored(:local, "standings"))
  bring_back(tab, 1)
  for _ in 0..2 {
    expect tab.texts(css(".theory.player-blue :is(.curator, h2)"))
      == ["Dr. Cobalt", "Sunday Sailback"]
    expect tab.texts(css(".first-score")) == ["First game 16", "First game 12"]
    expect totals(tab) == ["Total 30", "Total 28"] and not tab.is_visible("Play the return")
    expect debate_line(tab)
      == "Dr. Cobalt won the debate, 30 to 28.{if is_uncounted { " This finish isn't counted." } else { "" }}"
    expect (tab.stored(:local, "escaped"), tab.stored(:local, "standings")) == stored
    tab.reload()
  }
}

test "a game's help comes back with it, and another game's doesn't" {
  set_time_limit(2m)
  had_help = each(false, true)
  tab = open_saved(Record { setup: friends })
  if had_help {
    tab.click("Hint")
    tab.press("escape")
  }

  build_footstool(tab, four_hooves)
  open_a_crate(tab)
  if not had_help { tab.click("Hint") }
  bring_back(tab, 1)
  tab.click("Play the return")
  build_footstool(tab, [:hoof, :hoof, :hoof, :claw])
  expect standings_shown(tab)[0]
    == "Dr. Cobalt v. Prof. Rust | 1 | 0 | 0 | {if had_help { 1 } else { 0 }}"
}

fn is_asking(tab: BrowserTab, loss: Str) -> Bool {
  tab.is_visible("Bringing a beast back abandons {loss}")
}

const loses_game = "this game, which then counts for nothing."

test "it asks before it abandons a game, and declining leaves everything as it was" {
  set_time_limit(2m)
  tab = after_the_two_games()
  open_a_crate(tab)
  place(tab, :thigh, "the hips, socket 1")
  for by_key in [false, true] {
    pick(tab, :hoof)
    bring_back(tab, 2)
    expect is_asking(tab, loses_game)
    if by_key { tab.press("escape") } else { tab.click("Cancel") }
    expect not is_asking(tab, loses_game) and tab.is_focused(periscope_button)
    tab.click("Close")
    expect prompt(tab) == "Prof. Rust's move. Choose a socket for the hoof."
    tab.reload()
    expect bone_count(tab) == 1 and prompt(tab) == "Prof. Rust's move. Pick a bone from the crate."
  }

  pick(tab, :claw)
  bring_back(tab, 2)
  tab.click("Bring it back")
  expect_the_periscope(tab)

  // The claw that was in hand went with the abandoned game.
  tab.click("Take back")
  expect prompt(tab) == "Prof. Rust's move. Pick a bone from the crate."

  open_a_crate(tab)
  bring_back(tab, 2)
  expect_the_periscope(tab)
}

test "it asks before it abandons a return, even one with bare hips or one that's been counted" {
  set_time_limit(2m)
  tab = after_the_usual_first_game()
  tab.click("Play the return")
  bring_back(tab, 1)
  expect is_asking(tab, "this debate, which then counts for nothing.")
  tab.click("Bring it back")
  expect totals(tab) == [] and standings_shown(tab) == []

  tab.click("Play the return")
  build_footstool(tab, four_hooves)
  tab.click("Take back")
  bring_back(tab, 1)
  expect is_asking(tab, "this game. The debate's first finish still counts.")
  tab.click("Bring it back")
  expect debate_line(tab) == "The debate is drawn at 28 each."
}

test "the beast that was asked for comes back, even if it leaves the wall before the answer" {
  set_time_limit(2m)
  tab = open_saved(Record { setup: friends, seed: 99, moves: footstool([:hoof, :hoof, :hoof]) })
  store_wall(tab, full_wall())
  other = open_tab("/")
  bring_back(tab, 24)
  place(other, :claw, "bone 4,")
  wall = tab.stored(:local, "escaped")
  expect tab.texts(css(".poster:last-child strong")) == ["Sunday Sailback"]
  tab.click("Bring it back")
  expect scores(tab) == ["16", "12"] and tab.stored(:local, "escaped") == wall
  expect scores(other) == ["16", "14"]
}

test "the move that the rival had in mind goes with the abandoned game" {
  tab = open_saved(Record { setup: Setup {}, moves: footstool([:hoof, :hoof, :claw]) })
  wall = json.encode([Record { setup: friends, moves: footstool(four_hooves) }])
  tab.store(:local, "escaped", wall)
  wait(1s)
  expect tab.count(css(".tag")) == 1
  bring_back(tab, 1)
  tab.click("Bring it back")
  wait(5s)
  expect scores(tab) == ["16", "12"] and tab.stored(:local, "escaped") == wall
}

// A return as the wall used to keep it, which was without its marks.
fn older_poster(debate_id: Str, feet: [Bone]) -> Record {
  first_game = FirstGame { debate_id, moves: footstool(four_hooves) }
  Record { setup: friends.exchanged(), moves: footstool(feet), first_game }
}

test "an older poster's finish isn't counted if the standings or the wall show that it wasn't" {
  set_time_limit(2m)
  var standings = Standings()
  for id in ["retaken", "two tabs"] {
    _ = standings.count(id, Finish { rival: none, outcome: :won, had_help: false })
  }

  tab = open_saved(Record { setup: friends })
  tab.store(:local, "standings", json.encode(standings))
  store_wall(tab, [
    older_poster("retaken", four_hooves),
    older_poster("two tabs", [:hoof, :hoof, :claw, :claw]),
    older_poster("two tabs", [:hoof, :hoof, :hoof, :claw]),
    older_poster("lost with the standings", four_hooves),
  ])
  for at, line in [
    "The debate is drawn at 28 each. This finish isn't counted.",
    "Dr. Cobalt won the debate, 32 to 28. This finish isn't counted.",
    "Dr. Cobalt won the debate, 30 to 28.",
    "The debate is drawn at 28 each.",
  ] {
    bring_back(tab, at + 1)
    expect debate_line(tab) == line and tab.stored(:local, "standings") == json.encode(standings)
  }
}

test "a beast that's already on the mount keeps the marks that its older poster lacks" {
  poster = older_poster("one", four_hooves)
  marked = Record { ..poster, is_uncounted: true, had_help: true }
  tab = open_saved(marked)
  store_wall(tab, [poster])
  store_game(tab, Record {})
  bring_back(tab, 1)
  expect debate_line(tab) == "The debate is drawn at 28 each. This finish isn't counted."
  expect tab.stored(:local, "game") == json.encode(marked)
}

test "on a small phone, the keyboard alone brings back the oldest of 24 beasts" {
  set_time_limit(2m)
  tab = open_saved(Record {})
  tab.resize(320, 568)
  store_wall(tab, full_wall())
  for _ in 0..3 { tab.press("tab") }
  expect tab.is_focused("Escaped")
  tab.press("enter")
  buttons = tab.bounding_boxes(css(".poster button"))
  expect buttons.size == 24 and buttons.all(it => 0.0 <= it.x and it.x + it.width <= 320.0)
  expect not tab.overflows_horizontally(css("dialog, .poster, .poster button"))
  for _ in 0..24 { tab.press("tab") }
  box = tab.bounding_box(periscope_button)
  expect tab.is_focused(periscope_button) and 0.0 <= box.y and box.y + box.height <= 568.0
  tab.press("enter")
  wait(5s)
  expect tab.texts(css(".placard.player-blue :is(.nickname, .credit)"))
    == ["Marsh Periscope", "Identified by Dr. Cobalt"]
  expect tab.is_focused("Escaped") and tab.stored(:local, "escaped") == json.encode(full_wall())
}

test "a finger brings back a large beast in place of a small one, and then the other way round" {
  set_time_limit(2m)
  large = finished(Setup { first: :mudlark, second: :pincer })
  small = Record { setup: friends, moves: footstool(four_hooves) }
  tab = open_on_a_phone(small, 320, 568)
  store_wall(tab, [large, small])
  tab.set_frame_rate(4)
  for at, poster in [large, small] {
    wait(4s)
    expect tab.count(css(".placard")) == 1
    tab.tap("Escaped")
    tab.tap(poster_button(at + 1))
    expect bone_count(tab) == poster.moves.size
    expect tab.count(css(".mounted-bones [data-tip]")) == poster.moves.size + 1
  }
}
