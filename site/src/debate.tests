import json
import test_tabs { css, wait }
import ./helpers { footstool, four_hooves, put }
import ./mount { Move }
import ./record { FirstGame, Record }
import ./setup { Setup }
import ./steps {
  after_the_usual_first_game, bone_count, bones_in_crate, build_footstool, debate_line, friends,
  open_saved, pick, place, play_any, prompt, scores, totals, wait_for_rival,
}

with test_tabs

test "the return starts afresh with the creatures exchanged, and a reload keeps it" {
  tab = after_the_usual_first_game()
  expect scores(tab) == ["16", "12"] and totals(tab) == []
  wait(5s)
  tab.click("Play the return")
  expect bone_count(tab) == 0 and bones_in_crate(tab) == 24 and tab.is_disabled("Take back")
  expect prompt(tab) == "Prof. Rust's move. Pick a bone from the crate."
  expect tab.count(css(".placard")) == 0 and tab.is_focused(css("#crate"))
  expect totals(tab) == ["Total 16", "Total 12"]
  build_footstool(tab, [])
  for _ in 0..2 {
    expect tab.texts(css(".theory.player-blue :is(.curator, h2)"))
      == ["Dr. Cobalt", "Sunday Sailback"]
    expect tab.texts(css(".theory.player-red :is(.curator, h2)"))
      == ["Prof. Rust", "Marsh Periscope"]
    expect bone_count(tab) == 4 and scores(tab) == ["8", "8"]
    expect tab.texts(css(".first-score")) == ["First game 16", "First game 12"]
    expect totals(tab) == ["Total 24", "Total 20"]
    pick(tab, :hoof)
    expect tab.texts(css(".tag text")) == ["+1", "+3", "+1", "+3", "+1", "+3", "+1", "+3"]
    tab.reload()
  }
}

test "only a finished game that isn't a return offers one" {
  tab = after_the_usual_first_game()
  tab.click("Take back")
  expect not tab.is_visible("Play the return")
  place(tab, :hoof, "bone 4,")
  tab.click("Play the return")
  build_footstool(tab, four_hooves)
  expect tab.is_visible("Play again") and not tab.is_visible("Play the return")
}

test "the return has its own winner and beast, and the larger total wins the debate" {
  tab = after_the_usual_first_game()
  expect debate_line(tab) == ""
  tab.click("Play the return")
  build_footstool(tab, [:hoof, :hoof, :hoof])
  expect debate_line(tab) == ""
  place(tab, :claw, "bone 4,")
  expect prompt(tab) == "Nothing else fits. Prof. Rust won, 16 to 14."
  expect debate_line(tab) == "Dr. Cobalt won the debate, 30 to 28."
  wait(5s)
  expect tab.texts(css(".placard.player-red text"))
    == ["Marsh Periscope", "Periscopus placidus", "Identified by Prof. Rust"]
  tab.click("Escaped")
  expect tab.texts(css(".poster span")) == ["Prof. Rust won 16 to 14", "Dr. Cobalt won 16 to 12"]
  expect tab.texts(css(".poster.player-red .debate")) == ["Dr. Cobalt won the debate, 30 to 28."]
  expect tab.count(css(".poster .debate")) == 1
}

test "equal totals draw the debate, and the same skeleton hangs once in each color" {
  tab = after_the_usual_first_game()
  tab.click("Play the return")
  build_footstool(tab, four_hooves)
  expect prompt(tab) == "Nothing else fits. Prof. Rust won, 16 to 12."
  expect debate_line(tab) == "The debate is drawn at 28 each."
  tab.click("Escaped")
  expect tab.texts(css(".poster.player-blue strong")) == ["Marsh Periscope"]
  expect tab.texts(css(".poster.player-red strong")) == ["Marsh Periscope"]
  expect tab.texts(css(".poster .debate")) == ["The debate is drawn at 28 each."]
}

test "a level return goes to whoever moved second in it" {
  tab = after_the_usual_first_game()
  tab.click("Play the return")
  build_footstool(tab, [:hoof, :hoof, :claw, :claw])
  expect prompt(tab) == "Level at 16 each. Dr. Cobalt won, having moved second."
  expect debate_line(tab) == "Dr. Cobalt won the debate, 32 to 28."
  wait(5s)
  expect tab.texts(css(".placard.player-blue .nickname")) == ["Sunday Sailback"]
}

test "the rival keeps its color and starts the return, and taking back stops at its first bone" {
  tab = open_saved(Record { setup: Setup {}, moves: footstool(four_hooves) })
  tab.click("Play the return")
  expect tab.texts(css(".theory.player-red :is(.curator, h2)")) == ["The Keeper", "Marsh Periscope"]
  expect tab.texts(css(".theory.player-blue :is(.curator, h2)")) == ["You", "Dread Goose"]
  expect tab.is_disabled("Take back")
  wait(10s)
  expect bone_count(tab) == 1
    and tab.count(css(".pin.player-red")) == 1
    and tab.is_disabled("Take back")
  before = totals(tab)
  play_any(tab, 0)
  wait_for_rival()
  tab.click("Take back")
  expect bone_count(tab) == 1 and tab.is_disabled("Take back") and totals(tab) == before
  tab.click("New game")
  expect tab.is_visible("Your theory, which moves first")
}

test "a rival that started the first game is still blue, and moves second in the return" {
  tab = open_saved(Record { setup: Setup { rival_side: :first }, moves: footstool(four_hooves) })
  tab.click("Play the return")
  wait(10s)
  expect tab.texts(css(".theory.player-blue :is(.curator, h2)")) == ["The Keeper", "Dread Goose"]
  expect bone_count(tab) == 0 and prompt(tab) == "Your move. Pick a bone from the crate."
}

fn moves_text(moves: [Move]) -> Text {
  texts = moves.map(
    it => json.fill(
      `{"bone":?,"socket":{"piece":?,"slot":?}}`,
      it.bone.name,
      it.socket.piece,
      it.socket.slot,
    )
  )
  "[{texts.join(",")}]"
}

fn first_game_text(moves: [Move]) -> Text {
  `{"debate_id":"one","moves":` + moves_text(moves) + "}"
}

test "a return whose saved first game is damaged or unfinished goes on as a single game" {
  moves = footstool(four_hooves)
  whole = first_game_text(moves)
  damaged = each(
    first_game_text(moves[..7]),
    first_game_text(moves.reversed()),
    first_game_text(moves + [put(:club, 8, 0)]),
    whole.replace("hoof", "horn"),
    "\{}",
    "7",
  )

  first_game = FirstGame { debate_id: "one", moves }
  record = Record {
    setup: friends.exchanged(),
    moves: footstool([:hoof, :hoof, :hoof]),
    first_game,
  }

  tab = open_saved(record)
  expect totals(tab) == ["Total 27", "Total 27"]
  tab.store(:local, "game", json.encode(record).replace(whole, damaged))
  tab.reload()
  expect bone_count(tab) == 7 and scores(tab) == ["11", "15"] and totals(tab) == []
  place(tab, :hoof, "bone 4,")
  expect prompt(tab) == "Nothing else fits. Prof. Rust won, 16 to 12."
  tab.click("Play the return")
  expect prompt(tab) == "Dr. Cobalt's move. Pick a bone from the crate."
  expect totals(tab) == ["Total 12", "Total 16"]
}

test "a game and a wall that were saved before there were debates load, and the game has a return" {
  setup = `{"first":"periscope","second":"sailback","rival":null,"rival_side":"second"}`
  older = `{"setup":` + setup + `,"seed":5,"moves":` + moves_text(footstool(four_hooves)) + "}"
  tab = open_saved(Record {})
  tab.store(:local, "game", older)
  tab.store(:local, "escaped", "[{older}]")
  tab.reload()
  expect prompt(tab) == "Nothing else fits. Dr. Cobalt won, 16 to 12."
  tab.click("Play the return")
  expect totals(tab) == ["Total 16", "Total 12"]
  tab.click("Escaped")
  expect tab.texts(css(".poster.player-blue span")) == ["Dr. Cobalt won 16 to 12"]
}
