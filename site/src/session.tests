import test_tabs { css, open_tab, wait }
import ./helpers { put, wandered }
import ./game { Game }
import ./rival { Rank }
import ./steps {
  bone_count, open_saved, pick, place, play_any, prompt, scores, start_with_a_friend, stored_game,
  wait_for_rival,
}

with test_tabs

test "two friends take turns, and the page never moves for them" {
  tab = open_tab("/")
  start_with_a_friend(tab, "Sunday Sailback")
  expect tab.texts(css(".curator")) == ["Dr. Cobalt", "Prof. Rust"]
  expect tab.texts(css(".compartment .name"))
    == ["Ribcage", "Spine", "Sail", "Thigh", "Taper", "Shin", "Skull", "Claw", "Hoof", "Club"]
  expect tab.texts(css(".compartment .left"))
    == ["×1", "×3", "×3", "×4", "×2", "×1", "×1", "×4", "×4", "×1"]
  place(tab, :sail, "the hips, socket 1")
  wait(10s)
  expect bone_count(tab) == 1 and prompt(tab) == "Prof. Rust's move. Pick a bone from the crate."
  expect tab.texts(css(".to-move h2")) == ["Sunday Sailback"]
  place(tab, :spine, "bone 1,")
  tab.click("Take back")
  expect bone_count(tab) == 1 and scores(tab) == ["1", "3"]
}

test "the rival answers once, and its move can't be made for it" {
  tab = open_tab("/")
  place(tab, :ribcage, "the hips, socket 1")
  expect prompt(tab) == "The Keeper is rummaging in the crate…" and tab.is_disabled("Hint")
  expect tab.is_disabled("Ribcage, 0 left")
  pick(tab, :thigh)
  expect tab.count(css(".tag")) == 0
  wait(1s)
  expect tab.count(css(".tag")) == 1
  tab.fire_event(css(".tag"), "click")
  expect bone_count(tab) == 1
  wait(10s)
  expect bone_count(tab) == 2 and prompt(tab) == "Your move. Choose a socket for the thigh."
  expect tab.count(css(".pin.player-blue")) == 1 and tab.count(css(".pin.player-red")) == 1
}

test "taking back undoes the rival's answer too, or stops it if it hasn't come" {
  tab = open_tab("/")
  expect tab.is_disabled("Take back")
  place(tab, :spine, "the hips, socket 1")
  wait_for_rival()
  after_two = scores(tab)
  play_any(tab, 0)
  wait(1s)
  tab.click("Take back")
  wait(10s)
  expect bone_count(tab) == 2 and scores(tab) == after_two and tab.count(css(".tag")) == 0
  tab.click("Take back")
  expect bone_count(tab) == 0 and tab.is_visible("Spine, 3 left") and tab.is_disabled("Take back")
}

// A game with the rival to move, in which each rank would do something else.
fn telling_position() -> Game {
  for pick in 0..100 {
    position = wandered(:periscope, :goose, [u8(pick), u8(pick * 2), u8(pick + 7)])
    if Set.of(Rank.all.map(rank => rival.choose(position, rank.replies, 3))).size == 3 {
      return position
    }
  }

  panic("the ranks always agreed")
}

test "each rank plays its own move" {
  set_time_limit(2m)
  position = telling_position()
  for rank in Rank.all {
    tab = open_saved(Record { setup: Setup { rival: rank }, moves: position.mount.moves })
    wait_for_rival()
    expect stored_game(tab).moves.last() == rival.choose(position, rank.replies, 3)
    tab.close()
  }
}

test "the bone in hand goes if the rival uses the last of them" {
  record = Record { moves: [put(:spine, 0, 0)] }
  expect rival.choose(record.game(), 1, 1)?.bone == :ribcage
  tab = open_saved(record, has_sound: true)
  pick(tab, :ribcage)
  wait_for_rival()
  expect prompt(tab) == "Your move. Pick a bone from the crate."
  tab.click("Take back")
  expect tab.is_enabled("Ribcage, 1 left") and tab.count(css(".tag")) == 0
}

test "a bone that the rival takes from under the pointer can't be dragged out" {
  tab = open_saved(Record { moves: [put(:spine, 0, 0)] })
  tab.hover("Ribcage, 1 left")
  tab.pointer_down()
  wait_for_rival()
  tab.hover(css(".prompt"))
  expect tab.is_disabled("Ribcage, 0 left")
  expect prompt(tab) == "Your move. Pick a bone from the crate." and tab.count(css(".carried")) == 0
}
