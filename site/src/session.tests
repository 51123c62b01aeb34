import random
import test_tabs { css, wait }
import ./helpers { put, wandered }
import ./game { Game }
import ./rival { Rank }
import ./steps { open_saved, pick, prompt, stored_game, wait_for_rival }

with test_tabs

// A game with the rival to move, in which each rank would do something else.
fn telling_position() -> Game {
  for pick in 0..100 {
    position = wandered(:periscope, :goose, [u8(pick), u8(pick * 2), u8(pick + 7)])
    if Set.of(Rank.all.map(rank => rival.choose(position, rank.replies, 3))).size == 3 {
      return position
    }
  }

  panic("the ranks always agreed")
}

test "each rank plays its own move" {
  set_time_limit(2m)
  position = telling_position()
  for rank in Rank.all {
    tab = open_saved(Record { setup: Setup { rival: rank }, moves: position.mount.moves })
    wait_for_rival()
    expect stored_game(tab).moves.last() == rival.choose(position, rank.replies, 3)
    tab.close()
  }
}

test "the bone in hand goes if the rival uses the last of them" {
  record = Record { moves: [put(:spine, 0, 0)] }
  expect rival.choose(record.game(), 1, 1)?.bone == :ribcage
  tab = open_saved(record, has_sound: true)
  pick(tab, :ribcage)
  wait_for_rival()
  expect prompt(tab) == "Your move. Pick a bone from the crate."
  tab.click("Take back")
  expect tab.is_enabled("Ribcage, 1 left") and tab.count(css(".tag")) == 0
}

test "a bone that the rival takes from under the pointer can't be dragged out" {
  tab = open_saved(Record { moves: [put(:spine, 0, 0)] })
  tab.hover("Ribcage, 1 left")
  tab.pointer_down()
  wait_for_rival()
  tab.hover(css(".prompt"))
  expect tab.is_disabled("Ribcage, 0 left")
  expect prompt(tab) == "Your move. Pick a bone from the crate." and tab.count(css(".carried")) == 0
}

test "the keyboard reaches all that a tooltip tells the mouse, in any pose" {
  set_time_limit(2m)
  lens = each("As mounted", "As Marsh Periscope", "As Dread Goose")
  moves = wandered(:periscope, :goose, random.new(lens.size).bytes(9)).mount.moves
  tab = open_saved(Record { setup: Setup { rival: none }, moves }, has_sound: true)
  tab.set_frame_rate(5)
  tab.click(lens)
  wait(1s)

  // A diagram's tooltips only name its bones, as the crate does under the same drawings.
  expect tab.count(css("[data-tip]")) == tab.count(css(".theory [data-tip]")) + moves.size + 1
  tab.press_in("Mute", "tab")
  for piece in 0..=moves.size {
    wait(400ms)
    tip = tab.attribute(css(".skeleton > :nth-child({piece + 1})"), "data-tip") else ""
    expect tab.name_of(css(":focus")) == tip and tab.has_text(css("[role=tooltip]"), tip)
    tab.press("right")
  }

  // The whole skeleton is one stop on the way to the crate.
  tab.press("tab")
  expect tab.is_focused("As mounted")
}

test "the mount shows each free socket's joint, and grays a bone that a theory has no place for" {
  moves = [put(:thigh, 0, 0), put(:shin, 1, 0), put(:claw, 2, 0), put(:taper, 0, 1)]
  tab = open_saved(Record { moves })
  expect tab.count(css(".picture .socket[data-joint=ball]")) == 2
  expect tab.count(css(".picture .socket[data-joint=peg]")) == 1
  tab.click("As Marsh Periscope")
  wait(1s)
  expect tab.count(css(".stray")) == 1 and tab.count(css(".stray[data-bone=claw]")) == 1
  tab.click("As Dread Goose")
  expect tab.count(css(".stray")) == 0
}

test "a hint's star isn't hidden by a neighboring tag" {
  moves = [
    put(:spine, 0, 0), put(:ribcage, 1, 0), put(:spine, 2, 0), put(:taper, 0, 1), put(:taper, 3, 0),
    put(:club, 4, 0), put(:skull, 5, 0), put(:spine, 2, 1), put(:taper, 0, 2), put(:taper, 2, 2),
  ]
  tab = open_saved(Record { setup: Setup { second: :committee, rival: none }, moves })
  tab.resize(390, 800)
  tab.click("Hint")
  expect not tab.bounding_box(css(".star")).overlaps(tab.bounding_box(css(".tag:not(.aimed)")))
}

// offers.tests has the test that the outlines keep clear of each other.
test "all that a tag shows is inside its outline" {
  set_time_limit(2m)
  (count, width) = (each(0, 5, 10), each(390, 1280))
  moves = wandered(:periscope, :goose, random.new(count).bytes(count)).mount.moves
  tab = open_saved(Record { setup: Setup { rival: none }, moves })
  tab.resize(width, 800)
  tab.click("Hint")
  expect tab.count(css(".tag .star")) == 1
  for at in 0..tab.count(css(".tag")) {
    outline = tab.bounding_box(css("#tag-{at} rect"))
    for box in tab.bounding_boxes(css("#tag-{at} > :not(path)")) {
      expect outline.x <= box.x and box.x + box.width <= outline.x + outline.width
      expect outline.y <= box.y and box.y + box.height <= outline.y + outline.height
    }
  }
}
