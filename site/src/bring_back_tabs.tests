// Three tabs finish games and bring them back by random steps, beside a plain list of posters.
import json
import random
import test_tabs { BrowserTab, css, open_tab }
import ./bones { Bone }
import ./helpers { footstool, played }
import ./record { Record }
import ./steps { bone_count, bring_back, friends, open_saved, place, scores }

with test_tabs

// A game that has four thighs, three hooves and perhaps this last foot.
data Position { foot: Bone? = none, had_help: Bool = false }

fn Position.record(self) -> Record {
  var feet: List<Bone> = [:hoof, :hoof, :hoof]
  if @foot is some(foot) { feet.push(foot) }
  Record { setup: friends, moves: footstool(feet), had_help: @had_help }
}

type Visitor { tab: BrowserTab, now: Position = Position {}, taken_back: Bone? = none }

test "whatever three tabs do, a beast comes back as it ended, and only a finish changes the wall" {
  set_time_limit(2m)
  var dice = random.new(each(0..4))
  feet: List<Bone> = [:claw, :hoof, :club]
  first = open_saved(Position {}.record())
  var visitors = [first, open_tab("/"), open_tab("/")].map(tab => Visitor { tab })
  var wall = List<Position>(), saved = Position {}, brought_back = 0
  for _ in 0..25 {
    edit it = visitors[dice.below(3)]
    roll = dice.below(10)
    if roll == 0 {
      it.tab.reload()
      (it.now, it.taken_back) = (saved, none)
    } else if roll < 4 and not wall.is_empty() {
      at = dice.below(wall.size)
      bring_back(it.tab, at + 1)
      if it.now.foot is none { it.tab.click("Bring it back") }
      had_help = wall[at].had_help or (it.now.foot == wall[at].foot and it.now.had_help)
      saved = Position { foot: wall[at].foot, had_help }
      (it.now, it.taken_back) = (saved, none)
      brought_back += 1
    } else if it.now.foot is not none {
      it.tab.click("Take back")
      saved = Position { had_help: true }
      (it.now, it.taken_back) = (saved, it.now.foot)
    } else {
      foot = feet[dice.below(feet.size)]
      place(it.tab, foot, "bone 4,")
      it.now.foot = foot
      saved = it.now
      wall = [saved] + wall.filter(other => other.foot != foot and other.foot != it.taken_back)
    }

    game = played(:periscope, :sailback, it.now.record().moves)
    expect it.tab.count(css("dialog")) == 0 and bone_count(it.tab) == game.mount.moves.size
    expect scores(it.tab) == ["{game.score(:first)}", "{game.score(:second)}"]
    expect it.tab.stored(:local, "game") == json.encode(saved.record())
    expect (it.tab.stored(:local, "escaped") else "[]")
      == json.encode(wall.map(poster => poster.record()))
  }

  expect brought_back > 0
}
