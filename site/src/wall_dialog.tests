import random
import test_tabs { BrowserTab, css, open_blank_tab, open_tab }
import ./bones { Bone }
import ./helpers { finished, footstool, four_hooves }
import ./setup { Setup }
import ./steps {
  bone_count, build_footstool, full_wall, open_saved, place, start_with_a_friend, store_wall,
  stored_wall,
}

with test_tabs

test "the wall leaves out a beast that had one creature on both sides, and keeps the others" {
  tab = open_tab("/")
  beasts = [finished(Setup { first: :goose, second: :goose }), finished(Setup {})]
  store_wall(tab, beasts)
  tab.click("Escaped")
  expect tab.count(css(".poster")) == 1 and tab.has_text(css(".poster"), "Marsh Periscope")
}

test "a finished beast is listed once, with its latest ending" {
  tab = open_tab("/")
  tab.click("Escaped")
  expect tab.has_text(css("dialog"), "Nothing has escaped yet.")
  tab.click("Close")
  start_with_a_friend(tab, "Sunday Sailback")
  build_footstool(tab, [:hoof, :claw, :claw, :club])
  tab.click("Take back")
  place(tab, :hoof, "bone 4,")
  tab.reload()
  tab.click("Escaped")
  expect tab.texts(css(".poster span")) == ["Prof. Rust won the tie at 16"]
  expect tab.texts(css(".poster strong")) == ["Sunday Sailback"]
  expect tab.count(css(".poster [data-bone]")) == 9
    and tab.count(css(".poster [data-bone=hoof]")) == 2
}

test "two tabs play their own games, and both beasts are kept" {
  set_time_limit(2m)
  one = open_tab("/")
  other = open_tab("/")
  start_with_a_friend(one, "Sunday Sailback")
  start_with_a_friend(other, "Dread Goose")
  build_footstool(one, [:hoof, :hoof, :claw])
  build_footstool(other, four_hooves)
  expect bone_count(one) == 7
  place(one, :club, "bone 4,")
  other.click("Escaped")
  expect other.texts(css(".poster span")) == ["Dr. Cobalt won 16 to 14", "Dr. Cobalt won 16 to 12"]
  expect other.texts(css(".poster small")) == ["Not a Sunday Sailback", "Not a Dread Goose"]
}

test "a second tab that opens on the same game doesn't erase the first tab's beast" {
  set_time_limit(2m)
  one = open_tab("/")
  start_with_a_friend(one, "Sunday Sailback")
  other = open_tab("/")
  build_footstool(one, [:hoof, :hoof, :claw, :club])
  build_footstool(other, [:claw, :claw, :claw, :claw])
  other.click("Escaped")
  expect other.texts(css(".poster span")) == ["Prof. Rust won 16 to 12", "Dr. Cobalt won 16 to 14"]
}

// A tab whose game is one bone from its end. `ending` is that bone once it's attached, and
// `taken_back` is the ending that this tab last took back.
type Visitor { tab: BrowserTab, ending: Bone? = none, taken_back: Bone? = none }

test "whatever three tabs do with one game, a beast only gives way to the tab that took it back" {
  set_time_limit(2m)
  var dice = random.new(each(0..4))
  feet: List<Bone> = [:skull, :beak, :claw, :hoof, :wing]
  moves = footstool([:hoof, :hoof, :hoof])
  first = open_saved(Record { setup: Setup { rival: none }, moves })
  var visitors = [first, open_tab("/"), open_tab("/")].map(tab => Visitor { tab })
  var wall = List<Bone>(), saved: Bone? = none
  for _ in 0..20 {
    edit it = visitors[dice.below(3)]
    if dice.below(5) == 0 {
      it.tab.reload()
      (it.ending, it.taken_back) = (saved, none)
    } else if it.ending is not none {
      it.tab.click("Take back")
      (it.ending, it.taken_back, saved) = (none, it.ending, none)
    } else {
      foot = feet[dice.below(feet.size)]
      place(it.tab, foot, "bone 4,")
      (it.ending, saved) = (foot, foot)
      wall = [foot] + wall.filter(other => other != foot and other != it.taken_back)
    }

    expect stored_wall(it.tab).filter_map(poster => poster.moves.last()?.bone) == wall
  }
}

test "a full wall opens at its latest beast" {
  tab = open_tab("/")
  store_wall(tab, full_wall())
  tab.click("Escaped")
  expect tab.count(css(".poster")) == 24
  expect tab.bounding_box(css(".poster:first-child")).y >= 0.0
}

test "a wall that can't be read starts again, and its text is kept" {
  tab = open_blank_tab()
  tab.store(:local, "escaped", "[7]")
  tab.visit("/")
  tab.click("Escaped")
  expect tab.has_text(css("dialog"), "Nothing has escaped yet.")
  tab.click("Close")
  start_with_a_friend(tab, "Sunday Sailback")
  build_footstool(tab, four_hooves)
  tab.click("Escaped")
  expect tab.texts(css(".poster span")) == ["Dr. Cobalt won 16 to 12"]
  expect tab.stored(:local, "escaped.unread") == "[7]"
}
