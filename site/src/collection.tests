import json
import test_tabs { css, open_tab, wait }
import ./helpers { put, wandered }
import ./setup { Setup }
import ./steps { bone_count, build_footstool, place, scores, start_with_a_friend }

with test_tabs

test "a reload brings back the game, and the rival goes on with its turn" {
  tab = open_tab("/")
  place(tab, "Spine", "the hips, socket 1")
  tab.reload()
  expect bone_count(tab) == 1 and scores(tab) == ["3", "1"] and tab.is_visible("Spine, 2 left")
  wait(5s)
  expect bone_count(tab) == 2
  tab.click("Take back")
  tab.reload()
  expect bone_count(tab) == 0
}

test "saved text that makes no sense gives a new game" {
  tab = open_tab("/")
  tab.store(:local, "game", "[1, 2")
  tab.store(:local, "escaped", "7")
  tab.reload()
  place(tab, "Spine", "the hips, socket 1")
  expect scores(tab) == ["3", "1"]
}

test "a saved game with one creature on both sides gives a new game" {
  tab = open_tab("/")
  twins = Record { setup: Setup { first: :goose, second: :goose }, moves: [put(:thigh, 0, 0)] }
  tab.store(:local, "game", json.encode(twins))
  tab.reload()
  expect tab.texts(css(".theory h2")) == ["Marsh Periscope", "Dread Goose"] and bone_count(tab) == 0
}

fn finished(setup: Setup) -> Record {
  Record { setup, moves: wandered(setup.first, setup.second, List.filled(40, u8(0))).mount.moves }
}

test "the wall leaves out a beast that had one creature on both sides, and keeps the others" {
  tab = open_tab("/")
  beasts = [finished(Setup { first: :goose, second: :goose }), finished(Setup {})]
  tab.store(:local, "escaped", json.encode(beasts))
  tab.click("Escaped")
  expect tab.count(css(".poster")) == 1 and tab.has_text(css(".poster"), "Marsh Periscope")
}

test "a finished beast is listed once, with its latest ending" {
  tab = open_tab("/")
  tab.click("Escaped")
  expect tab.has_text(css("dialog"), "Nothing has escaped yet.")
  tab.click("Close")
  start_with_a_friend(tab, "Sunday Sailback")
  build_footstool(tab, ["Hoof", "Claw", "Claw", "Club"])
  tab.click("Take back")
  place(tab, "Hoof", "bone 4,")
  tab.reload()
  tab.click("Escaped")
  expect tab.texts(css(".poster span")) == ["Prof. Rust won the tie at 16"]
  expect tab.texts(css(".poster strong")) == ["Sunday Sailback"]
  expect tab.count(css(".poster [data-bone]")) == 9
    and tab.count(css(".poster [data-bone=hoof]")) == 2
}

test "two tabs play their own games, and both beasts are kept" {
  set_time_limit(2m)
  one = open_tab("/")
  other = open_tab("/")
  start_with_a_friend(one, "Sunday Sailback")
  start_with_a_friend(other, "Dread Goose")
  build_footstool(one, ["Hoof", "Hoof", "Claw"])
  build_footstool(other, ["Hoof", "Hoof", "Hoof", "Hoof"])
  expect bone_count(one) == 7
  place(one, "Club", "bone 4,")
  other.click("Escaped")
  expect other.texts(css(".poster span")) == ["Dr. Cobalt won 16 to 14", "Dr. Cobalt won 16 to 12"]
  expect other.texts(css(".poster small")) == ["Not a Sunday Sailback", "Not a Dread Goose"]
}

test "a second tab that opens on the same game doesn't erase the first tab's beast" {
  set_time_limit(2m)
  one = open_tab("/")
  start_with_a_friend(one, "Sunday Sailback")
  other = open_tab("/")
  build_footstool(one, ["Hoof", "Hoof", "Claw", "Club"])
  build_footstool(other, ["Claw", "Claw", "Claw", "Claw"])
  other.click("Escaped")
  expect other.texts(css(".poster span")) == ["Prof. Rust won 16 to 12", "Dr. Cobalt won 16 to 14"]
}
