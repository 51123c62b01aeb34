// What the browser keeps of the game, and what a reload makes of it.
import test_tabs { css, open_blank_tab, open_tab, wait }
import ./helpers { put }
import ./record { Record }
import ./setup { Setup }
import ./steps { bone_count, debate_line, open_saved, place, scores }

with test_tabs

test "a reload brings back the game, and the rival goes on with its turn" {
  tab = open_tab("/")
  place(tab, :spine, "the hips, socket 1")
  tab.reload()
  expect bone_count(tab) == 1 and scores(tab) == ["3", "1"] and tab.is_visible("Spine, 2 left")
  wait(5s)
  expect bone_count(tab) == 2
  tab.click("Take back")
  tab.reload()
  expect bone_count(tab) == 0
}

test "saved text that makes no sense gives a new game" {
  tab = open_tab("/")
  tab.store(:local, "game", "[1, 2")
  tab.store(:local, "escaped", "7")
  tab.reload()
  place(tab, :spine, "the hips, socket 1")
  expect scores(tab) == ["3", "1"]
}

test "a saved game with one creature on both sides gives a new game" {
  twins = Record { setup: Setup { first: :goose, second: :goose }, moves: [put(:thigh, 0, 0)] }
  tab = open_saved(twins)
  expect tab.texts(css(".theory h2")) == ["Marsh Periscope", "Dread Goose"] and bone_count(tab) == 0
}

// This text is written out, so that renaming a field can't change it unnoticed.
const seven_moves =
  `{"bone":"thigh","socket":{"piece":0,"slot":0}},{"bone":"thigh","socket":{"piece":0,"slot":1}},`
    + `{"bone":"thigh","socket":{"piece":0,"slot":2}},{"bone":"thigh","socket":{"piece":0,"slot":3}},`
    + `{"bone":"hoof","socket":{"piece":1,"slot":0}},{"bone":"hoof","socket":{"piece":2,"slot":0}},`
    + `{"bone":"hoof","socket":{"piece":3,"slot":0}}`

const eight_moves = seven_moves + `,{"bone":"hoof","socket":{"piece":4,"slot":0}}`

fn return_text(moves: Str, is_counted: Bool) -> Text {
  setup =
    `{"first":"periscope","second":"sailback","rival":null,"rival_side":"first","starter":"red"}`
  first_game = `{"debate_id":"one","moves":[` + eight_moves + "]}"
  game = `"setup":` + setup + `,"seed":5,"moves":[` + moves + `],"first_game":` + first_game
  "\{" + game + `,"is_rerun":` + "{not is_counted}" + `,"had_help":true}`
}

test "a game, its poster and the standings are read and written in just this form" {
  is_counted = each(true, false)
  tab = open_blank_tab()
  tab.store(:local, "muted", "true")
  tab.store(:local, "game", return_text(seven_moves, is_counted))
  tab.visit("/")
  place(tab, :hoof, "bone 4,")
  expect debate_line(tab).ends_with("This finish isn't counted.") == not is_counted
  expect tab.stored(:local, "game") == return_text(eight_moves, is_counted)
  expect tab.stored(:local, "escaped") == "[{return_text(eight_moves, is_counted)}]"
  finishes = if is_counted { `{"one":{"outcome":"drawn","had_help":true}}` } else { "\{}" }
  expect tab.stored(:local, "standings") == `{"counted":` + finishes + `,"helped":["one"]}`
}
