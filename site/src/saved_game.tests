// What the browser keeps of the game, and what a reload makes of it.
import test_tabs { open_blank_tab }
import ./steps { debate_line, place }

with test_tabs

// This text is written out, so that renaming a field can't change it unnoticed.
const seven_moves =
  `{"bone":"thigh","socket":{"piece":0,"slot":0}},{"bone":"thigh","socket":{"piece":0,"slot":1}},`
    + `{"bone":"thigh","socket":{"piece":0,"slot":2}},{"bone":"thigh","socket":{"piece":0,"slot":3}},`
    + `{"bone":"hoof","socket":{"piece":1,"slot":0}},{"bone":"hoof","socket":{"piece":2,"slot":0}},`
    + `{"bone":"hoof","socket":{"piece":3,"slot":0}}`

const eight_moves = seven_moves + `,{"bone":"hoof","socket":{"piece":4,"slot":0}}`

fn return_text(moves: Str, is_counted: Bool) -> Text {
  `{"setup":{"first":"periscope","second":"sailback","rival":null,"rival_side":"first",`
    + `"starter":"red"},"seed":5,"moves":[`
    + moves
    + `],`
    + `"first_game":{"debate_id":"one","moves":[`
    + eight_moves
    + `]},`
    + `"is_rerun":`
    + "{not is_counted}"
    + `,"had_help":true}`
}

test "a game, its poster and the standings are read and written in just this form" {
  is_counted = each(true, false)
  tab = open_blank_tab()
  tab.store(:local, "muted", "true")
  tab.store(:local, "game", return_text(seven_moves, is_counted))
  tab.visit("/")
  place(tab, :hoof, "bone 4,")
  expect debate_line(tab).ends_with("This finish isn't counted.") == not is_counted
  expect tab.stored(:local, "game") == return_text(eight_moves, is_counted)
  expect tab.stored(:local, "escaped") == "[{return_text(eight_moves, is_counted)}]"
  finishes = if is_counted { `{"one":{"outcome":"drawn","had_help":true}}` } else { "\{}" }
  expect tab.stored(:local, "standings") == `{"counted":` + finishes + `,"helped":["one"]}`
}
