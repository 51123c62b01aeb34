// The page fits narrow and short windows.
import test_tabs { BoundingBox, BrowserTab, css, open_tab, wait }
import ./bestiary { Creature }
import ./helpers { finished }
import ./record { FirstGame, Record }
import ./setup { Setup }
import ./steps { open_on_a_phone, reload_with, start_with_a_friend }

with test_tabs

test "the buttons for the two longest names fit on a small phone" {
  tab = open_tab("/")
  tab.resize(320, 568)
  start_with_a_friend(tab, "Reluctant Mudlark")
  expect not tab.overflows_horizontally(css(".lenses"))
}

test "no button or heading is cut off, for any creature at any width" {
  set_time_limit(2m)
  tab = open_tab("/")
  longest = Creature.all.max_by(it => it.nickname.size) else panic("there are creatures")
  for first in Creature.all.filter(it => it != longest) {
    reload_with(tab, Record { setup: Setup { first, second: longest } })

    // These are the narrowest widths of each layout, and some phones.
    for width in [320, 340, 360, 390, 621, 861, 1001] {
      tab.resize(width, 700)
      expect not tab.overflows_horizontally(css("html, .masthead, .theory, .lenses, .crate"))
      for box in tab.bounding_boxes(css("button, h1, h2")) {
        expect 0.0 <= box.x and box.x + box.width <= F64(width)
      }
    }
  }
}

test "every dialog opens at its heading with the focus in sight, however short the window" {
  tab = open_tab("/")
  tab.resize(360, 200)
  var opened = 0
  for at in 1..=tab.count(css(".masthead button")) {
    button = css(".masthead button:nth-of-type({at})")
    if tab.is_disabled(button) { continue }
    tab.click(button)
    if tab.count(css("dialog")) == 0 { continue }
    opened += 1
    for part in ["h2", ":focus"] {
      box = tab.bounding_box(css("dialog {part}"))
      expect 0.0 <= box.y and box.y + box.height <= 200.0
    }

    tab.press("escape")
  }

  expect opened == 3
}

fn is_inside(box: BoundingBox, outer: BoundingBox) -> Bool {
  outer.x <= box.x
    and box.x + box.width <= outer.x + outer.width + 0.5
    and outer.y <= box.y
    and box.y + box.height <= outer.y + outer.height + 0.5
}

fn expect_all_in_sight(tab: BrowserTab, width: Int, height: Int) {
  window = BoundingBox { x: 0.0, y: 0.0, width: F64(width), height: F64(height) }
  parts = tab.bounding_boxes(css(".masthead, .theory, .picture, .caption, .crate"))
  expect parts.size == 6 and is_inside(tab.bounding_box(css(".museum")), window)
  for at, part in parts {
    expect is_inside(part, window) and not parts[..at].any(other => other.overlaps(part))
  }

  for (outer, inner) in [
    (".theory.player-blue", ":is(.score, .running, svg)"),
    (".theory.player-red", ":is(.score, .running, svg)"),
    (".stage", ":is(button, p, .mounted-bones, .tag)"),
    (".crate", ".ticket"),
  ] {
    around = tab.bounding_box(css(outer))
    for box in tab.bounding_boxes(css("{outer} {inner}")) { expect is_inside(box, around) }
  }

  expect tab.bounding_box(css(".picture")).height >= 170.0
}

test "on a phone held sideways, the scores, the mount, the caption and the crate all show" {
  set_time_limit(2m)
  (width, height) = each((800, 380), (667, 375), (932, 430))

  // These two have long names, and the most kinds of bone between them.
  game = finished(Setup { first: :mudlark, second: :pincer, rival: none })
  tab = open_on_a_phone(game, width, height)
  expect_all_in_sight(tab, width, height)
  tab.tap("Play the return")
  wait(1s)
  tab.tap(css(".compartment .name", text: "Ribcage"))
  wait(1s)
  expect tab.count(css(".tag")) == 4
  expect_all_in_sight(tab, width, height)

  // The longest caption is that of a finish which isn't counted.
  first_game = FirstGame { debate_id: "one", moves: game.moves }
  setup = Setup { ..game.setup, starter: :red }
  reload_with(tab, Record { ..game, setup, first_game, is_uncounted: true })
  expect_all_in_sight(tab, width, height)
}
