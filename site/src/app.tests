import test_tabs { BoundingBox, BrowserTab, css, open_tab, wait }
import ./helpers { finished }
import ./record { FirstGame, Record }
import ./setup { Setup }
import ./steps {
  bone_count, open_on_a_phone, pick, place, play_any, prompt, reload_with, scores, tag,
  wait_for_rival,
}

with test_tabs

test "a bone from the crate goes on the mount, and both theories score it" {
  tab = open_tab("/")
  expect scores(tab) == ["0", "0"] and tab.count(css(".tag")) == 0
  expect prompt(tab) == "Your move. Pick a bone from the crate."
  tab.click("Spine, 3 left")
  expect tab.count(css(".tag")) == 4 and prompt(tab) == "Your move. Choose a socket for the spine."
  tab.click("Attach to the hips, socket 2: Marsh Periscope +3, Dread Goose +1")
  expect scores(tab) == ["3", "1"] and tab.is_visible("Spine, 2 left")
  expect tab.count(css(".tag")) == 0 and tab.count(css(".skeleton [data-bone=spine]")) == 1
  expect tab.is_visible("You added a spine to the Marsh Periscope's tail.")
}

test "aiming at a socket shows the move on both diagrams, without making it" {
  tab = open_tab("/")
  pick(tab, :spine)
  expect tab.count(css(".player-blue .sought")) == 3 and tab.count(css(".player-red .sought")) == 0
  expect tab.texts(css("#tag-0 text")) == ["+3", "+1"]
  tab.hover(tag("the hips, socket 1"))
  expect tab.texts(css(".gain")) == ["+3", "+1"] and scores(tab) == ["0", "0"]
  expect tab.count(css(".player-blue .changing.fit-exact[data-bone=spine]")) == 1
  expect tab.count(css(".player-red .changing.fit-stand_in")) == 1
  tab.hover(css("h1"))
  expect tab.count(css(".gain")) == 0 and tab.count(css(".changing")) == 0
}

test "a bone that fits nowhere says why, and can be put back" {
  tab = open_tab("/")
  pick(tab, :skull)
  expect prompt(tab) == "The skull needs a ◆ peg socket, and none is free."
  pick(tab, :skull)
  expect prompt(tab) == "Your move. Pick a bone from the crate."
  pick(tab, :thigh)
  tab.press("escape")
  expect tab.count(css(".tag")) == 0
}

test "the rival answers once, and its move can't be made for it" {
  tab = open_tab("/")
  place(tab, :ribcage, "the hips, socket 1")
  expect prompt(tab) == "The Keeper is rummaging in the crate…" and tab.is_disabled("Hint")
  expect tab.is_disabled("Ribcage, 0 left")
  pick(tab, :thigh)
  expect tab.count(css(".tag")) == 0
  wait(1s)
  expect tab.count(css(".tag")) == 1
  tab.fire_event(css(".tag"), "click")
  expect bone_count(tab) == 1
  wait(10s)
  expect bone_count(tab) == 2 and prompt(tab) == "Your move. Choose a socket for the thigh."
  expect tab.count(css(".pin.player-blue")) == 1 and tab.count(css(".pin.player-red")) == 1
}

test "taking back undoes the rival's answer too, or stops it if it hasn't come" {
  tab = open_tab("/")
  expect tab.is_disabled("Take back")
  place(tab, :spine, "the hips, socket 1")
  wait_for_rival()
  after_two = scores(tab)
  play_any(tab, 0)
  wait(1s)
  tab.click("Take back")
  wait(10s)
  expect bone_count(tab) == 2 and scores(tab) == after_two and tab.count(css(".tag")) == 0
  tab.click("Take back")
  expect bone_count(tab) == 0 and tab.is_visible("Spine, 3 left") and tab.is_disabled("Take back")
}

test "a hint picks up a bone and marks one socket" {
  tab = open_tab("/")
  tab.click("Hint")
  expect tab.count(css(".compartment[aria-pressed=true]")) == 1 and bone_count(tab) == 0
  expect tab.count(css(".tag.aimed .star")) == 1

  // The star outlasts a look at the other sockets.
  tab.hover(css("#tag-1"))
  tab.hover(css("h1"))
  tab.click(css(".tag:has(.star)"))
  expect bone_count(tab) == 1
}

test "a move can be made with the keyboard alone" {
  tab = open_tab("/")
  tab.press_in("Spine, 3 left", "enter")
  expect tab.is_focused(tag("the hips, socket 1")) and tab.texts(css(".gain")) == ["+3", "+1"]
  tab.press("escape")
  expect tab.is_focused(css("#crate")) and tab.count(css(".tag")) == 0
  tab.press_in("Thigh, 4 left", "enter")
  tab.press("tab")
  expect tab.is_focused(tag("the hips, socket 2"))
  tab.press("space")
  expect scores(tab) == ["3", "3"] and tab.is_focused(css("#crate"))
}

test "holding Enter on a bone picks it up, and doesn't attach it" {
  tab = open_tab("/")
  tab.focus("Spine, 3 left")
  tab.key_down("enter")
  tab.key_repeat("enter")
  tab.key_up("enter")
  expect bone_count(tab) == 0 and tab.is_focused(tag("the hips, socket 1"))
}

test "a key that's held down on any control does nothing more as it repeats" {
  set_time_limit(2m)
  key = each("enter", "space")
  tab = open_tab("/")
  place(tab, :thigh, "the hips, socket 1")
  wait_for_rival()
  saved = tab.stored(:local, "game")
  pick(tab, :taper)
  var controls = List<Text>()
  for _ in 0..tab.count(css("button:enabled, [role=button]")) + 1 {
    tab.press("tab")
    if tab.count(css(":focus")) == 1 { controls.push(tab.name_of(css(":focus"))) }
  }

  expect Set.of(controls).size == tab.count(css("button:enabled, [role=button]"))
  for control in Set.of(controls) {
    tab.store(:local, "game", saved)
    tab.store(:local, "muted", none)
    tab.reload()
    pick(tab, :taper)
    tab.focus(control)
    tab.key_down(key)
    after_one_press = tab.screen()
    tab.key_repeat(key)
    expect tab.screen() == after_one_press
    tab.key_up(key)
  }
}

test "the rules open and close" {
  tab = open_tab("/")
  tab.click("Rules")
  expect tab.has_text(css("dialog"), "earns 3, and a stand-in earns 1")
  expect tab.has_text(css("dialog"), "The two games make a debate: the larger total wins it")
  expect tab.has_text(css("dialog"), "Bring it back puts a poster's game on the mount")
  tab.click("Got it")
  expect tab.count(css("dialog")) == 0
}

test "every dialog opens at its heading with the focus in sight, however short the window" {
  tab = open_tab("/")
  tab.resize(360, 200)
  var opened = 0
  for at in 1..=tab.count(css(".masthead button")) {
    button = css(".masthead button:nth-of-type({at})")
    if tab.is_disabled(button) { continue }
    tab.click(button)
    if tab.count(css("dialog")) == 0 { continue }
    opened += 1
    for part in ["h2", ":focus"] {
      box = tab.bounding_box(css("dialog {part}"))
      expect 0.0 <= box.y and box.y + box.height <= 200.0
    }

    tab.press("escape")
  }

  expect opened == 3
}

test "a bone on the mount says what each theory takes it for" {
  tab = open_tab("/")
  place(tab, :spine, "the hips, socket 1")
  expect tab.attribute(css(".skeleton [data-bone=spine]"), "data-tip")
    == "Spine. Marsh Periscope: tail, +3. Dread Goose: body, +1."
  pick(tab, :thigh)
  expect tab.count(css(".skeleton [data-tip]")) == 0
}

test "the keyboard can ask what each theory takes a bone for" {
  tab = open_tab("/")
  place(tab, :spine, "the hips, socket 1")
  tab.press_in("Mute", "tab")
  tab.press("right")
  wait(400ms)
  expect tab.texts(css("[role=tooltip]"))
    == ["Spine. Marsh Periscope: tail, +3. Dread Goose: body, +1."]
}

test "muting is remembered" {
  tab = open_tab("/")
  tab.click("Mute")
  tab.reload()
  tab.click("Unmute")
  expect tab.is_visible("Mute")
}

test "random clicks, keys and reloads never break the page" {
  set_time_limit(2m)
  tab = open_tab("/")
  tab.set_frame_rate(5)
  tab.run_random_steps(150)
}

fn is_inside(box: BoundingBox, outer: BoundingBox) -> Bool {
  outer.x <= box.x
    and box.x + box.width <= outer.x + outer.width + 0.5
    and outer.y <= box.y
    and box.y + box.height <= outer.y + outer.height + 0.5
}

fn expect_all_in_sight(tab: BrowserTab, width: Int, height: Int) {
  window = BoundingBox { x: 0.0, y: 0.0, width: F64(width), height: F64(height) }
  parts = tab.bounding_boxes(css(".masthead, .theory, .picture, .caption, .crate"))
  expect parts.size == 6 and is_inside(tab.bounding_box(css(".museum")), window)
  for at, part in parts {
    expect is_inside(part, window) and not parts[..at].any(other => other.overlaps(part))
  }

  for (outer, inner) in [
    (".theory.player-blue", ":is(.score, .running, svg)"),
    (".theory.player-red", ":is(.score, .running, svg)"),
    (".stage", ":is(button, p, .skeleton, .tag)"),
    (".crate", ".ticket"),
  ] {
    around = tab.bounding_box(css(outer))
    for box in tab.bounding_boxes(css("{outer} {inner}")) { expect is_inside(box, around) }
  }

  expect tab.bounding_box(css(".picture")).height >= 170.0
}

test "on a phone held sideways, the scores, the mount, the caption and the crate all show" {
  set_time_limit(2m)
  (width, height) = each((800, 380), (667, 375), (932, 430))

  // These two have long names, and the most kinds of bone between them.
  game = finished(Setup { first: :mudlark, second: :pincer, rival: none })
  tab = open_on_a_phone(game, width, height)
  expect_all_in_sight(tab, width, height)
  tab.tap("Play the return")
  wait(1s)
  tab.tap(css(".compartment .name", text: "Ribcage"))
  wait(1s)
  expect tab.count(css(".tag")) == 4
  expect_all_in_sight(tab, width, height)

  // The longest caption is that of a finish which isn't counted.
  first_game = FirstGame { debate_id: "one", moves: game.moves }
  setup = Setup { ..game.setup, starter: :red }
  reload_with(tab, Record { ..game, setup, first_game, is_rerun: true })
  expect_all_in_sight(tab, width, height)
}
