import test_tabs { css, open_tab }
import ./steps { bone_count, pick, place, prompt, scores, tag, wait_for_rival }

with test_tabs

test "a bone from the crate goes on the mount, and both theories score it" {
  tab = open_tab("/")
  expect scores(tab) == ["0", "0"] and tab.count(css(".tag")) == 0
  expect prompt(tab) == "Your move. Pick a bone from the crate."
  tab.click("Spine, 3 left")
  expect tab.count(css(".tag")) == 4 and prompt(tab) == "Your move. Choose a socket for the spine."
  tab.click("Attach to the hips, socket 2: Marsh Periscope +3, Dread Goose +1")
  expect scores(tab) == ["3", "1"] and tab.is_visible("Spine, 2 left")
  expect tab.count(css(".tag")) == 0 and tab.count(css(".mounted-bones [data-bone=spine]")) == 1
  expect tab.is_visible("You added a spine to the Marsh Periscope's tail.")
}

test "aiming at a socket shows the move on both diagrams, without making it" {
  tab = open_tab("/")
  pick(tab, :spine)
  expect tab.count(css(".player-blue .sought")) == 3 and tab.count(css(".player-red .sought")) == 0
  expect tab.texts(css("#tag-0 text")) == ["+3", "+1"]
  tab.hover(tag("the hips, socket 1"))
  expect tab.texts(css(".gain")) == ["+3", "+1"] and scores(tab) == ["0", "0"]
  expect tab.count(css(".player-blue .changing.fit-exact[data-bone=spine]")) == 1
  expect tab.count(css(".player-red .changing.fit-stand_in")) == 1
  tab.hover(css("h1"))
  expect tab.count(css(".gain")) == 0 and tab.count(css(".changing")) == 0
}

test "a hint picks up a bone and marks one socket" {
  tab = open_tab("/")
  tab.click("Hint")
  expect tab.count(css(".compartment[aria-pressed=true]")) == 1 and bone_count(tab) == 0
  expect tab.count(css(".tag.aimed .star")) == 1

  // The star outlasts a look at the other sockets.
  tab.hover(css("#tag-1"))
  tab.hover(css("h1"))
  tab.click(css(".tag:has(.star)"))
  expect bone_count(tab) == 1
}

test "a move can be made with the keyboard alone" {
  tab = open_tab("/")
  tab.press_in("Spine, 3 left", "enter")
  expect tab.is_focused(tag("the hips, socket 1")) and tab.texts(css(".gain")) == ["+3", "+1"]
  tab.press("escape")
  expect tab.is_focused(css("#crate")) and tab.count(css(".tag")) == 0
  tab.press_in("Thigh, 4 left", "enter")
  tab.press("tab")
  expect tab.is_focused(tag("the hips, socket 2"))
  tab.press("space")
  expect scores(tab) == ["3", "3"] and tab.is_focused(css("#crate"))
}

test "holding Enter on a bone picks it up, and doesn't attach it" {
  tab = open_tab("/")
  tab.focus("Spine, 3 left")
  tab.key_down("enter")
  tab.key_repeat("enter")
  tab.key_up("enter")
  expect bone_count(tab) == 0 and tab.is_focused(tag("the hips, socket 1"))
}

test "a key that's held down on any control does nothing more as it repeats" {
  set_time_limit(2m)
  key = each("enter", "space")
  tab = open_tab("/")
  place(tab, :thigh, "the hips, socket 1")
  wait_for_rival()
  saved = tab.stored(:local, "game")
  pick(tab, :taper)
  var controls = List<Text>()
  for _ in 0..tab.count(css("button:enabled, [role=button]")) + 1 {
    tab.press("tab")
    if tab.count(css(":focus")) == 1 { controls.push(tab.name_of(css(":focus"))) }
  }

  expect Set.of(controls).size == tab.count(css("button:enabled, [role=button]"))
  for control in Set.of(controls) {
    tab.store(:local, "game", saved)
    tab.store(:local, "muted", none)
    tab.reload()
    pick(tab, :taper)
    tab.focus(control)
    tab.key_down(key)
    after_one_press = tab.screen()
    tab.key_repeat(key)
    expect tab.screen() == after_one_press
    tab.key_up(key)
  }
}

test "the rules open and close" {
  tab = open_tab("/")
  tab.click("Rules")
  expect tab.has_text(css("dialog"), "earns 3, and a stand-in earns 1")
  expect tab.has_text(css("dialog"), "The two games make a debate: the larger total wins it")
  expect tab.has_text(css("dialog"), "Bring it back puts a poster's game on the mount")
  tab.click("Got it")
  expect tab.count(css("dialog")) == 0
}

test "muting is remembered" {
  tab = open_tab("/")
  tab.click("Mute")
  tab.reload()
  tab.click("Unmute")
  expect tab.is_visible("Mute")
}

test "random clicks, keys and reloads never break the page" {
  set_time_limit(2m)
  tab = open_tab("/")
  tab.set_frame_rate(5)
  tab.run_random_steps(150)
}
