import test_tabs { BrowserTab, css, open_tab }
import ./record { Record }
import ./steps { bone_count, open_on_a_phone, prompt, scores, tag }

with test_tabs

fn lift_a_spine(tab: BrowserTab) {
  tab.click("Skull, 1 left")
  tab.hover("Spine, 3 left")
  tab.pointer_down()
  tab.hover(css(".prompt"))
  expect tab.count(css(".carried")) == 1
}

test "a bone can be dragged from the crate to a socket" {
  tab = open_tab("/")
  lift_a_spine(tab)
  tab.hover(tag("the hips, socket 2"))
  tab.pointer_up()
  expect scores(tab) == ["3", "1"] and bone_count(tab) == 1 and tab.count(css(".carried")) == 0
}

test "a bone that's dropped on nothing stays in hand" {
  tab = open_tab("/")
  lift_a_spine(tab)
  tab.pointer_up()
  expect bone_count(tab) == 0 and tab.count(css(".carried")) == 0
  expect prompt(tab) == "Your move. Choose a socket for the spine."
}

test "Escape ends a drag" {
  tab = open_tab("/")
  lift_a_spine(tab)
  tab.hover(tag("the hips, socket 2"))
  tab.press("escape")
  tab.pointer_up()
  expect bone_count(tab) == 0 and tab.count(css(".carried")) == 0
}

test "on a phone, two taps make a move and the page fits" {
  tab = open_on_a_phone(Record {}, 360, 740)
  tab.tap("Spine, 3 left")
  tab.tap(tag("the hips, socket 3"))
  expect scores(tab) == ["3", "1"] and not tab.overflows_horizontally(css("html"))
}
