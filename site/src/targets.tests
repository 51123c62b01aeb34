// Where a press, a preview or a dropped bone lands.
import json
import test_tabs { BrowserTab, css, open_blank_tab, wait }
import ./mount { Move }
import ./record { Record }
import ./helpers { put }
import ./setup { Setup }
import ./steps { friends, open_saved, pick, place, scores }

with test_tabs

fn saved_moves(tab: BrowserTab) -> List<Move> {
  record = json.try_decode<Record>(tab.stored(:local, "game") else "")
  record?.moves else panic("the game is saved")
}

test "a tap on an outline chooses its socket, though another outline is near" {
  tab = open_blank_tab()
  tab.add_touch_screen()
  tab.resize(390, 844)
  tab.store(:local, "game", json.encode(Record { setup: friends }))
  tab.visit("/")
  place(tab, "Sail", "the hips, socket 4")
  place(tab, "Thigh", "the hips, socket 2")
  place(tab, "Ribcage", "the hips, socket 1")
  pick(tab, "Sail")
  wait(1s)
  tab.finger_down(css("html"), 211.0, 392.0)
  tab.finger_up()
  expect saved_moves(tab).last() == put(:sail, 0, 2) and scores(tab) == ["8", "10"]
}

test "a bone that's clicked or dragged onto a socket goes there, though another outline is near" {
  is_dragged = each(false, true)
  tab = open_saved(Record { setup: Setup { rival: none } })
  tab.resize(1280, 800)
  if is_dragged {
    tab.hover("Ribcage, 1 left")
    tab.pointer_down()
    tab.hover(css(".prompt"))
  } else {
    pick(tab, "Ribcage")
  }

  tab.point_at(css("html"), 470.0, 389.0)
  if not is_dragged { tab.pointer_down() }
  tab.pointer_up()
  expect saved_moves(tab) == [put(:ribcage, 0, 2)]
}
