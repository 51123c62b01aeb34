import test_tabs { BrowserTab, css, open_tab, wait }
import ./steps { pick, place, scores, wait_for_rival }

with test_tabs

// How far in front of the hips a bone is drawn. Its transform begins "translate(X Y)".
fn ahead_of_hips(tab: BrowserTab, bone: Str) -> F64 {
  transform = tab.attribute(css(".skeleton [data-bone={bone}]"), "transform") else ""
  (x, _) = (transform.strip_prefix("translate(") else "").cut(' ')
  x.to_float() else panic("the bone's transform has another form")
}

test "a theory swings the bones round to where it wants them, and the mount gets them back" {
  tab = open_tab("/")
  place(tab, "Ribcage", "the hips, socket 2")
  wait_for_rival()
  before = scores(tab)
  expect ahead_of_hips(tab, "ribcage") == -43.0 and tab.count(css(".imagined")) == 0
  tab.click("As Marsh Periscope")
  wait(400ms)
  expect -43.0 < ahead_of_hips(tab, "ribcage") < 43.0
  wait(1s)
  expect ahead_of_hips(tab, "ribcage") == 43.0 and tab.count(css(".side-first .imagined")) == 1
  expect scores(tab) == before

  // Picking up a bone is enough to bring the mount back.
  pick(tab, "Thigh")
  wait(1s)
  expect ahead_of_hips(tab, "ribcage") == -43.0 and tab.count(css(".tag")) > 0
  tab.click("As Dread Goose")
  expect tab.count(css(".tag")) == 0 and tab.count(css(".compartment[aria-pressed=true]")) == 0
}
