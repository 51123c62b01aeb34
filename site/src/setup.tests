import test_tabs { css, wait }
import ./helpers { four_hooves }
import ./record { Record }
import ./steps { build_footstool, open_saved, pick, prompt, scores }

const red_starts = Setup { second: :sailback, rival: none, starter: :red }

test "when red starts, blue still has the first card, pose button, figure and daydream"
    with test_tabs {
  tab = open_saved(Record { setup: red_starts })
  expect prompt(tab) == "Prof. Rust's move. Pick a bone from the crate."
  expect tab.texts(css(".curator")) == ["Dr. Cobalt", "Prof. Rust"]
  expect tab.texts(css(".theory.player-blue h2")) == ["Sunday Sailback"]
  expect tab.texts(css(".theory.player-red.to-move h2")) == ["Marsh Periscope"]
  expect tab.texts(css(".lenses button"))
    == ["As mounted", "As Sunday Sailback", "As Marsh Periscope"]
  expect tab.texts(css(".lenses .player-blue")) == ["As Sunday Sailback"]
  expect tab.attribute(css(".figure.player-blue.waiting"), "transform") == "translate(-400 22)"
  expect tab.count(css(".figure.player-red.pointing, .caption.player-red")) == 2
  expect tab.count(css(".daydream.player-blue [data-bone=sail]")) == 3
}

test "when red starts, tags and tooltips put blue first, and a joint has its player's color"
    with test_tabs {
  tab = open_saved(Record { setup: red_starts })
  pick(tab, :spine)
  expect tab.texts(css("#tag-0 text")) == ["+1", "+3"]
  tab.click("Attach to the hips, socket 2: Sunday Sailback +1, Marsh Periscope +3")
  expect scores(tab) == ["1", "3"]
  expect tab.count(css(".pin.player-red")) == 1 and tab.count(css(".pin.player-blue")) == 0
  expect tab.is_visible("Prof. Rust added a spine to the Marsh Periscope's tail.")
  expect tab.attribute(css(".mounted-bones [data-bone=spine]"), "data-tip")
    == "Spine. Sunday Sailback: body, +1. Marsh Periscope: tail, +3."
}

test "when red starts and wins, the beast, its label and its poster are red" with test_tabs {
  tab = open_saved(Record { setup: red_starts })
  build_footstool(tab, four_hooves)
  wait(5s)
  expect tab.texts(css(".placard.player-red .credit")) == ["Identified by Prof. Rust"]
  expect tab.count(css(".picture .player-red .beast")) == 1
  expect tab.count(css(".cheering.player-red, .crushed.player-blue")) == 2
  tab.click("Escaped")
  expect tab.texts(css(".poster.player-red span")) == ["Prof. Rust won 16 to 12"]
}

test "against a rival, a new game begins with blue, whoever began this one" with test_tabs {
  tab = open_saved(Record { setup: Setup {}.exchanged() })
  tab.click("New game")
  expect tab.is_visible("Your theory, which moves first")
  tab.click("Open the crate")
  expect tab.texts(css(".theory.player-blue.to-move .curator")) == ["You"]
}

test "a friends' game from when a swap only traded creatures is still Dr. Cobalt's to start"
    with test_tabs {
  tab = open_saved(Record { setup: Setup { rival: none, rival_side: :first } })
  expect prompt(tab) == "Dr. Cobalt's move. Pick a bone from the crate."
  tab.click("New game")
  tab.click("The Intern")
  tab.click("A friend")
  expect tab.is_visible("Dr. Cobalt's theory, which moves first")
}
