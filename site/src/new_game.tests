import test_tabs { BrowserTab, css, open_tab, wait }
import ./helpers { footstool, four_hooves }
import ./record { Record }
import ./setup { Setup }
import ./steps {
  bone_count, build_footstool, debate_line, friends, open_a_crate, open_saved, pick, place,
  poster_count, prompt, standings_shown, totals,
}

with test_tabs

test "the rival can start, and its first move can't be taken back" {
  tab = open_tab("/")
  tab.click("New game")
  tab.click("The Intern")
  tab.click("Swap who starts")
  expect tab.is_visible("The Intern's theory, which moves first")
  tab.click("Open the crate")
  expect tab.texts(css(".curator")) == ["The Intern", "You"]
  expect tab.texts(css(".theory h2")) == ["Dread Goose", "Marsh Periscope"]
  wait(10s)
  expect bone_count(tab) == 1 and tab.is_disabled("Take back")
}

test "the two sides can't have the same creature" {
  tab = open_tab("/")
  tab.click("New game")
  tab.click("Dread Goose, moving first")
  expect tab.is_checked("Marsh Periscope, moving second")
  for _ in 0..10 {
    tab.click("Surprise me")
    chosen = tab.texts(css(".creatures .choice:has(:checked)"))
    expect chosen.size == 2 and chosen[0] != chosen[1]
  }
}

test "canceling keeps the game, and forgets the choices" {
  tab = open_tab("/")
  place(tab, :spine, "the hips, socket 1")
  tab.click("New game")
  tab.click("Committee, moving first")
  tab.click("Cancel")
  expect bone_count(tab) >= 1 and tab.texts(css(".theory h2")) == ["Marsh Periscope", "Dread Goose"]
  tab.click("New game")
  expect tab.is_checked("Marsh Periscope, moving first")
}

test "a new game drops the rival's unfinished move and the bone in hand" {
  tab = open_tab("/")
  place(tab, :spine, "the hips, socket 1")
  pick(tab, :thigh)
  wait(1s)
  open_a_crate(tab)
  wait(10s)
  expect bone_count(tab) == 0 and tab.count(css(".tag")) == 0
}

test "the dialog begins at the present opponent, where Enter opens the crate" {
  tab = open_tab("/")
  place(tab, :spine, "the hips, socket 1")
  tab.press_in("New game", "enter")
  expect tab.is_focused("The Keeper")
  tab.press("enter")
  expect bone_count(tab) == 0 and tab.texts(css(".curator")) == ["You", "The Keeper"]
}

fn warnings(tab: BrowserTab) -> List<Text> {
  tab.click("New game")
  texts = tab.texts(css("dialog .alert"))
  tab.click("Cancel")
  texts
}

const loses_game = "Opening a new crate abandons this game, which then counts for nothing."
const loses_debate = "Opening a new crate abandons this debate, which then counts for nothing."

test "the dialog warns of an unfinished game or debate, but not of a single game's bare hips" {
  set_time_limit(2m)
  tab = open_saved(Record { setup: friends })
  expect warnings(tab) == []
  build_footstool(tab, [:hoof, :hoof, :hoof])
  expect warnings(tab) == [loses_game]
  place(tab, :hoof, "bone 4,")
  expect warnings(tab) == []
  tab.click("Play the return")
  expect warnings(tab) == [loses_debate]
  build_footstool(tab, [:hoof, :hoof, :hoof])
  other = open_tab("/")
  place(tab, :hoof, "bone 4,")
  expect warnings(tab) == []
  tab.click("Take back")
  for it in [tab, other] {
    expect warnings(it)
      == ["Opening a new crate abandons this game. The debate's first finish still counts."]
  }
}

test "an abandoned debate counts for nothing, and its first beast stays on the wall" {
  tab = open_saved(Record { setup: Setup {}, moves: footstool([:hoof, :hoof]) })
  place(tab, :hoof, "bone 3,")
  wait(2s)
  tab.click("Play the return")
  wait(2s)
  expect warnings(tab) == [loses_debate]
  expect bone_count(tab) == 1 and totals(tab).size == 2
  open_a_crate(tab)
  tab.reload()
  expect bone_count(tab) == 0 and totals(tab) == []
  expect standings_shown(tab) == [] and poster_count(tab) == 1
}

// Each card's player and creature, blue first.
fn cards(tab: BrowserTab) -> List<Text> {
  ["player-blue", "player-red"].map(
    color => tab.texts(css(".theory.{color} :is(.curator, h2)")).join(": ")
  )
}

const friends_cards: List<Text> = ["Dr. Cobalt: Marsh Periscope", "Prof. Rust: Sunday Sailback"]

fn with_red_starting() -> BrowserTab {
  tab = open_saved(Record {})
  tab.click("New game")
  for choice in ["A friend", "Sunday Sailback, moving second", "Swap who starts"] {
    tab.click(choice)
  }

  tab.click("Open the crate")
  tab
}

fn expect_red_is_suggested(tab: BrowserTab) {
  tab.click("New game")
  expect tab.is_visible("Prof. Rust's theory, which moves first")
  expect tab.is_checked("Sunday Sailback, moving first")
  expect tab.is_checked("Marsh Periscope, moving second")
  tab.click("Cancel")
}

test "Prof. Rust can open a debate with his own creature, and each result goes to its friend" {
  set_time_limit(2m)
  tab = with_red_starting()
  for _ in 0..2 {
    expect prompt(tab) == "Prof. Rust's move. Pick a bone from the crate."
    expect cards(tab) == friends_cards
    expect_red_is_suggested(tab)
    tab.reload()
  }

  build_footstool(tab, four_hooves)
  expect prompt(tab) == "Nothing else fits. Dr. Cobalt won, 16 to 12."
  tab.click("Play the return")
  expect prompt(tab) == "Dr. Cobalt's move. Pick a bone from the crate."
  expect cards(tab) == ["Dr. Cobalt: Sunday Sailback", "Prof. Rust: Marsh Periscope"]
  expect_red_is_suggested(tab)
  build_footstool(tab, [:hoof, :hoof, :hoof, :claw])
  expect prompt(tab) == "Nothing else fits. Prof. Rust won, 16 to 14."
  expect debate_line(tab) == "Dr. Cobalt won the debate, 30 to 28."
  expect standings_shown(tab)
    == ["Dr. Cobalt v. Prof. Rust | 1 | 0 | 0 | 0", "Prof. Rust v. Dr. Cobalt | 0 | 0 | 1 | 0"]
  expect_red_is_suggested(tab)
}

test "when Prof. Rust starts, a tie is Dr. Cobalt's, and her poster comes back as hers" {
  set_time_limit(2m)
  verdict = "Level at 16 each. Dr. Cobalt won, having moved second."
  tab = with_red_starting()
  build_footstool(tab, [:hoof, :hoof, :claw, :claw])
  expect prompt(tab) == verdict
  tab.click("New game")
  tab.click("Swap who starts")
  tab.click("Open the crate")
  build_footstool(tab, [:claw, :claw, :claw, :claw])
  tab.click("Escaped")
  tab.click("Bring it back: Marsh Periscope, Dr. Cobalt won the tie at 16")
  expect prompt(tab) == verdict and cards(tab) == friends_cards
  wait(8s)
  expect tab.texts(css(".placard.player-blue .nickname")) == ["Marsh Periscope"]
  tab.click("Play the return")
  expect prompt(tab) == "Dr. Cobalt's move. Pick a bone from the crate."
}

test "passing over the other player's creature leaves it theirs, and stopping on it trades" {
  (presses, own, keepers) =
    each((3, "Reluctant Mudlark", "Committee"), (2, "Dread Goose", "Reluctant Mudlark"))
  tab = open_saved(Record {})
  tab.press_in("New game", "enter")
  tab.press("tab")
  for _ in 0..3 { tab.press("right") }
  expect tab.is_checked("Reluctant Mudlark, moving first")
  expect tab.is_checked("Dread Goose, moving second")
  tab.press("tab")
  for _ in 0..presses { tab.press("right") }
  tab.press("enter")
  expect cards(tab) == ["You: {own}", "The Keeper: {keepers}"]
}

test "an opponent who starts is red as a friend and blue as a rival, with the same creature" {
  tab = open_tab("/")
  tab.click("New game")
  for choice in ["The Keeper", "Marsh Periscope, moving first", "Dread Goose, moving second"] {
    expect tab.is_checked(choice)
  }

  expect tab.is_visible("Your theory, which moves first")
  for choice in ["Swap who starts", "A friend", "Open the crate"] { tab.click(choice) }
  expect prompt(tab) == "Prof. Rust's move. Pick a bone from the crate."
  expect cards(tab) == ["Dr. Cobalt: Marsh Periscope", "Prof. Rust: Dread Goose"]
  for choice in ["New game", "The Intern", "Open the crate"] { tab.click(choice) }
  expect prompt(tab) == "The Intern is rummaging in the crate…"
  expect cards(tab) == ["The Intern: Dread Goose", "You: Marsh Periscope"]
}
