// Random choices in New game, beside a plain account of who has what and who starts.
import random
import test_tabs { BrowserTab, css }
import ./bestiary { Creature }
import ./record { Record }
import ./rival { Rank }
import ./steps { open_saved }

with test_tabs

// Player 0 is you or Dr. Cobalt, and player 1 is the opponent.
type Account {
  rival: Rank? = :keeper,
  creatures: List<Creature> = [:periscope, :goose],
  starter: Int = 0,
}

fn Account.name(self, player: Int) -> Text {
  rank = @rival else return ["Dr. Cobalt", "Prof. Rust"][player]
  if player == 0 { "You" } else { "The {rank.title}" }
}

fn Account.turn(self, player: Int) -> Text {
  if player == @starter { "first" } else { "second" }
}

// The class of this player's color. Against a rival, whoever starts is blue.
fn Account.color(self, player: Int) -> Text {
  blue = if @rival is none { 0 } else { @starter }
  if player == blue { "player-blue" } else { "player-red" }
}

fn Account.radio(self, player: Int, creature: Creature) -> Text {
  "{creature.nickname}, moving {@turn(player)}"
}

fn Account.choose(edit self, player: Int, creature: Creature) {
  if @creatures[1 - player] == creature {
    @creatures.reverse()
  } else {
    @creatures[player] = creature
  }
}

fn expect_dialog(tab: BrowserTab, account: Account) {
  expect tab.is_checked(if account.rival is none { "A friend" } else { account.name(1) })
  expect tab.count(css(".rivals + .creatures.player-blue")) == 1
  for player, creature in account.creatures {
    owner = if account.name(player) == "You" { "Your" } else { "{account.name(player)}'s" }
    expect tab.texts(css(".creatures.{account.color(player)} legend"))
      == ["{owner} theory, which moves {account.turn(player)}"]
    expect tab.is_checked(account.radio(player, creature))
  }
}

fn expect_game(tab: BrowserTab, account: Account) {
  for player, creature in account.creatures {
    expect tab.texts(css(".theory.{account.color(player)} :is(.curator, h2)"))
      == [account.name(player), creature.nickname]
  }

  expect tab.texts(css(".to-move .curator")) == [account.name(account.starter)]
}

test "whatever is chosen, the dialog shows it, the game has it, and it's suggested again" {
  set_time_limit(2m)
  var dice = random.new(each(0..8))
  tab = open_saved(Record {})
  var account = Account {}
  tab.click("New game")
  for _ in 0..30 {
    (player, creature) = (dice.below(2), Creature.all[dice.below(6)])
    match dice.below(7) {
      0 | 1 => {
        account.rival = Rank.all.get(dice.below(6))
        tab.click(if account.rival is none { "A friend" } else { account.name(1) })
      }
      2 | 3 => {
        account.starter = 1 - account.starter
        tab.click("Swap who starts")
      }
      4 => {
        tab.click("Open the crate")
        expect_game(tab, account)
        tab.reload()
        expect_game(tab, account)
        tab.click("New game")
      }
      else => {
        account.choose(player, creature)
        tab.click(account.radio(player, creature))
      }
    }

    expect_dialog(tab, account)
  }
}

// Presses some arrow keys in the row that has the focus, each of which should leave the theories
// as one click on that creature would have.
fn arrow_about(tab: BrowserTab, edit account: Account, player: Int, edit dice: random.Rng) {
  before = account
  for _ in 0..=dice.below(5) {
    (key, step) = [("right", 1), ("down", 1), ("right", 1), ("left", 5), ("up", 5)][dice.below(5)]
    stop = Creature.all[(Int(account.creatures[player]) + step) % 6]
    tab.press(key)
    account = before
    account.choose(player, stop)
    expect_dialog(tab, account)
  }
}

test "arrowing along a row is one click on the creature where it stops, whatever came before" {
  set_time_limit(2m)
  var dice = random.new(each(0..4))
  tab = open_saved(Record {})
  var account = Account {}
  tab.click("New game")
  tab.click("A friend")
  account.rival = none
  for _ in 0..12 {
    (player, creature) = (dice.below(2), Creature.all[dice.below(6)])
    roll = dice.below(4)
    if roll == 0 {
      account.starter = 1 - account.starter
      tab.click("Swap who starts")
    }

    // The row is come to by a click on another creature, or else from outside it.
    if roll == 1 and creature != account.creatures[player] {
      account.choose(player, creature)
      tab.click(account.radio(player, creature))
    } else {
      tab.focus("A friend")
      for _ in 0..=player { tab.press("tab") }
    }

    arrow_about(tab, edit account, player, edit dice)
  }

  tab.press("enter")
  expect_game(tab, account)
}
