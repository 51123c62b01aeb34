// Plays debates in three tabs by random steps, beside a plain account of what the rules say.
import random
import test_tabs { BrowserTab, css, open_tab, wait }
import ./bones { Bone }
import ./helpers { footstool, four_hooves, played }
import ./record { FirstGame, Record }
import ./setup { Setup }
import ./steps {
  bone_count, build_footstool, debate_line, friends, open_saved, place, standings_shown, totals,
}

with test_tabs

// The Periscope's score and the Sailback's.
fn scores_with(feet: [Bone]) -> (Int, Int) {
  game = played(:periscope, :sailback, footstool(feet))
  (game.score(:first), game.score(:second))
}

// A tab's return, which has its four thighs and these feet. Debates are numbered as they begin.
data Position { debate: Size, feet: List<Bone>, is_counted: Bool = false }

// Dr. Cobalt's total and Prof. Rust's.
fn Position.totals(self) -> (Int, Int) {
  (first, second) = (scores_with(four_hooves), scores_with(@feet))
  (first.0 + second.1, first.1 + second.0)
}

// `lead` is Dr. Cobalt's at the first finish, and `had_help` stops changing then.
data Account { had_help: Bool = false, lead: Int? = none }

fn row_text(players: Str, accounts: [Account], sign: Int) -> Text {
  leads = accounts.filter_map(it => it.lead.map(lead => lead * sign))
  helped = accounts.count(it => it.had_help and it.lead is some(lead) and lead * sign > 0)
  counts = [
    leads.count(it => it > 0),
    leads.count(it => it == 0),
    leads.count(it => it < 0),
    helped,
  ]
  "{players} | {counts.map(it => "{it}").join(" | ")}"
}

fn read_back(tab: BrowserTab, position: Position, accounts: [Account]) {
  (cobalt, rust) = position.totals()
  expect bone_count(tab) == 4 + position.feet.size
  expect tab.texts(css(".first-score")) == ["First game 16", "First game 12"]
  expect totals(tab) == ["Total {cobalt}", "Total {rust}"]
  expect debate_line(tab).contains("isn't counted")
    == (position.feet.size == 4 and not position.is_counted)
  if position.feet.size < 4 { return }
  expect standings_shown(tab) == [
    row_text("Dr. Cobalt v. Prof. Rust", accounts, 1),
    row_text("Prof. Rust v. Dr. Cobalt", accounts, -1),
  ]
}

test "whatever three tabs do, each debate is counted once, as it first finished" {
  set_time_limit(2m)
  var dice = random.new(each(0..4))
  first = open_saved(Record { setup: friends, moves: footstool(four_hooves) })
  tabs = [first, open_tab("/"), open_tab("/")]
  var positions = List<Position>(), accounts = List<Account>()
  for debate, tab in tabs {
    tab.set_frame_rate(2)
    tab.click("Play the return")
    build_footstool(tab, [:hoof, :hoof])
    positions.push(Position { debate, feet: [:hoof, :hoof] })
    accounts.push(Account {})
  }

  var saved = positions[2]
  for _ in 0..25 {
    at = dice.below(3)
    tab = tabs[at]
    edit it = positions[at]
    edit account = accounts[it.debate]
    roll = dice.below(10)
    if roll < 2 {
      tab.reload()
      it = copy saved
    } else if it.feet.size == 4 or (roll == 2 and it.feet.size == 3) {
      tab.click("Take back")
      _ = it.feet.pop()
      if account.lead is none { account.had_help = true }
      saved = it
    } else if roll == 3 {
      tab.click("Hint")
      tab.press("escape")
      if account.lead is none { account.had_help = true }
    } else {
      foot: Bone = if dice.below(3) == 0 { :claw } else { :hoof }
      it.feet.push(foot)
      place(tab, foot, "bone {it.feet.size},")
      it.is_counted = it.feet.size == 4 and account.lead is none
      if it.is_counted { account.lead = it.totals().0 - it.totals().1 }
      saved = it
    }

    read_back(tab, positions[at], accounts)
  }
}

test "when the rival finishes one return in three tabs at once, it's counted once" {
  first_game = FirstGame { debate_id: "one", moves: footstool([:claw, :claw, :claw, :claw]) }
  setup = Setup { second: :sailback, starter: :red }
  first = open_saved(Record { setup, moves: footstool([:hoof, :hoof, :hoof]), first_game })
  tabs = [first, open_tab("/"), open_tab("/")]
  wait(2s)
  expect tabs.map(tab => debate_line(tab)).sorted() == [
    "You won the debate, 32 to 26.",
    "You won the debate, 32 to 26. This finish isn't counted.",
    "You won the debate, 32 to 26. This finish isn't counted.",
  ]
  for tab in tabs {
    expect standings_shown(tab) == ["You v. the Keeper | 1 | 0 | 0 | 0"]
  }
}

test "if storage was full at the first finish, a later one doesn't take its place" {
  tab = open_saved(Record { setup: friends, moves: footstool(four_hooves) })
  tab.click("Play the return")
  build_footstool(tab, [:hoof, :hoof, :hoof])
  tab.set_storage_full(true)
  place(tab, :claw, "bone 4,")
  tab.set_storage_full(false)
  tab.click("Take back")
  place(tab, :hoof, "bone 4,")
  expect debate_line(tab) == "The debate is drawn at 28 each. This finish isn't counted."
  expect standings_shown(tab)[0] == "Dr. Cobalt v. Prof. Rust | 1 | 0 | 0 | 0"
}

test "standings that can't be read start again, and the debate goes on" {
  tab = open_saved(Record { setup: friends, moves: footstool(four_hooves) })
  tab.store(:local, "standings", "[1, 2")
  tab.click("Play the return")
  build_footstool(tab, [:hoof, :hoof, :hoof, :claw])
  expect standings_shown(tab)[0] == "Dr. Cobalt v. Prof. Rust | 1 | 0 | 0 | 0"
}
