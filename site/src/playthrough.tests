// Plays whole games and reads everything back: some that were worked out by hand, and then some by
// random steps, beside a plain list of moves.
import json
import random
import test_tabs { BrowserTab, css, open_tab, wait }
import ./bestiary { Creature }
import ./bones { Bone }
import ./game { Game, Side }
import ./helpers { four_hooves, played, wandered }
import ./reading { reading_of }
import ./record { Record }
import ./rival { Rank }
import ./setup { Color, Setup }
import ./steps {
  bone_count, build_footstool, open_saved, pick, prompt, scores, start_with_a_friend, stored_game,
}

with test_tabs

test "the short game in README.md goes as it says, whichever tags are pressed" {
  set_time_limit(2m)
  takes_the_last_tag = each(false, true)
  tab = open_tab("/")
  tab.set_frame_rate(5)
  start_with_a_friend(tab, "Sunday Sailback")
  for at, bone in List.filled(4, Bone.thigh) + four_hooves {
    pick(tab, bone)
    if at == 0 {
      expect tab.texts(css(".tag text")) == List.filled(8, Text("+3"))
    }

    if at == 4 { expect scores(tab) == ["8", "8"] }
    tab.click(css("#tag-{if takes_the_last_tag { tab.count(css(".tag")) - 1 } else { 0 }}"))
  }

  expect prompt(tab) == "Nothing else fits. Dr. Cobalt won, 16 to 12."
  wait(5s)
  expect tab.texts(css(".placard .nickname")) == ["Marsh Periscope"]
}

test "a whole game's scores, tallies, diagrams and label are the ones worked out by hand" {
  set_time_limit(2m)
  tab = open_tab("/")
  tab.set_frame_rate(5)
  start_with_a_friend(tab, "Sunday Sailback")
  build_footstool(tab, [:hoof, :claw, :claw, :club])

  // Each theory has two hind legs, worth 6 with the right foot and 4 without. The other two
  // branches are worth 2 each.
  expect scores(tab) == ["14", "16"]
    and prompt(tab) == "Nothing else fits. Prof. Rust won, 16 to 14."
  expect tab.texts(css(".player-blue .tally li")) == ["3 exact × 3", "5 stand-ins × 1", "8 missing"]
  expect tab.texts(css(".player-red .tally li")) == ["4 exact × 3", "4 stand-ins × 1", "8 missing"]
  expect tab.count(css(".player-blue .fit-exact[data-bone=hoof]")) == 1
  expect tab.count(css(".player-red .fit-exact[data-bone=claw]")) == 2
  expect tab.count(css(".theory .fit-stand_in[data-bone=ribcage]")) == 2
  expect tab.count(css(".compartment:enabled")) == 0 and tab.count(css(".picture .socket")) == 0
  wait(5s)
  expect tab.texts(css(".placard.player-red text"))
    == ["Sunday Sailback", "Velifer dominicus", "Identified by Prof. Rust"]
  expect tab.count(css(".picture .player-red .beast [data-bone]")) == 9
}

// The rival moves after 1.6 seconds, which is during the second pause.
const pause_time = 900ms

type Model { record: Record, pauses: Int = 0 }

fn Model.game(self) -> Game {
  played(@record.setup.first, @record.setup.second, @record.moves)
}

fn Model.is_rivals_turn(self) -> Bool {
  @record.setup.rival is not none and @record.moves.size % 2 == Int(@record.setup.rival_side)
}

// The blue player's side and then the red one's, which is the order that the page shows them in.
fn Model.shown_sides(self) -> List<Side> {
  if @record.setup.starter == :blue { [:first, :second] } else { [:second, :first] }
}

// Tries to make a move, whoever's turn it is.
fn Model.grab(edit self, tab: BrowserTab, bone_pick: Size, socket_pick: Size) {
  game = @game()
  options = game.mount.options()
  if options.is_empty() { return }
  bone = options[bone_pick % options.size].bone
  pick(tab, bone)
  if @is_rivals_turn() {
    expect tab.count(css(".tag")) == min(@pauses, 1)
    if @pauses > 0 { tab.fire_event(css(".tag"), "click") }
    pick(tab, bone)
    return
  }

  moves = options.filter(move => move.bone == bone)
  expect tab.texts(css(".tag text")) == moves.flat_map(
    move => @shown_sides().map(side => "+{game.after(move).score(side) - game.score(side)}")
  )
  at = socket_pick % moves.size
  tab.fire_event(css("#tag-{at}"), "click")
  @record.moves.push(moves[at])
}

fn Model.pause(edit self) {
  wait(pause_time)
  rank = @record.setup.rival else return
  if not @is_rivals_turn() { return }
  move = rival.choose(@game(), rank.replies, @record.seed + @record.moves.size) else return
  @pauses = (@pauses + 1) % 2
  if @pauses == 0 { @record.moves.push(move) }
}

fn Model.take_back(edit self, tab: BrowserTab) {
  var earlier = copy self
  while earlier.record.moves.pop() is not none {
    if not earlier.is_rivals_turn() {
      tab.click("Take back")
      self = Model { record: Record { ..earlier.record, had_help: true } }
      return
    }
  }

  expect tab.is_disabled("Take back")
}

fn Model.read_back(self, tab: BrowserTab) {
  game = @game()
  expect stored_game(tab) == @record
  expect bone_count(tab) == @record.moves.size
  expect scores(tab) == @shown_sides().map(side => "{game.score(side)}")
  expect tab.texts(css(".compartment .left"))
    == Bone.all.filter(bone => game.mount.packed.has(bone)).map(bone => "×{game.mount.left(bone)}")
  for at, color in ["blue", "red"] {
    reading = reading_of(game, @shown_sides()[at])
    expect tab.texts(css(".player-{color} .tally li")).map(it => it.cut(' ').0.to_int())
      == [reading.count(:exact), reading.count(:stand_in), reading.count(:missing)]
  }
}

test "whatever a person does while the rival thinks, the page shows and saves the game so far" {
  set_time_limit(2m)
  (rank, starter) = each<(Rank?, Color)>(
    (none, :blue),
    (:intern, :blue),
    (:keeper, :blue),
    (:director, :blue),
    (:intern, :red),
  )
  rival_side = each(Side.first, Side.second)
  seed = (rank?.replies else 3) * 2 + Int(rival_side)
  var dice = random.new(seed)
  [first, second] = dice.sample(Creature.all, 2) else panic("there are enough creatures")
  setup = Setup { first, second, rival: rank, rival_side, starter }
  moves = wandered(first, second, dice.bytes(dice.below(8))).mount.moves
  var model = Model { record: Record { setup, seed, moves } }
  tab = open_saved(model.record)
  for _ in 0..30 {
    match dice.below(10) {
      0..=3 => model.grab(tab, dice.below(100), dice.below(100))
      4..=7 => model.pause()
      8 => model.take_back(tab)
      else => {
        tab.reload()
        model.pauses = 0
      }
    }

    model.read_back(tab)
  }
}
