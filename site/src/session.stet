// The game that's being played, the bone that's in hand, and the rival's turns.
import storage
import ./bones { Bone }
import ./game { Game, Side }
import ./layout { mounted_pose }
import ./mount { Move }
import ./offers { Offer, offers_for }
import ./reading { Reading, reading_of }
import ./record { Record, Seed, shelve }
import ./rival { Rank }
import ./setup { Setup }
import ./sound

// Each tab plays its own game, and the one that moved last is what a reload brings back.
live saved = storage.slot("game", Record {})
live shelf = storage.slot("escaped", List<Record>())
pub live escaped = @shelf.value

pub var setup = @saved.value.setup
pub var game = @saved.value.game()
pub var held: Bone? = none

// The rival's luck is fixed for a game, so taking a move back doesn't change its answer.
var seed: Seed = @saved.found?.seed else fresh_seed()

// The move that the pointer or the focus is on, which the diagrams show before it's made.
var aimed: Move? = none

// The move that was given as a hint, until another bone is picked up.
pub var hinted: Move? = none

// The move that the rival is about to make.
var intended: Move? = none

pub live pose = mounted_pose(@game.mount)
pub live winner = @game.winner()
pub live is_rivals_turn = @winner is none and @setup.is_rival(@game.turn())
pub live is_own_turn = @winner is none and not @is_rivals_turn
pub live can_take_back = @setup.latest_own_move(@game) is not none
pub live readings = Side.all.map(side => reading_of(@game, side))

pub live offers: List<Offer> = if @is_rivals_turn {
  offers_of(@intended?.bone).filter(offer => offer.move == @intended)
} else {
  offers_of(@held)
}

pub live preview: Move? = @offers.first_where(it => @is_rivals_turn or it.move == @aimed)?.move

fn offers_of(bone: Bone?) -> List<Offer> { offers_for(bone else return [], @game, @pose.placed()) }

pub fn reading(side: Side) -> Reading { @readings[Int(side)] }

pub fn can_pick(bone: Bone) -> Bool { @winner is none and @game.mount.left(bone) > 0 }

pub fn hold(bone: Bone?) {
  if bone is not none { sound.allow() }
  @held = bone
  @hinted = none
  @aimed = none
}

pub fn aim(move: Move?) { @aimed = move }

// A person's move.
pub fn attach(move: Move) {
  if @is_own_turn and play(move) { hold(none) }
}

fn play(move: Move) -> Bool {
  if not @game.play(@game.turn(), move) { return false }
  @intended = none
  sound.knock(move.bone)
  save()

  // A bone may be picked up during the rival's turn, and the rival may then use the last of them.
  if @held is some(bone) and not can_pick(bone) { hold(none) }
  true
}

task rival_plays {
  run while @is_rivals_turn
  restart on @game, @seed

  await sleep(700ms)
  rank = @setup.rival else return
  move = rival.choose(@game, rank.replies, @seed + @game.mount.moves.size) else return
  @intended = move
  await sleep(900ms)
  _ = play(move)
}

// Picks up the bone that the Director would, and aims it.
pub fn hint() {
  if not @is_own_turn { return }
  move = rival.choose(@game, Rank.director.replies, @seed) else return
  hold(move.bone)
  aim(move)
  @hinted = move
}

pub fn take_back() {
  count = @setup.latest_own_move(@game) else return
  go_to(@game.rewound(count))
}

pub fn begin(chosen: Setup) {
  @setup = chosen
  @seed = fresh_seed()
  go_to(Game(chosen.first, chosen.second))
}

fn go_to(take position: Game) {
  @game = position
  @intended = none
  hold(none)
  save()
}

fn save() {
  now = Record { setup: @setup, seed: @seed, moves: @game.mount.moves }
  @saved.set(now)
  if @winner is not none { @shelf.change(it => shelve(edit it, now)) }
}

fn fresh_seed() -> Seed { Random.below(1_000_000_000) }
