// The game that's being played, the bone that's in hand, and the rival's turns.
import page
import storage
import ./bones { Bone }
import ./game { Side }
import ./layout { mounted_pose }
import ./mount { Move }
import ./offers { Offer, offers_for }
import ./reading { Reading, reading_of }
import ./record { Record, Seed, read_record }
import ./setup { Setup }
import ./sitting { Sitting, Stake }
import ./sound
import ./standings { Standings }
import ./wall { hang }

// Each tab plays its own game, and the one that moved last is what a reload brings back.
live saved_game = storage.slot("game", Record {}, from_text: read_record)
live saved_wall = storage.slot("escaped", List<Record>())
pub live wall = @saved_wall.value.filter(it => it.setup.has_two_theories())
live saved_standings = storage.slot("standings", Standings())
pub live standings = @saved_standings.value

var sitting = restored()
pub live setup = @sitting.setup
pub live game = @sitting.game
pub live debate = @sitting.debate
pub live offers_return = @sitting.offers_return()
pub live is_uncounted = @sitting.is_uncounted
live seed = @sitting.seed
live intended = @sitting.intended

// A bone may be picked during the rival's turn, and the rival may then use the last of them.
var picked: Bone? = none
pub live held: Bone? = if @picked is some(bone) and can_pick(bone) { bone } else { none }

// However it got there, the bone in hand is one that the crate still has, in a game that goes on.
tested claim if @held is some(bone) { @game.mount.left(bone) > 0 and not @game.is_over() }

// The move that the pointer or the focus is on, which the diagrams show before it's made.
var aimed: Move? = none

// The move that was given as a hint, until another bone is picked up.
pub var hinted: Move? = none

pub live pose = mounted_pose(@game.mount)
pub live winner = @game.winner()
pub live is_rivals_turn = @winner is none and @setup.is_rival(@game.turn())
pub live is_own_turn = @winner is none and not @is_rivals_turn
pub live can_take_back = @setup.latest_own_move(@game) is not none
pub live readings = Side.all.map(side => reading_of(@game, side))

pub live offers: List<Offer> = if @is_rivals_turn {
  offers_of(@intended?.bone).filter(offer => offer.move == @intended)
} else {
  offers_of(@held)
}

pub live preview: Move? = @offers.first_where(it => @is_rivals_turn or it.move == @aimed)?.move

fn offers_of(bone: Bone?) -> List<Offer> { offers_for(bone else return [], @game, @pose.placed()) }

pub fn reading(side: Side) -> Reading { @readings[Int(side)] }

pub fn can_pick(bone: Bone) -> Bool { @winner is none and @game.mount.left(bone) > 0 }

pub fn hold(bone: Bone?) {
  if bone is not none { sound.allow() }
  @picked = bone
  @hinted = none
  @aimed = none
}

pub fn aim(move: Move?) { @aimed = move }

// A person's move.
pub fn attach(move: Move) {
  if not @sitting.attach(move) { return }
  note_move(move)
  hold(none)
}

fn note_move(move: Move) {
  sound.knock(move.bone)
  save()
}

task rival_plays {
  run while @is_rivals_turn
  restart on @game, @seed

  await sleep(700ms)
  @sitting.think()
  await sleep(900ms)
  note_move(@sitting.answer() else return)
}

// Picks up the bone that the Director would, and aims it.
pub fn hint() {
  move = @sitting.hint() else return
  hold(move.bone)
  aim(move)
  @hinted = move

  // The help has to outlast a reload, but only a move may replace another tab's saved game.
  if @saved_game.found is some(record) and @sitting.would_displace(record) {
    update_standings()
  } else {
    save()
  }
}

pub fn take_back() {
  if not @sitting.take_back() { return }
  hold(none)
  save()
}

pub fn stake() -> Stake? { @sitting.stake(@standings) }

pub fn begin(chosen: Setup) {
  @sitting = Sitting(chosen, fresh_seed())
  hold(none)
  save()
}

pub fn begin_return() {
  @sitting = @sitting.returned(page.uuid(), fresh_seed()) else return
  hold(none)
  save()
}

// This isn't a new finish, so the wall and the standings don't hear of it.
pub fn bring_back(poster: Record) {
  claim never uses hang
  claim never uses update_standings

  @sitting = @sitting.brought_back(poster, @wall, @standings) else return
  hold(none)
  @saved_game.set(@sitting.record())
}

fn restored() -> Sitting {
  if @saved_game.found is some(record) and Sitting.resumed(record) is some(resumed) {
    return resumed
  }

  Sitting(Setup {}, fresh_seed())
}

fn save() {
  update_standings()
  (now, taken_back) = (@sitting.record(), @sitting.taken_back)
  @saved_game.set(now)
  if @winner is not none { @saved_wall.change(it => hang(edit it, now, taken_back)) }
}

fn update_standings() {
  id = @debate?.id else return
  if @sitting.had_help and not @standings.helped.has(id) {
    @saved_standings.change(it => it.note_help(id))
  }

  finish = @sitting.finish() else return
  if not @saved_standings.change(it => it.count(id, finish)) { @sitting.mark_as_uncounted() }
}

fn fresh_seed() -> Seed { Random.below(1_000_000_000) }
