// A game together with who is playing it. The page keeps its game in one of these, so whatever a
// handler does to the game has to go through the methods here.
import ./debate { Debate }
import ./foresight { position_of }
import ./game { Game, Side, mover }
import ./mount { Move }
import ./record { BeastId, FirstGame, Record, Seed }
import ./rival { Rank }
import ./setup { Color, Setup }
import ./standings { Finish, Outcome, Standings }
import ./wall { has_earlier_finish }

// The rival's luck is fixed by `seed`, so taking a move back doesn't change its answer. `intended`
// is the move that the rival is about to make. `taken_back` is the latest ending that was undone in
// this sitting. It isn't saved, since another tab would then load it as its own. There's a `debate`
// if the game is a return, which `is_uncounted` once that's known to have had another finish.
pub type Sitting {
  pub readonly setup: Setup,
  pub readonly seed: Seed,
  pub readonly game: Game,
  pub readonly intended: Move?,
  pub readonly taken_back: BeastId? = none,
  pub readonly debate: Debate? = none,
  pub readonly is_uncounted: Bool = false,
  pub readonly had_help: Bool = false,
}
  claim @game.first == @setup.first and @game.second == @setup.second
  // The two sides never have the same creature.
  claim @game.first != @game.second
  // The rival only has a move in mind on its own turn, and it's a best one in this very position.
  claim if @intended is some(move) {
    @setup.rival is some(rank)
      and @game.turn() == @setup.rival_side
      and position_of(@game).is_best(move, rank.replies)
  }
  claim every method { @setup == old @setup and @seed == old @seed }
  // Both games of a debate have the same creatures in the same order, and the same crate.
  claim if @debate is some(it) { it.first_game.has_same_crate(@game) }
  // Nothing that's done in a return changes the first game.
  claim every method { @debate == old @debate }
  claim every method {
    if old @is_uncounted { @is_uncounted }
  }
  claim every method except [hint, take_back] { @had_help == old @had_help }
  claim every method except [take_back] { @taken_back == old @taken_back }
  // On the rival's turn, the only bone that can be added is the one that it intended.
  claim every method except [take_back] {
    if (old self).is_rivals_side() and @game != old @game {
      (old @intended) is some(move) and @has_added(move, old @game)
    }
  }
  // Nothing moves for a person.
  claim every method except [attach, take_back] {
    if not (old self).is_rivals_side() { @game == old @game }
  }

spec fn Sitting.is_rivals_side(self) -> Bool {
  @setup.rival is not none and @game.turn() == @setup.rival_side
}

spec fn Sitting.has_added(self, move: Move, before: Game) -> Bool {
  @game.has_same_crate(before) and @game.mount.moves == before.mount.moves + [move]
}

pub fn Sitting.new(setup: Setup, seed: Seed) -> Sitting {
  require setup.first != setup.second
  claim result.setup == setup and result.seed == seed and result.game.mount.moves.is_empty()
  claim result.taken_back is none and result.debate is none and not result.had_help

  Sitting { setup, seed, game: Game(setup.first, setup.second), intended: none }
}

pub fn Sitting.resumed(record: Record) -> Sitting? {
  claim (result is none) == (record.setup.first == record.setup.second)
  claim if result is some(it) {
    it.setup == record.setup
      and it.seed == record.seed
      and it.game == record.game()
      and it.debate == record.debate()
      and it.had_help == record.had_help
      and it.is_uncounted == (record.is_uncounted and it.debate is not none)
  }

  claim result?.taken_back is none

  if not record.setup.has_two_theories() { return none }
  Sitting {
    setup: record.setup,
    seed: record.seed,
    game: record.game(),
    intended: none,
    debate: record.debate(),
    is_uncounted: record.is_uncounted and record.debate() is not none,
    had_help: record.had_help,
  }
}

// The game on this poster, which is to take this one's place.
pub fn Sitting.brought_back(
  self,
  poster: Record,
  wall: [Record],
  standings: Standings,
) -> Sitting? {
  spec is_on_the_mount = poster.beast_id() == @record().beast_id()
  claim (result is none) == (poster.setup.first == poster.setup.second)
  claim if result is some(it) {
    it.setup == poster.setup
      and it.seed == poster.seed
      and it.game == poster.game()
      and it.debate == poster.debate()
      and it.taken_back is none
      and it.had_help == (poster.had_help or (is_on_the_mount and @had_help))
  }

  // A beast that's already on the mount keeps its caption and its help, whoever hung its poster.
  if poster.beast_id() == @record().beast_id() {
    had_help = poster.had_help or @had_help
    return Sitting.resumed(Record { ..poster, is_uncounted: @is_uncounted, had_help })
  }

  // Older posters don't say if their finish wasn't counted, but the wall or the standings may.
  var back = try Sitting.resumed(poster)
  if has_earlier_finish(wall, poster) or back.contradicts(standings) { back.mark_as_uncounted() }
  back
}

// A beast comes back as its game ended, whatever is on the mount by then, and whether or not its
// poster has that game's marks.
pub proof fn comes_back_as_it_ended(
  ended: Sitting,
  poster: Record,
  now: Sitting,
  wall: [Record],
  standings: Standings,
) {
  require ended.game.is_over() and poster.beast_id() == ended.record().beast_id()

  spec back = now.brought_back(poster, wall, standings)
  claim if now.brought_back(poster, wall, standings) returns it { it is not none }
  claim if back is some(it) {
    it.game == ended.game and it.setup == ended.setup and it.debate == ended.debate
  }

  claim if back is some(it) {
    it.game.winner() == ended.game.winner()
      and every side: Side { it.game.score(side) == ended.game.score(side) }
  }

  // Nobody can add a bone to it, and taking back its ending marks its own poster to be replaced.
  claim if back is some(it) { it.game.is_over() and it.intended is none }
  claim if back is some(it) { it.record().beast_id() == poster.beast_id() }
}

// Whether this debate was counted with another outcome than it has come to here.
fn Sitting.contradicts(self, standings: Standings) -> Bool {
  debate = @debate else return false
  counted = standings.counted.get(debate.id) else return false
  @finish() is some(finish) and finish.outcome != counted.outcome
}

pub type Stake = single_game | debate | uncounted_return

// What would be abandoned if another game took this one's place, if anything.
pub fn Sitting.stake(self, standings: Standings) -> Stake? {
  if @game.is_over() { return none }
  if @debate is some(debate) {
    if @is_uncounted or standings.counted.has(debate.id) { return :uncounted_return }
    return :debate
  }

  if @game.mount.moves.is_empty() { none } else { :single_game }
}

pub fn Sitting.offers_return(self) -> Bool { @game.is_over() and @debate is none }

// The return of this game, which begins the debate `id`.
pub fn Sitting.returned(self, id: Str, seed: Seed) -> Sitting? {
  claim (result is not none) == (@game.is_over() and @debate is none)
  claim if result is some(it) {
    it.setup == @setup.exchanged()
      and it.game.mount.moves.is_empty()
      and it.game.has_same_crate(@game)
      and it.debate?.first_game == @game
      and it.debate?.id == id
      and it.taken_back is none
      and not it.is_uncounted
      and it.had_help == @had_help
  }

  if not @offers_return() { return none }
  game = Game(@game.first, @game.second)
  Sitting {
    setup: @setup.exchanged(),
    seed,
    game,
    intended: none,
    debate: Debate.after(@game, id),
    had_help: @had_help,
  }
}

// A debate is fair to each player. `later` is the return at any moment, since its methods and a
// reload all keep its setup and its debate.
pub proof fn argues_both_sides(first: Sitting, id: Str, seed: Seed, later: Sitting, color: Color) {
  require first.returned(id, seed) is some(it)
    and later.setup == it.setup
    and later.debate == it.debate

  spec was = first.setup.side_of(color)
  spec now = later.setup.side_of(color)

  // It's the same player, who has each theory once and starts once.
  claim later.setup.is_rival(now) == first.setup.is_rival(was)
    and later.setup.rival == first.setup.rival
  claim later.game.creature(now) == first.game.creature(was.other())
  claim later.game.creature(now) != first.game.creature(was) and now != was

  // Their total is their own two scores, and nobody else's.
  claim later.debate is not none
  claim if later.debate is some(debate) and debate.first_score(now) returns score {
    score == first.game.score(was)
  }

  claim if later.debate is some(debate) and debate.total(later.game, now) returns total {
    total == first.game.score(was) + later.game.score(now)
  }
}

pub fn Sitting.record(self) -> Record {
  claim result.setup == @setup and result.seed == @seed and result.game() == @game
  claim result.debate() == @debate
    and result.had_help == @had_help
    and result.is_uncounted == @is_uncounted

  first_game = @debate.map(it => FirstGame { debate_id: it.id, moves: it.first_game.mount.moves })
  Record {
    setup: @setup,
    seed: @seed,
    moves: @game.mount.moves,
    first_game,
    is_uncounted: @is_uncounted,
    had_help: @had_help,
  }
}

// Whether this record would load, and as something other than this very position.
pub fn Sitting.would_displace(self, record: Record) -> Bool {
  record.setup.has_two_theories()
    and (record.setup, record.seed, record.game(), record.debate())
      != (@setup, @seed, @game, @debate)
}

// What this debate has come to, if it's over and this may be its first finish.
pub fn Sitting.finish(self) -> Finish? {
  claim (result is not none) == (@debate is not none and @game.is_over() and not @is_uncounted)
  claim if result is some(it) { it.had_help == @had_help }
  claim if result is some(it) and @debate is some(debate) {
    it.rival == @setup.rival and every side: Side {
      (own, others) = (debate.total(@game, side), debate.total(@game, side.other()))
      is_home = if @setup.rival is none {
        @setup.color_of(side) == :blue
      } else {
        not @setup.is_rival(side)
      }

      if is_home {
        (it.outcome == :won) == (own > others) and (it.outcome == :lost) == (own < others)
      }
    }
  }

  debate = try @debate
  if @is_uncounted or not @game.is_over() { return none }
  outcome: Outcome = match debate.leader(@game) {
    some(side) => if side == @setup.home_side() { :won } else { :lost }
    none => :drawn
  }

  Finish { rival: @setup.rival, outcome, had_help: @had_help }
}

// Another tab finished this debate first.
pub fn Sitting.mark_as_uncounted(edit self) {
  claim identical(self, Sitting { ..old self, is_uncounted: true })

  @is_uncounted = true
}

// A person's move. Returns false, and changes nothing, if it's the rival's turn or it isn't legal.
pub fn Sitting.attach(edit self, move: Move) -> Bool {
  claim result == (not (old self).is_rivals_side() and (old @game).mount.allows(move))
  claim if result { @has_added(move, old @game) } else { identical(self, old self) }

  not @setup.is_rival(@game.turn()) and @game.play(@game.turn(), move)
}

// The rival makes up its mind, if it's its turn and there's a move to make.
pub fn Sitting.think(edit self) {
  claim @game == old @game
  claim (@intended is not none)
    == (@is_rivals_side() and any move: Move { @game.mount.allows(move) })

  if @setup.rival is some(rank) and @game.turn() == @setup.rival_side {
    @intended = rival.choose(@game, rank.replies, @seed + @game.mount.moves.size)
  }
}

// The rival makes the move that it intended, if any, which is returned.
pub fn Sitting.answer(edit self) -> Move? {
  claim result == old @intended and @intended is none
  claim if result is some(move) { @has_added(move, old @game) } else { @game == old @game }

  move = try @intended.take()
  _ = @game.play(@game.turn(), move)
  move
}

// A move that the Director might make in a person's place.
pub fn Sitting.hint(edit self) -> Move? {
  claim (result is not none)
    == (not @is_rivals_side() and any move: Move { @game.mount.allows(move) })
  claim if result is some(move) { position_of(@game).is_best(move, 2) }
  claim identical(self, Sitting { ..old self, had_help: old @had_help or result is not none })

  if @setup.is_rival(@game.turn()) { return none }
  move = try rival.choose(@game, Rank.director.replies, @seed)
  @had_help = true
  move
}

// Goes back to just before the latest move that a person made. Returns false if there's none.
pub fn Sitting.take_back(edit self) -> Bool {
  spec before = old @game.mount.moves
  claim result == any at in 0..before.size { not @setup.is_rival(mover(at)) }
  claim if result { @had_help } else { identical(self, old self) }

  // It's that person's turn again in the same game, and no other move of theirs is lost.
  claim if result {
    @game.has_same_crate(old @game)
      and @game.mount.moves.is_prefix_of(before)
      and @game.mount.moves.size < before.size
      and not @is_rivals_side()
      and every at in @game.mount.moves.size + 1..before.size { @setup.is_rival(mover(at)) }
  }

  // Only a finished game's own ending is ever marked to be replaced on the wall.
  claim @taken_back
    == if result and (old @game).is_over() {
      (old self).record().beast_id()
    } else {
      old @taken_back
    }

  claim @is_uncounted
    == (old @is_uncounted or (result and (old @game).is_over() and @debate is not none))

  count = @setup.latest_own_move(@game) else return false
  if @game.is_over() {
    @taken_back = @record().beast_id()
    if @debate is not none { @is_uncounted = true }
  }

  @had_help = true
  @intended = none
  @game = @game.rewound(count)
  true
}
