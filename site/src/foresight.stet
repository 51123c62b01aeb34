// What it means for a move to be the best, for a curator who looks a few moves ahead. It considers
// every legal move and reply, and both theories get the players' own score. Nothing here runs.
import ./any_build { never_falls }
import ./bones { Bone }
import ./game { Game }
import ./matches { is_score }
import ./mount { Mount, Move, is_legal }
import ./tree { Tree }

// A game as the side to move sees it.
pub spec data Position { packed: List<Bone>, moves: List<Move>, mine: Tree, theirs: Tree }

pub spec fn position_of(game: Game) -> Position {
  position(game.mount, game.diagram(game.turn()), game.diagram(game.turn().other()))
}

pub spec fn position(mount: Mount, mine: Tree, theirs: Tree) -> Position {
  Position { packed: mount.packed, moves: mount.moves, mine, theirs }
}

pub spec fn Position.allows(self, move: Move) -> Bool { is_legal(move, @packed, @moves) }

// It's then the other side's turn.
pub spec fn Position.after(self, move: Move) -> Position {
  Position { packed: @packed, moves: @moves + [move], mine: @theirs, theirs: @mine }
}

// The move is legal, and it makes sure of every lead that any other would.
pub spec fn Position.is_best(self, move: Move, replies: Int) -> Bool {
  @allows(move) and every other: Move {
    every lead: Int {
      if @allows(other) and @secures(other, lead, replies) { @secures(move, lead, replies) }
    }
  }
}

// With this move, the mover can be at least `lead` ahead after `replies` more moves, since the
// other side can't then make sure of being less far behind.
pub spec fn Position.secures(self, move: Move, lead: Int, replies: Int) -> Bool {
  not @after(move).can_lead(1 - lead, replies)
}

// The side to move can make sure of being at least `lead` ahead after `depth` moves, or at the end
// of the game if that's sooner.
pub spec fn Position.can_lead(self, lead: Int, depth: Int) -> Bool {
  decreases max(depth, 0)

  if depth <= 0 or not (any move: Move { @allows(move) }) { return @leads_by(lead) }
  any move: Move {
    @allows(move) and not @after(move).can_lead(1 - lead, depth - 1)
  }
}

pub spec fn Position.leads_by(self, lead: Int) -> Bool {
  any own: Int {
    any other: Int {
      is_score(own, @mine, @moves) and is_score(other, @theirs, @moves) and own - other >= lead
    }
  }
}

// The lead in these definitions is the one that the players see.
pub proof fn lead_is_the_players(game: Game, lead: Int) {
  spec side = game.turn()

  require game.score(side) returns _ and game.score(side.other()) returns _

  claim position_of(game).leads_by(lead) == (game.score(side) - game.score(side.other()) >= lead)

  (mine, theirs) = (game.diagram(side), game.diagram(side.other()))
  lead_is_settled(game.mount, mine, theirs, game.score(side), game.score(side.other()))
}

// For someone who doesn't look ahead, no other move would show a larger lead on the page.
pub proof fn best_at_a_glance(
  game: Game,
  best: Move,
  other: Move,
  chosen: Game,
  passed_over: Game,
) {
  spec (side, opponent) = (game.turn(), game.turn().other())

  require position_of(game).is_best(best, 0) and game.mount.allows(other)
  require chosen.has_same_crate(game) and chosen.mount.moves == game.mount.moves + [best]
  require passed_over.has_same_crate(game) and passed_over.mount.moves == game.mount.moves + [other]
  require chosen.score(side) returns _ and chosen.score(opponent) returns _
  require passed_over.score(side) returns _ and passed_over.score(opponent) returns _

  claim chosen.score(side) - chosen.score(opponent)
    >= passed_over.score(side) - passed_over.score(opponent)

  lead = passed_over.score(side) - passed_over.score(opponent)

  // After either move, it's the opponent's lead that the definitions look at.
  lead_is_the_players(chosen, 1 - lead)
  lead_is_the_players(passed_over, 1 - lead)
  prove position_of(game).secures(other, lead, 0)
  prove position_of(game).secures(best, lead, 0)
}

// A mount has just one score for each diagram, so those two settle its lead.
pub proof fn lead_is_settled(mount: Mount, mine: Tree, theirs: Tree, own: Int, other: Int) {
  require is_score(own, mine, mount.moves) and is_score(other, theirs, mount.moves)
  claim position(mount, mine, theirs).leads_by(own - other)
  claim not position(mount, mine, theirs).leads_by(own - other + 1)

  prove every score: Int {
    if is_score(score, mine, mount.moves) { score <= own }
  } by {
    never_falls(mine, mount, mount, score, own)
  }

  prove every score: Int {
    if is_score(score, theirs, mount.moves) { other <= score }
  } by {
    never_falls(theirs, mount, mount, other, score)
  }
}

// Whoever can be sure of a lead can be sure of a smaller one.
pub proof fn less_is_easier(it: Position, less: Int, more: Int, depth: Int) {
  decreases max(depth, 0)
  require less <= more
  claim if it.can_lead(more, depth) { it.can_lead(less, depth) }

  if depth > 0 {
    prove every move: Move {
      if it.after(move).can_lead(1 - less, depth - 1) {
        it.after(move).can_lead(1 - more, depth - 1)
      }
    } by {
      less_is_easier(it.after(move), 1 - more, 1 - less, depth - 1)
    }
  }
}

// No move so far beats the better of `best` and the latest move's `value`.
pub proof fn none_does_better(
  now: Position,
  earlier: [Move],
  latest: Move,
  best: Int,
  value: Int,
  replies: Int,
) {
  require every move in earlier { not now.secures(move, best + 1, replies) }
  require not now.secures(latest, value + 1, replies)
  claim every move in earlier { not now.secures(move, max(best, value) + 1, replies) }
  claim not now.secures(latest, max(best, value) + 1, replies)

  less_is_easier(now.after(latest), -max(best, value), -value, replies)

  // An earlier move that fell short of `best + 1` falls short of any more.
  prove every move in earlier { not now.secures(move, max(best, value) + 1, replies) } by {
    less_is_easier(now.after(move), -max(best, value), -best, replies)
  }
}

// A move that secures a lead which no move can better is a best one.
pub proof fn is_the_best(now: Position, best: Move, value: Int, replies: Int) {
  require now.allows(best) and now.secures(best, value, replies)
  require every move: Move {
    if now.allows(move) { not now.secures(move, value + 1, replies) }
  }

  claim now.is_best(best, replies)

  prove every other: Move {
    every lead: Int {
      if now.allows(other) and now.secures(other, lead, replies) {
        now.secures(best, lead, replies)
      }
    }
  } by {
    if lead <= value {
      less_is_easier(now.after(best), 1 - value, 1 - lead, replies)
    } else {
      // No move secures a lead as large as this.
      less_is_easier(now.after(other), 1 - lead, -value, replies)
    }
  }
}
