// The page's own curator. It wants the largest lead, by the same measure for both theories, so a
// bone that spoils your creature is worth as much to it as one that helps its own.
import random
import ./any_socket { are_alike, none_at_all, stand_for_all }
import ./foresight { is_the_best, lead_is_settled, none_does_better, position, position_of }
import ./game { Game }
import ./likeness { best_match }
import ./mount { Mount, Move }
import ./tree { Tree, tree_of }

// `replies` is how many moves a rival looks at beyond its own.
pub table Rank | title: Str | manner: Str                     | replies: Size {
  intern       | "Intern"   | "Never thinks about your reply" | 0
  keeper       | "Keeper"   | "Allows for your best reply"    | 1
  director     | "Director" | "Plans three bones ahead"       | 2
}

// This is beyond any lead that a game can reach, since a score is 48 at most.
const unbounded = 1000

type Lead = Int where -unbounded < it < unbounded

// The best move for the side whose turn it is. The seed decides between moves that are as good.
pub fn choose(game: Game, replies: Size, seed: Int) -> Move? {
  claim if result is some(move) { game.mount.allows(move) }
  claim if result is some(move) { position_of(game).is_best(move, replies) }
  claim if result is none {
    every move: Move { not game.mount.allows(move) }
  }

  (mine, theirs) = (game.diagram(game.turn()), game.diagram(game.turn().other()))
  var moves = distinct_options(game.mount)
  var dice = random.new(seed)
  dice.shuffle(edit moves)

  // The first of the best moves is taken, so this makes for a beast with more branches.
  moves.sort_by(move => -move.bone.sockets)
  spec now = position(game.mount, mine, theirs)
  prove stand_for_all(moves, now)
  var best = try moves.first()
  var floor = -unbounded
  for at, move in moves {
    // The best move so far secures `floor`, and none that has been tried secures more.
    invariant (if floor > -unbounded { now.secures(best, floor, replies) })
      and every tried in moves[..at] { not now.secures(tried, floor + 1, replies) }

    value = -outlook(with_move(game.mount, move), theirs, mine, replies, -unbounded, -floor)
    proof none_does_better(now, moves[..at], move, floor, value, replies)
    if value > floor { (best, floor) = (move, value) }
  }

  proof none_at_all(now, moves, floor + 1, replies)
  proof is_the_best(now, best, floor, replies)
  best
}

// The lead that the side to move can be sure of after `depth` more moves. Nothing outside `floor`
// to `ceiling` could change the choice, so the search doesn't look there (alpha-beta pruning).
fn outlook(mount: Mount, mine: Tree, theirs: Tree, depth: Size, floor: Int, ceiling: Int) -> Int {
  spec now = position(mount, mine, theirs)
  proved require floor < ceiling
  claim if result > floor { result < unbounded and now.can_lead(result, depth) }
  claim if result < ceiling { result > -unbounded and not now.can_lead(result + 1, depth) }

  if depth == 0 { return lead(mount, mine, theirs) }
  moves = distinct_options(mount)
  if moves.is_empty() { return lead(mount, mine, theirs) }

  var best = floor
  for at, move in moves {
    invariant floor <= best < ceiling and if at > 0 { best > -unbounded }

    // None of the moves that have been tried secures more than `best`.
    invariant every tried in moves[..at] { not now.secures(tried, best + 1, depth - 1) }

    value = -outlook(with_move(mount, move), theirs, mine, depth - 1, -ceiling, -best)
    prove if value > best { now.allows(move) and now.secures(move, value, depth - 1) }
    proof if value < ceiling {
      none_does_better(now, moves[..at], move, best, value, depth - 1)
    }

    best = max(best, value)
    if best >= ceiling { return best }
  }

  proof none_at_all(now, moves, best + 1, depth - 1)
  best
}

fn lead(mount: Mount, mine: Tree, theirs: Tree) -> Lead {
  spec now = position(mount, mine, theirs)
  claim now.leads_by(result) and not now.leads_by(result + 1)

  skeleton = tree_of(mount)
  (own, other) = (best_match(mine, skeleton).score, best_match(theirs, skeleton).score)
  proof lead_is_settled(mount, mine, theirs, own, other)
  own - other
}

fn with_move(mount: Mount, move: Move) -> Mount {
  proved require mount.allows(move)
  claim result.packed == mount.packed and result.moves == mount.moves + [move]

  var next = copy mount
  _ = next.attach(move)
  next
}

// The sockets of one piece all score alike, so one of them is enough for each bone. A thigh takes
// the last, since that one points down.
fn distinct_options(mount: Mount) -> List<Move> {
  claim every move in result { mount.allows(move) }
  claim every move: Move {
    if mount.allows(move) {
      any kept in result { are_alike(kept, move) }
    }
  }

  claim if result.is_empty() {
    every move: Move { not mount.allows(move) }
  }

  var kept = List<Move>()
  for move in mount.options() {
    match kept.find_where(it => it.bone == move.bone and it.socket.piece == move.socket.piece) {
      some(at) => if move.bone == :thigh { kept[at] = move }
      none => kept.push(move)
    }
  }

  kept
}
