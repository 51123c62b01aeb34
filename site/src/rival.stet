// The page's own curator. It wants the largest lead, by the same measure for both theories, so a
// bone that spoils your creature is worth as much to it as one that helps its own.
import random
import ./game { Game }
import ./likeness { best_match }
import ./mount { Mount, Move }
import ./tree { Tree, tree_of }

// `replies` is how many moves a rival looks at beyond its own.
pub table Rank | title: Str | manner: Str                     | replies: Size {
  intern       | "Intern"   | "Never thinks about your reply" | 0
  keeper       | "Keeper"   | "Allows for your best reply"    | 1
  director     | "Director" | "Plans three bones ahead"       | 2
}

// This is beyond any lead that a game can reach.
const unbounded = 1000

// The best move for the side whose turn it is. The seed decides between moves that are as good.
pub fn choose(game: Game, replies: Size, seed: Int) -> Move? {
  claim if result is some(move) { game.mount.allows(move) }
  claim if result is none {
    every move: Move { not game.mount.allows(move) }
  }

  (mine, theirs) = (game.diagram(game.turn()), game.diagram(game.turn().other()))
  var moves = distinct_options(game.mount)
  var dice = random.new(seed)
  dice.shuffle(edit moves)

  // The first of the best moves is taken, so this makes for a beast with more branches.
  moves.sort_by(move => -move.bone.sockets)
  var best = try moves.first()
  var floor = -unbounded
  for move in moves {
    value = -outlook(with_move(game.mount, move), theirs, mine, replies, -unbounded, -floor)
    if value > floor { (best, floor) = (move, value) }
  }

  best
}

// The lead that the side to move can be sure of after `depth` more moves. Nothing outside `floor`
// to `ceiling` could change the choice, so the search doesn't look there (alpha-beta pruning).
fn outlook(mount: Mount, mine: Tree, theirs: Tree, depth: Size, floor: Int, ceiling: Int) -> Int {
  if depth == 0 { return lead(mount, mine, theirs) }
  moves = distinct_options(mount)
  if moves.is_empty() { return lead(mount, mine, theirs) }

  var best = floor
  for move in moves {
    best = max(best, -outlook(with_move(mount, move), theirs, mine, depth - 1, -ceiling, -best))
    if best >= ceiling { break }
  }

  best
}

fn lead(mount: Mount, mine: Tree, theirs: Tree) -> Int {
  skeleton = tree_of(mount)
  best_match(mine, skeleton).score - best_match(theirs, skeleton).score
}

fn with_move(mount: Mount, move: Move) -> Mount {
  var next = copy mount
  _ = next.attach(move)
  next
}

// The sockets of one piece all score alike, so one of them is enough for each bone. A thigh takes
// the last, since that one points down.
fn distinct_options(mount: Mount) -> List<Move> {
  claim every move in result { mount.allows(move) }
  claim if result.is_empty() {
    every move: Move { not mount.allows(move) }
  }

  var kept = List<Move>()
  for move in mount.options() {
    match kept.find_where(it => it.bone == move.bone and it.socket.piece == move.socket.piece) {
      some(at) => if move.bone == :thigh { kept[at] = move }
      none => kept.push(move)
    }
  }

  kept
}
