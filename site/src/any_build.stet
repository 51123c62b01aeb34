// Proofs that a score depends only on which bone hangs from which: not on the order of the moves,
// on the sockets that they used, or on who made them. Nothing here runs.
import ./any_order { is_copy, more_bones_never_hurt }
import ./game { Game, Side }
import ./matches { Match, is_best, is_score }
import ./mount { Mount, Move }
import ./tree { Tree, is_true_to }

// Two games that have built the same skeleton give a creature the same score.
pub proof fn the_build_does_not_matter(
  one: Game,
  other: Game,
  side: Side,
  other_side: Side,
  there: [Int],
  back: [Int],
) {
  require one.creature(side) == other.creature(other_side)
  require is_found_in(one.mount.moves, other.mount.moves, there)
  require is_found_in(other.mount.moves, one.mount.moves, back)
  require one.score(side) returns _ and other.score(other_side) returns _
  claim one.score(side) == other.score(other_side)

  (diagram, first, second) = (one.diagram(side), one.score(side), other.score(other_side))
  scores_no_less(diagram, one.mount.moves, other.mount.moves, there, first, second)
  scores_no_less(diagram, other.mount.moves, one.mount.moves, back, second, first)
}

// Piece n of the `small` mount is piece `homes[n]` of the `large` one. Each has its own home, where
// it's the same kind of bone and hangs from the home of its host. Its socket there may be any.
pub spec fn is_found_in(small: [Move], large: [Move], homes: [Int]) -> Bool {
  homes.size == small.size + 1
    and homes[0] == 0
    and (every later in 0..homes.size {
      every earlier in 0..later { homes[earlier] != homes[later] }
    })
    and every piece in 1..homes.size {
      (move, home) = (small[piece - 1], homes[piece])
      0 < home <= large.size
        and large[home - 1].bone == move.bone
        and move.socket.piece < homes.size
        and large[home - 1].socket.piece == homes[move.socket.piece]
    }
}

// Later moves never lower a score.
pub proof fn never_falls(diagram: Tree, earlier: Mount, later: Mount, before: Int, after: Int) {
  require earlier.moves.is_prefix_of(later.moves)
  require is_score(before, diagram, earlier.moves) and is_score(after, diagram, later.moves)
  claim before <= after

  homes = range_list(0, earlier.moves.size + 1)
  scores_no_less(diagram, earlier.moves, later.moves, homes, before, after)
}

proof fn scores_no_less(
  diagram: Tree,
  small: [Move],
  large: [Move],
  homes: [Int],
  before: Int,
  after: Int,
) {
  require is_found_in(small, large, homes) and large.size <= Size.max_items()
  require is_score(before, diagram, small) and is_score(after, diagram, large)
  claim before <= after

  prove every one: Tree {
    every other: Tree {
      every first: Match {
        every second: Match {
          if one.piece == 0
              and is_true_to(one, small)
              and is_best(first, diagram, one)
              and other.piece == 0
              and is_true_to(other, large)
              and is_best(second, diagram, other) {
            first.score <= second.score
          }
        }
      }
    }
  } by {
    trees_are_copies(one, other, small, large, homes)
    more_bones_never_hurt(diagram, one, other, copy_by(homes, one, other), first, second)
  }
}

// Pairs each branch with the one at its home.
spec fn copy_by(homes: [Int], small: Tree, large: Tree) -> Match {
  Match {
    partners: small.branches.map(branch => column_of(homes, branch.piece, large)),
    further: copied_rows(homes, small, large, small.branches.size),
  }
}

spec fn column_of(homes: [Int], piece: Size, large: Tree) -> Size? {
  if piece >= homes.size { return none }
  home = homes[piece]
  large.branches.find_where(it => it.piece == home)
}

spec fn copied_rows(homes: [Int], small: Tree, large: Tree, rows: Int) -> [Match] {
  claim result.size == (if 0 < rows <= small.branches.size { rows } else { 0 })

  if not 0 < rows <= small.branches.size { return [] }
  copied_rows(homes, small, large, rows - 1) + [copied_row(homes, small, large, rows - 1)]
}

spec fn copied_row(homes: [Int], small: Tree, large: Tree, row: Int) -> Match {
  if not 0 <= row < small.branches.size { return Match {} }
  column = column_of(homes, small.branches[row].piece, large) else return Match {}
  if column >= large.branches.size { return Match {} }
  copy_by(homes, small.branches[row], large.branches[column])
}

proof fn rows_are_copied(homes: [Int], small: Tree, large: Tree, rows: Int) {
  require 0 <= rows <= small.branches.size
  claim every row in 0..rows {
    identical(copied_rows(homes, small, large, rows)[row], copied_row(homes, small, large, row))
  }

  if rows > 0 { rows_are_copied(homes, small, large, rows - 1) }
}

proof fn trees_are_copies(one: Tree, other: Tree, small: [Move], large: [Move], homes: [Int]) {
  require is_found_in(small, large, homes) and is_true_to(one, small) and is_true_to(other, large)
  require large.size <= Size.max_items()
  require one.piece < homes.size and homes[one.piece] == other.piece
  claim is_copy(copy_by(homes, one, other), one, other)

  copied = copy_by(homes, one, other)
  rows_are_copied(homes, one, other, one.branches.size)
  prove every row in 0..one.branches.size {
    copied.partners[row] is some(column)
      and column < other.branches.size
      and one.branches[row].piece < homes.size
      and other.branches[column].piece == homes[one.branches[row].piece]
      and is_copy(copied.further[row], one.branches[row], other.branches[column])
  } by {
    branch = one.branches[row]
    if column_of(homes, branch.piece, other) is some(found) {
      trees_are_copies(branch, other.branches[found], small, large, homes)
    }
  }
}
