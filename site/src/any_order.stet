// Proofs that a score doesn't depend on the order of a skeleton's branches, and never falls as
// bones are added. Nothing here runs.
import ./matches { Match, branch_points, is_best, is_match, points, row_points }
import ./tree { Tree }

// Two skeletons that differ only in the order of their branches get the same score.
pub proof fn order_does_not_matter(
  diagram: Tree,
  one: Tree,
  other: Tree,
  there: Match,
  back: Match,
  first: Match,
  second: Match,
) {
  require is_copy(there, one, other) and is_copy(back, other, one)
  require is_best(first, diagram, one) and is_best(second, diagram, other)
  claim first.score == second.score

  more_bones_never_hurt(diagram, one, other, there, first, second)
  more_bones_never_hurt(diagram, other, one, back, second, first)
}

pub proof fn more_bones_never_hurt(
  diagram: Tree,
  small: Tree,
  large: Tree,
  copied: Match,
  before: Match,
  after: Match,
) {
  require is_copy(copied, small, large)
  require is_best(before, diagram, small) and is_best(after, diagram, large)
  claim before.score <= after.score

  carries_over(before, copied, diagram, small, large)
}

// `copied` finds every bone of `small` again in `large`, with the branches in any order.
pub spec fn is_copy(copied: Match, small: Tree, large: Tree) -> Bool {
  small.bone == large.bone
    and is_match(copied, small, large)
    and every row in 0..small.branches.size {
      copied.partners[row] is some(column)
        and is_copy(copied.further[row], small.branches[row], large.branches[column])
    }
}

// The same match, made with the copies of the bones.
spec fn carried(it: Match, copied: Match) -> Match {
  Match {
    partners: it.partners.map(partner => carried_partner(partner, copied)),
    further: carried_further(it, copied, it.further.size),
  }
}

spec fn carried_partner(partner: Size?, copied: Match) -> Size? {
  column = partner else return none
  if column < copied.partners.size { copied.partners[column] } else { none }
}

spec fn carried_further(it: Match, copied: Match, rows: Int) -> [Match] {
  claim result.size == (if 0 < rows <= it.further.size { rows } else { 0 })

  if not 0 < rows <= it.further.size { return [] }
  carried_further(it, copied, rows - 1) + [carried_row(it, copied, rows - 1)]
}

spec fn carried_row(it: Match, copied: Match, row: Int) -> Match {
  some(some(column)) = it.partners.get(row) else return Match {}
  if not 0 <= row < it.further.size or column >= copied.further.size { return Match {} }
  carried(it.further[row], copied.further[column])
}

proof fn rows_are_carried(it: Match, copied: Match, rows: Int) {
  require 0 <= rows <= it.further.size
  claim every row in 0..rows {
    identical(carried_further(it, copied, rows)[row], carried_row(it, copied, row))
  }

  if rows > 0 { rows_are_carried(it, copied, rows - 1) }
}

proof fn carries_over(it: Match, copied: Match, diagram: Tree, small: Tree, large: Tree) {
  require is_match(it, diagram, small) and is_copy(copied, small, large)
  claim is_match(carried(it, copied), diagram, large)
  claim points(carried(it, copied), diagram, large) == points(it, diagram, small)

  spec moved = carried(it, copied)
  rows_are_carried(it, copied, it.further.size)
  prove every row in 0..diagram.branches.size {
    row_points(moved, diagram, large, row) == row_points(it, diagram, small, row)
      and if moved.partners[row] is some(column) {
        is_match(moved.further[row], diagram.branches[row], large.branches[column])
      }
  } by {
    if it.partners[row] is some(column) and copied.partners[column] is some(home) {
      carries_over(
        it.further[row],
        copied.further[column],
        diagram.branches[row],
        small.branches[column],
        large.branches[home],
      )
    }
  }
}
