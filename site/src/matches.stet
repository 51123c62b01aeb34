// What it means to match a skeleton with a diagram, and what a match is worth.
//
// The two sets of hips are paired. Then each branch of the diagram may be paired with a different
// branch of the skeleton, in any order, and so on outward.
import ./bones { Bone }
import ./mount { Move }
import ./pairing { is_one_to_one }
import ./tree { Tree, is_true_to }

pub const exact_points = 3
pub const stand_in_points = 1

// For each branch of a diagram, `partners` has the skeleton's branch that's taken for it, and
// `further` has how those two go on.
pub data Match { score: Int = 0, partners: List<Size?> = [], further: List<Match> = [] }

// The hips are there from the start, so they earn nothing.
pub fn worth(wanted: Bone, found: Bone) -> Int {
  if wanted == :hips { 0 } else if wanted == found { exact_points } else { stand_in_points }
}

// `score` is what the best match is worth, between the diagram and the skeleton that these moves
// build.
pub spec fn is_score(score: Int, diagram: Tree, moves: [Move]) -> Bool {
  any skeleton: Tree {
    skeleton.piece == 0
      and is_true_to(skeleton, moves)
      and any best: Match { is_best(best, diagram, skeleton) and best.score == score }
  }
}

// The match is fair, its score is what it's worth, and no fair match is worth more.
pub spec fn is_best(it: Match, diagram: Tree, skeleton: Tree) -> Bool {
  is_match(it, diagram, skeleton)
    and it.score == points(it, diagram, skeleton)
    and every other: Match {
      if is_match(other, diagram, skeleton) { points(other, diagram, skeleton) <= it.score }
    }
}

pub spec fn is_match(it: Match, diagram: Tree, skeleton: Tree) -> Bool {
  it.partners.size == diagram.branches.size
    and it.further.size == diagram.branches.size
    and is_one_to_one(it.partners, skeleton.branches.size)
    and every row in 0..diagram.branches.size {
      if it.partners[row] is some(column) {
        is_match(it.further[row], diagram.branches[row], skeleton.branches[column])
      }
    }
}

// The match takes this piece of the skeleton for this place in the diagram.
pub spec fn takes(it: Match, diagram: Tree, skeleton: Tree, piece: Int, place: Int) -> Bool {
  (skeleton.piece == piece and diagram.piece == place)
    or any row in 0..diagram.branches.size { row_takes(it, diagram, skeleton, row, piece, place) }
}

pub spec fn row_takes(
  it: Match,
  diagram: Tree,
  skeleton: Tree,
  row: Int,
  piece: Int,
  place: Int,
) -> Bool {
  some(some(column)) = it.partners.get(row) else return false
  0 <= row < diagram.branches.size
    and row < it.further.size
    and column < skeleton.branches.size
    and takes(it.further[row], diagram.branches[row], skeleton.branches[column], piece, place)
}

pub spec fn points(it: Match, diagram: Tree, skeleton: Tree) -> Int {
  worth(diagram.bone, skeleton.bone) + branch_points(it, diagram, skeleton, diagram.branches.size)
}

// What the diagram's first `rows` branches earn.
pub spec fn branch_points(it: Match, diagram: Tree, skeleton: Tree, rows: Int) -> Int {
  if rows <= 0 { return 0 }
  branch_points(it, diagram, skeleton, rows - 1) + row_points(it, diagram, skeleton, rows - 1)
}

pub spec fn row_points(it: Match, diagram: Tree, skeleton: Tree, row: Int) -> Int {
  some(some(column)) = it.partners.get(row) else return 0
  if not 0 <= row < diagram.branches.size
      or row >= it.further.size
      or column >= skeleton.branches.size {
    return 0
  }

  points(it.further[row], diagram.branches[row], skeleton.branches[column])
}
