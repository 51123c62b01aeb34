// The one measure of how much a skeleton looks like a diagram. matches.stet says what it means.
import ./matches { Match, branch_points, is_best, is_match, points, row_points, worth }
import ./pairing { gain, total_of }
import ./tree { Tree }

pub fn best_match(diagram: Tree, skeleton: Tree) -> Match {
  claim is_best(result, diagram, skeleton) and result.score >= 0

  tried = diagram.branches.map(wanted => skeleton.branches.map(found => best_match(wanted, found)))
  best_of(tried, diagram, skeleton)
}

// `tried` has the best match of each branch of the diagram with each branch of the skeleton.
fn best_of(tried: [List<Match>], diagram: Tree, skeleton: Tree) -> Match {
  proved require tried.size == diagram.branches.size
  proved require every row in 0..tried.size {
    tried[row].size == skeleton.branches.size and every column in 0..skeleton.branches.size {
      is_best(tried[row][column], diagram.branches[row], skeleton.branches[column])
    }
  }

  claim is_best(result, diagram, skeleton) and result.score >= 0

  gains = tried.map(row => row.map(it => it.score))
  best = pairing.best(gains, skeleton.branches.size)
  further = List.filled_by(tried.size, row => {
    if best.partners[row] is some(column) { tried[row][column] } else { Match {} }
  })

  whole = Match {
    score: worth(diagram.bone, skeleton.bone) + best.total,
    partners: best.partners,
    further,
  }

  proof compare(whole, diagram, skeleton, gains, tried.size)
  prove every other: Match {
    if is_match(other, diagram, skeleton) { points(other, diagram, skeleton) <= whole.score }
  } by {
    compare(other, diagram, skeleton, gains, tried.size)
  }

  whole
}

// A match's points compare with a pairing's total as they do row by row.
proof fn compare(it: Match, diagram: Tree, skeleton: Tree, gains: [List<Int>], rows: Int) {
  claim if every row in 0..rows {
    row_points(it, diagram, skeleton, row) <= gain(gains, it.partners, row)
  } {
    branch_points(it, diagram, skeleton, rows) <= total_of(gains, it.partners, rows)
  }

  claim if every row in 0..rows {
    row_points(it, diagram, skeleton, row) == gain(gains, it.partners, row)
  } {
    branch_points(it, diagram, skeleton, rows) == total_of(gains, it.partners, rows)
  }

  if rows > 0 { compare(it, diagram, skeleton, gains, rows - 1) }
}
