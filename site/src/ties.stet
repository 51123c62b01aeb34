// All the matches that tie for the best score. likeness.stet finds just one, which is quicker.
import ./matches {
  Match, branch_points, is_best, is_match, points, row_points, row_takes, takes, worth,
}
import ./pairing { is_one_to_one }
import ./tree { Tree }

pub fn best_matches(diagram: Tree, skeleton: Tree) -> List<Match> {
  claim are_all_best(result, diagram, skeleton)

  begun = ways_to_begin(diagram, skeleton, diagram.branches.size)
  most = begun.map(it => it.score).max() else panic("a match may leave every branch out")
  begun.filter(it => it.score == most)
}

// Each of these is a best match, and any other match is worth less or pairs the same bones as one.
pub spec fn are_all_best(matches: [Match], diagram: Tree, skeleton: Tree) -> Bool {
  matches.size > 0
    and (every it in matches { is_best(it, diagram, skeleton) })
    and every other: Match {
      if is_match(other, diagram, skeleton) {
        any it in matches {
          points(other, diagram, skeleton) < it.score or agrees(it, other)
        }
      }
    }
}

// As far as `it` goes, the two pair the same bones.
pub spec fn agrees(it: Match, other: Match) -> Bool {
  every row in 0..it.partners.size {
    row < other.partners.size
      and other.partners[row] == it.partners[row]
      and if it.partners[row] is not none {
        row < it.further.size
          and row < other.further.size
          and agrees(it.further[row], other.further[row])
      }
  }
}

pub proof fn takes_alike(
  it: Match,
  other: Match,
  diagram: Tree,
  skeleton: Tree,
  piece: Int,
  place: Int,
) {
  require is_match(it, diagram, skeleton) and agrees(it, other)
  claim takes(it, diagram, skeleton, piece, place) == takes(other, diagram, skeleton, piece, place)

  prove every row in 0..diagram.branches.size {
    row_takes(it, diagram, skeleton, row, piece, place)
      == row_takes(other, diagram, skeleton, row, piece, place)
  } by {
    if it.partners[row] is some(column) {
      takes_alike(
        it.further[row],
        other.further[row],
        diagram.branches[row],
        skeleton.branches[column],
        piece,
        place,
      )
    }
  }
}

// Every way to give partners to the diagram's first `rows` branches, with each pair at its best.
// A bone has four sockets at most, and few bones fork, so there aren't many.
fn ways_to_begin(diagram: Tree, skeleton: Tree, rows: Size) -> List<Match> {
  proved require rows <= diagram.branches.size
  claim every it in result { is_begun(it, diagram, skeleton, rows) }
  claim every other: Match {
    if is_match(other, diagram, skeleton) {
      any it in result { keeps_up(it, other, diagram, skeleton, rows) }
    }
  }

  if rows == 0 { return [Match { score: worth(diagram.bone, skeleton.bone) }] }
  tried = skeleton.branches.map(found => best_matches(diagram.branches[rows - 1], found))
  shorter = ways_to_begin(diagram, skeleton, rows - 1)
  var longer = List<Match>()
  for done, begun in shorter {
    invariant every other: Match {
      if is_match(other, diagram, skeleton)
          and any it in shorter[..done] { keeps_up(it, other, diagram, skeleton, rows - 1) } {
        any it in longer { keeps_up(it, other, diagram, skeleton, rows) }
      }
    }

    longer.append(ways_on(begun, tried, diagram, skeleton))
  }

  longer
}

// Every way to go on from `begun` by one branch of the diagram. `tried` has that branch's best
// matches with each branch of the skeleton.
fn ways_on(begun: Match, tried: [List<Match>], diagram: Tree, skeleton: Tree) -> List<Match> {
  spec row = begun.partners.size
  proved require row < diagram.branches.size and is_begun(begun, diagram, skeleton, row)
  proved require tried.size == skeleton.branches.size and every column in 0..tried.size {
    are_all_best(tried[column], diagram.branches[row], skeleton.branches[column])
  }

  claim every it in result { is_begun(it, diagram, skeleton, row + 1) }
  claim every other: Match {
    if is_match(other, diagram, skeleton) and keeps_up(begun, other, diagram, skeleton, row) {
      any it in result { keeps_up(it, other, diagram, skeleton, row + 1) }
    }
  }

  var ways = List<Match>()
  for column, ties in tried {
    invariant every other: Match {
      if is_match(other, diagram, skeleton)
          and keeps_up(begun, other, diagram, skeleton, row)
          and other.partners[row] is some(taken)
          and taken < column {
        any it in ways { keeps_up(it, other, diagram, skeleton, row + 1) }
      }
    }

    if begun.partners.has(column) { continue }
    ways.append(ties.map(further => extended(begun, column, further, diagram, skeleton)))
  }

  ways.push(extended(begun, none, Match {}, diagram, skeleton))
  ways
}

fn extended(begun: Match, partner: Size?, further: Match, diagram: Tree, skeleton: Tree) -> Match {
  spec row = begun.partners.size
  proved require row < diagram.branches.size and is_begun(begun, diagram, skeleton, row)
  proved require if partner is some(column) {
    column < skeleton.branches.size
      and not begun.partners.has(column)
      and is_best(further, diagram.branches[row], skeleton.branches[column])
  } else {
    further.score == 0
  }

  claim is_begun(result, diagram, skeleton, row + 1)
  claim every other: Match {
    if is_match(other, diagram, skeleton)
        and keeps_up(begun, other, diagram, skeleton, row)
        and other.partners[row] == partner
        and (partner is none
          or row_points(other, diagram, skeleton, row) < further.score
          or agrees(further, other.further[row])) {
      keeps_up(result, other, diagram, skeleton, row + 1)
    }
  }

  Match {
    score: begun.score + further.score,
    partners: begun.partners + [partner],
    further: begun.further + [further],
  }
}

// It's a fair match of the diagram's first `rows` branches, and its score is what those earn.
spec fn is_begun(it: Match, diagram: Tree, skeleton: Tree, rows: Int) -> Bool {
  it.partners.size == rows
    and it.further.size == rows
    and rows <= diagram.branches.size
    and is_one_to_one(it.partners, skeleton.branches.size)
    and it.score == worth(diagram.bone, skeleton.bone) + branch_points(it, diagram, skeleton, rows)
    and every row in 0..rows {
      if it.partners[row] is some(column) {
        is_match(it.further[row], diagram.branches[row], skeleton.branches[column])
      }
    }
}

// Over the first `rows` branches, `it` has the partners that `other` has, and either earns more or
// pairs the same bones further out too.
spec fn keeps_up(it: Match, other: Match, diagram: Tree, skeleton: Tree, rows: Int) -> Bool {
  earned = worth(diagram.bone, skeleton.bone) + branch_points(other, diagram, skeleton, rows)
  it.partners.is_prefix_of(other.partners)
    and earned <= it.score
    and (earned < it.score or agrees(it, other))
}
