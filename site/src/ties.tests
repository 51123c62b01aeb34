import ./helpers { built, grown, put }
import ./likeness { best_match }
import ./mount { Move }
import ./tree { tree_of }

fn ties(diagram: [Move], skeleton: [Move]) -> List<Match> {
  best_matches(tree_of(built(diagram)), tree_of(built(skeleton)))
}

test "a bone that suits two branches equally is tried in both, and not where it earns less" {
  diagram = [put(:thigh, 0, 0), put(:spine, 0, 1), put(:thigh, 0, 2)]
  expect ties(diagram, [put(:thigh, 0, 3)]).map(it => it.partners)
    == [[0, none, none], [none, none, 0]]
  expect ties(diagram, []).map(it => it.partners) == [[none, none, none]]
}

test "a tie further out goes with each tie at the hips" {
  diagram = [
    put(:ribcage, 0, 0), put(:thigh, 1, 0), put(:thigh, 1, 1), put(:sail, 0, 1), put(:sail, 0, 2),
  ]
  found = ties(diagram, [put(:ribcage, 0, 0), put(:thigh, 1, 2), put(:spine, 0, 1)])
  expect found.size == 4 and found.all(it => it.score == 7)
}

test "the first of the best matches is the one that gives the score" (
  one: [u8; 8],
  other: [u8; 9],
) {
  (diagram, skeleton) = (tree_of(grown(one, 8)), tree_of(grown(other, 9)))
  expect best_matches(diagram, skeleton)[0] == best_match(diagram, skeleton)
}
