import ./helpers { built, grown, put }
import ./mount { Mount, Move }
import ./tree { tree_of }

fn score(diagram: Mount, skeleton: Mount) -> Int {
  best_match(tree_of(diagram), tree_of(skeleton)).score
}

// A neck with a skull, and a leg with a claw.
fn diagram() -> Mount {
  built([
    put(:spine, 0, 0), put(:taper, 1, 0), put(:skull, 2, 0), put(:thigh, 0, 2), put(:claw, 4, 0),
  ])
}

test "the very bone earns 3, a stand-in 1, and the bare hips nothing" {
  expect score(diagram(), built([])) == 0
  expect score(diagram(), built([put(:spine, 0, 0)])) == 3
  expect score(diagram(), built([put(:sail, 0, 0)])) == 1
  expect score(diagram(), diagram()) == 15
}

test "a bone scores in any socket, and beyond a stand-in" {
  expect score(diagram(), built([put(:sail, 0, 3), put(:taper, 1, 0), put(:skull, 2, 0)])) == 7
}

test "a bone that the diagram has no place for earns nothing" {
  expect score(diagram(), built([put(:thigh, 0, 0), put(:thigh, 0, 1), put(:thigh, 0, 2)])) == 4
  expect score(diagram(), built([put(:thigh, 0, 0), put(:shin, 1, 0), put(:claw, 2, 0)])) == 4
}

test "a branch is read afresh when that scores more" {
  // Alone, the thigh is best read as the leg. With more on it, it does better as the neck.
  expect score(diagram(), built([put(:thigh, 0, 0), put(:shin, 1, 0)])) == 4
  expect score(diagram(), built([put(:thigh, 0, 0), put(:shin, 1, 0), put(:skull, 2, 0)])) == 5
}

// The slow model works on the lists of moves. It gives each bone of the diagram every possible
// partner in turn, where a partner has to hang from the partner of that bone's parent.
fn slow_score(diagram: [Move], skeleton: [Move], partners: [Int]) -> Int {
  wanted = diagram.get(partners.size - 1) else return 0
  var best = slow_score(diagram, skeleton, partners + [-1])
  for at, found in skeleton {
    if partners.has(at + 1) or partners[wanted.socket.piece] != found.socket.piece { continue }
    earned = if found.bone == wanted.bone { 3 } else { 1 }
    best = max(best, earned + slow_score(diagram, skeleton, partners + [at + 1]))
  }

  best
}

test "the score agrees with a search of every match" (first: [u8; 8], second: [u8; 9]) {
  (diagram, skeleton) = (grown(first, 8), grown(second, 9))
  expect score(diagram, skeleton) == slow_score(diagram.moves, skeleton.moves, [0])
}

test "the same skeleton scores the same when it's built in another order" {
  one = built([put(:thigh, 0, 0), put(:claw, 1, 0), put(:spine, 0, 1), put(:thigh, 3, 0)])
  other = built([put(:spine, 0, 3), put(:thigh, 0, 1), put(:thigh, 1, 0), put(:claw, 2, 0)])
  expect score(diagram(), one) == 10 and score(diagram(), other) == 10
}
