import ./bestiary { Creature }
import ./helpers { played, put, wandered }
import ./pose { diagram_pose }

test "a mount that's just like a diagram is posed as that diagram" {
  for creature in Creature.all {
    game = played(creature, :goose, creature.diagram().moves)
    expect theory_pose(game, :first) == diagram_pose(creature)
  }
}

test "one branch is a tail to one theory and a leg to the other" {
  game = played(:periscope, :goose, [put(:thigh, 0, 0), put(:shin, 1, 0), put(:shin, 2, 0)])
  expect theory_pose(game, :first).stances[3].role == :tail
  expect theory_pose(game, :first).placed()[3].at.x < -150.0
  expect theory_pose(game, :second).stances[3].role == :leg
  expect theory_pose(game, :second).placed()[3].at.y > 150.0
}

test "a theory keeps each bone on its host, and never puts two in one socket" (
  one: Creature,
  other: Creature,
  picks: [u8; 24],
) {
  game = wandered(one, other, picks)
  stances = theory_pose(game, :first).stances[1..]
  expect stances.map(it => (it.bone, it.host))
    == game.mount.moves.map(it => (it.bone, it.socket.piece))
  for at, stance in stances {
    expect not stances[..at].any(it => it.host == stance.host and it.offset == stance.offset)
  }
}
