import ./helpers { footstool, played, put, wandered }

test "the crate has as many of each bone as the creature that needs more" {
  crate = Game(:periscope, :goose).mount
  expect crate.left(:thigh) == 4 and crate.left(:spine) == 3 and crate.left(:shin) == 3
  expect crate.left(:ribcage) == 1 and crate.left(:club) == 0 and crate.left(:hips) == 0
  expect crate.packed.size == 24
}

test "the curators take turns" {
  var game = Game(:periscope, :goose)
  expect not game.play(:second, put(:spine, 0, 0))
  expect game.play(:first, put(:spine, 0, 0))
  expect not game.play(:first, put(:thigh, 0, 1))
  expect game.play(:second, put(:thigh, 0, 1))
  expect game.turn() == :first and game.winner() is none
  expect game.score(:first) == 6 and game.score(:second) == 4
  expect game.rewound(1).mount.moves == [put(:spine, 0, 0)]
}

fn standing_on(feet: [Bone]) -> Game { played(:periscope, :sailback, footstool(feet)) }

test "the game ends when nothing fits, and the better likeness wins" {
  expect standing_on([:hoof, :hoof, :hoof]).winner() is none
  expect standing_on([:hoof, :hoof, :hoof, :claw]).winner() == :first
  expect standing_on([:hoof, :claw, :claw, :claw]).winner() == :second
}

test "a tie goes to the curator who moved second" {
  game = standing_on([:hoof, :hoof, :claw, :claw])
  expect game.score(:first) == 16 and game.score(:second) == 16 and game.winner() == :second
}

test "every pair of creatures gets a crate that could build either, with nothing to spare" {
  for one in Creature.all {
    for other in Creature.all {
      built = [one, other].map(it => played(one, other, it.diagram().moves).mount)
      expect Bone.all.all(bone => built.any(mount => mount.left(bone) == 0))
    }
  }
}

test "rewinding gives each position that the game went through" (
  one: Creature,
  other: Creature,
  picks: [u8; 12],
) {
  game = wandered(one, other, picks)
  for count in 0..=game.mount.moves.size {
    expect game.rewound(count) == wandered(one, other, picks[..count])
  }
}
