import ./helpers { played, put }
import ./mount { Move }

fn said(moves: [Move]) -> Text? { remark(played(:periscope, :goose, moves), ["Ann", "Bo"]) }

test "a remark names the mover, and what their own theory takes the bone for" {
  expect said([]) is none
  expect said([put(:spine, 0, 0)]) == "Ann added a spine to the Marsh Periscope's tail."
  expect said([put(:spine, 0, 0), put(:thigh, 0, 1)])
    == "Bo added a thigh to the Dread Goose's leg."
}

test "a remark counts the bones that a dead end cuts off" {
  expect said([put(:ribcage, 0, 0), put(:spine, 1, 0), put(:taper, 2, 0), put(:beak, 3, 0)])
    == "Bo added a beak to the Dread Goose's neck. That stops the Marsh Periscope's neck 1 bone short."
}

test "a remark notices when the last of a bone that the other side lacks is taken" {
  expect said([put(:spine, 0, 0), put(:ribcage, 1, 0)])
    == "Bo added a ribcage to the Dread Goose's neck. "
      + "It was the last ribcage, and the Marsh Periscope still lacks one."
  expect said([put(:ribcage, 0, 0)]) == "Ann added a ribcage to the Marsh Periscope's body."
}

test "a bone may be of no use to the curator who added it" {
  expect said([
    put(:thigh, 0, 0), put(:thigh, 0, 1), put(:hoof, 1, 0), put(:shin, 2, 0), put(:claw, 4, 0),
  ]) == "Ann added a claw that the Marsh Periscope has no place for."
}

test "each theory has its own opinion of a bone" {
  game = played(:periscope, :goose, [put(:thigh, 0, 0), put(:shin, 1, 0), put(:claw, 2, 0)])
  readings = Side.all.map(side => reading_of(game, side))
  expect opinions(game, readings, 2) == "Shin. Marsh Periscope: leg, +1. Dread Goose: leg, +3."
  expect opinions(game, readings, 3)
    == "Claw. Marsh Periscope: no place for it. Dread Goose: leg, +3."
}
