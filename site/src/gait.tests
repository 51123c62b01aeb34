import ./bestiary { Creature }
import ./pose { diagram_pose }

test "the beast starts at the mount, never goes backward and stops outside" {
  expect distance(0.0) == 0.0 and distance(sets_off_at) == 0.0
  for tenth in 0..150 {
    expect distance(F64(tenth) / 10.0) <= distance(F64(tenth + 1) / 10.0)
  }

  expect (distance(arrives_at) - journey).abs() < 0.001 and distance(99.0) == distance(arrives_at)
}

test "it stands still before and after, and its two hind legs swing against each other" {
  pose = diagram_pose(Creature.goose)
  expect striding(pose, 0.0) == pose and striding(pose, arrives_at) == pose

  // The goose's thighs are pieces 11 and 14.
  moved = striding(pose, 5.4)
  one = moved.stances[11].angle - pose.stances[11].angle
  other = moved.stances[14].angle - pose.stances[14].angle
  expect one.abs() > 10.0 and (one + other).abs() < 0.001
}
