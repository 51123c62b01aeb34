import ./helpers { put }

test "a saved game stops at the first move that breaks a rule" {
  moves = [put(:ribcage, 0, 0), put(:ribcage, 0, 1), put(:thigh, 0, 2)]
  expect Record { moves }.game().mount.moves == [put(:ribcage, 0, 0)]
}
