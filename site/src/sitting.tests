import ./helpers { put }

expect Rank.all.map(rank => rank.replies + 1) == [1, 2, 3]

test "a person can't move for the rival, either before it has made up its mind or after" {
  var sitting = Sitting(Setup { rival_side: :first }, 0)
  expect not sitting.attach(put(:spine, 0, 0)) and sitting.hint() is none
  expect sitting.answer() is none
  sitting.think()
  intended = sitting.intended else panic("there are moves to make")
  expect not sitting.attach(intended)
  expect sitting.answer() == intended and sitting.game.mount.moves == [intended]
}

test "the rival never moves for a person" (has_rival: Bool) {
  var sitting = Sitting(Setup { rival: if has_rival { :intern } else { none } }, 0)
  sitting.think()
  expect sitting.answer() is none and sitting.game.mount.moves.is_empty()
}

test "taking back drops the move that the rival had in mind, and it gives the same answer again" (
  seed: Seed,
) {
  var sitting = Sitting(Setup {}, seed)
  expect sitting.attach(put(:thigh, 0, 0))
  sitting.think()
  intended = copy sitting.intended
  expect sitting.take_back() and sitting == Sitting.resumed(Record { seed, had_help: true })
  expect sitting.attach(put(:thigh, 0, 0))
  sitting.think()
  expect intended is not none and sitting.intended == intended
}
