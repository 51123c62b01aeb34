import ./bestiary { Creature }
import ./helpers { wandered }

test "a bone stays where it was put, and is where its preview was" (
  one: Creature,
  other: Creature,
  picks: [u8; 12],
) {
  game = wandered(one, other, picks)
  move = game.mount.options().last() else return
  before = mounted_pose(game.mount)
  preview = stance_for(move, before.placed(), game.mount.moves)
  expect mounted_pose(game.after(move).mount).stances == before.stances + [preview]
}

test "every bone is drawn in the socket that its move named" (
  one: Creature,
  other: Creature,
  picks: [u8; 24],
) {
  mount = wandered(one, other, picks).mount
  placed = mounted_pose(mount).placed()
  for at, move in mount.moves {
    host = placed[move.socket.piece]
    expect placed[at + 1].bone == move.bone
    expect placed[at + 1].at.distance(host.locate(seat(host.bone, move.socket.slot).at)) < 0.001
  }
}
