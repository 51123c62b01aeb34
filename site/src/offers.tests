import ./bestiary { Creature }
import ./camera { narrow_frame, wide_frame }
import ./helpers { played, put, wandered }
import ./layout { mounted_pose, post_height }
import ./pose { bounds }

test "a bone is offered at each socket that it fits, with what each side would gain" {
  game = played(:periscope, :goose, [put(:thigh, 0, 3), put(:taper, 0, 1)])
  offers = offers_for(:wing, game, mounted_pose(game.mount).placed())

  // On the taper, a wing is the goose's tail fan. On the thigh it's only a stand-in.
  expect offers.map(it => it.move) == [put(:wing, 1, 0), put(:wing, 2, 0)]
  expect offers.map(it => (it.gains.first, it.gains.second)) == [(1, 1), (1, 3)]
}

test "one bone never adds more than 3 to a score" (
  one: Creature,
  other: Creature,
  picks: [u8; 10],
) {
  game = wandered(one, other, picks)
  for move in game.mount.options() {
    Gains { first, second } = gains_of(game, move)
    expect first <= 3 and second <= 3
  }
}

test "tags never cover each other or leave the picture" (
  one: Creature,
  other: Creature,
  picks: [u8; 8],
  is_narrow: Bool,
) {
  game = wandered(one, other, picks)
  placed = mounted_pose(game.mount).placed()
  frame = if is_narrow { narrow_frame } else { wide_frame }
  for bone in [Bone.thigh, Bone.shin] {
    camera = Camera(frame, bounds(placed), post_height, 0.0)
    spots = tag_spots(offers_for(bone, game, placed), camera, frame)
    for at, spot in spots {
      expect 34.0 <= spot.x <= frame.width - 34.0 and 15.0 <= spot.y <= frame.height - 15.0
      expect spots[..at].all(it => (it.x - spot.x).abs() >= 68.0 or (it.y - spot.y).abs() >= 30.0)
    }
  }
}
