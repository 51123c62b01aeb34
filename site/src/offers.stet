// The places where the bone in hand could go, and what each would do to the scores.
import ./anatomy { extent }
import ./any_build { never_falls }
import ./bones { Bone }
import ./camera { Camera, Frame }
import ./game { Game, Side }
import ./layout { stance_for }
import ./mount { Move }
import ./point { Point, point }
import ./pose { Placed }

// What a move adds to the first side's score and to the second's.
pub data Gains { first: Int, second: Int }

pub fn Gains.for_side(self, side: Side) -> Int {
  if side == :first { @first } else { @second }
}

pub fn gains_of(game: Game, move: Move) -> Gains {
  claim game.score(:first) + result.first == game.after(move).score(:first)
  claim game.score(:second) + result.second == game.after(move).score(:second)

  // A tag puts a plus sign before each.
  claim result.first >= 0 and result.second >= 0

  after = game.after(move)
  Gains { first: gain(game, after, :first), second: gain(game, after, :second) }
}

fn gain(game: Game, later: Game, side: Side) -> Int {
  proved require later.has_same_crate(game) and game.mount.moves.is_prefix_of(later.mount.moves)
  claim result == later.score(side) - game.score(side) and result >= 0

  (before, after) = (game.score(side), later.score(side))
  proof never_falls(game.diagram(side), game.mount, later.mount, before, after)
  after - before
}

// `outline` is where the bone would be, which is drawn faintly until the move is made.
pub data Offer { move: Move, gains: Gains, outline: Placed }

pub fn offers_for(bone: Bone, game: Game, placed: [Placed]) -> List<Offer> {
  // The bone is offered wherever it may go and nowhere else, with that move's own gains.
  claim every move: Move {
    result.any(it => it.move == move) == (move.bone == bone and game.mount.allows(move))
  }

  claim every offer in result { offer.gains == gains_of(game, offer.move) }

  game.mount.options().filter(move => move.bone == bone).map(move => Offer {
    move,
    gains: gains_of(game, move),
    outline: stance_for(move, placed, game.mount.moves).placed_on(placed[move.socket.piece]),
  })
}

// Each offer has a tag of this size, in the picture's units.
pub const tag_width = 68.0
pub const tag_height = 30.0

// The buttons that pose the skeleton lie over the top of the picture.
const top_margin = 52.0

// Where the middle of each tag goes: past the end of its outline, or as near to that as it can be
// without covering an earlier tag or leaving the picture.
pub fn tag_spots(offers: [Offer], camera: Camera, frame: Frame) -> List<Point> {
  var spots = List<Point>()
  for offer in offers {
    tip = offer.outline.locate(point(extent(offer.outline.bone).length + 24.0 / camera.scale, 0.0))
    spots.push(clear_spot(camera.to_picture(tip), spots, frame))
  }

  spots
}

fn clear_spot(wanted: Point, taken: [Point], frame: Frame) -> Point {
  for ring in 0..40 {
    for step in 0..12 {
      near = wanted + point(F64(ring) * 8.0, 0.0).turned(F64(step) * 30.0)
      spot = point(
        near.x.clamp(tag_width / 2.0, frame.width - tag_width / 2.0),
        near.y.clamp(top_margin + tag_height / 2.0, frame.height - tag_height / 2.0),
      )
      if not taken.any(other => overlaps(spot, other)) { return spot }
    }
  }

  panic("a picture has room for far more tags than a mount has sockets")
}

fn overlaps(one: Point, other: Point) -> Bool {
  (one.x - other.x).abs() < tag_width + 4.0 and (one.y - other.y).abs() < tag_height + 4.0
}
