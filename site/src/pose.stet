// How a skeleton stands. A pose has no effect on the score.
import ./anatomy { landmarks, seat }
import ./bestiary { Creature, Part, Role }
import ./bones { Bone }
import ./point { Bounds, Point, bounds_of, cosine, point }

// How one bone is held. `offset` is where it joins its host, in the host's own coordinates, and
// `angle` is from the horizontal. `side` is -1 for a bone that's turned over to keep its back up.
pub data Stance {
  bone: Bone,
  host: Size = 0,
  offset: Point = Point {},
  angle: F64 = 0.0,
  side: F64 = 1.0,
  role: Role? = none,
}

// One stance for each piece, so the hips come first and a host comes before what it holds.
pub data Pose { stances: List<Stance> = [Stance { bone: :hips, role: :body }] }

// Where a bone is drawn, measured from the hips.
pub data Placed { bone: Bone, at: Point = Point {}, angle: F64 = 0.0, side: F64 = 1.0 }

pub fn Placed.locate(self, local: Point) -> Point {
  @at + point(local.x, local.y * @side).turned(@angle)
}

pub fn Placed.landmarks(self) -> List<Point> { landmarks(@bone).map(it => @locate(it)) }

pub fn Placed.transform(self) -> Text {
  "translate({@at.svg()}) rotate({@angle.to_fixed(1)}) scale(1 {@side.to_fixed(2)})"
}

pub fn Stance.placed_on(self, host: Placed) -> Placed {
  Placed { bone: @bone, at: host.locate(@offset), angle: @angle, side: @side }
}

pub fn Pose.placed(self) -> List<Placed> {
  var placed = List<Placed>()
  for stance in @stances {
    placed.push(stance.placed_on(placed.get(stance.host) else Placed { bone: :hips }))
  }

  placed
}

pub fn bounds(placed: [Placed]) -> Bounds { bounds_of(placed.flat_map(it => it.landmarks())) }

pub fn upright_side(angle: F64) -> F64 {
  if cosine(angle) < 0.0 { -1.0 } else { 1.0 }
}

// A bone that's held as this part of a diagram is. Legs keep their toes forward.
pub fn posed_as(part: Part, bone: Bone, host: Size, offset: Point) -> Stance {
  angle = F64(part.angle)
  side = if part.role is :leg { 1.0 } else { upright_side(angle) }
  Stance { bone, host, offset, angle, side, role: part.role }
}

pub fn diagram_pose(creature: Creature) -> Pose {
  var pose = Pose {}
  for part in creature.parts() {
    socket = part.move.socket
    offset = seat(pose.stances[socket.piece].bone, socket.slot).at
    pose.stances.push(posed_as(part, part.move.bone, socket.piece, offset))
  }

  pose
}
