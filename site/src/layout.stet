// How the mount holds its bones while the game goes on, favoring neither theory. Each bone finds
// room when it's attached, and doesn't move after that.
import ./anatomy { Seat, extent, seat }
import ./mount { Mount, Move, Socket }
import ./point { Point, point, sine }
import ./pose { Placed, Pose, Stance, upright_side }

// How far the mount's iron post holds the hips above the floor.
pub const post_height = 200.0

// A bone tries to keep this far from the others, and within this far of the hips.
const elbow_room = 46.0
const half_width = 360.0
const headroom = 200.0

pub fn mounted_pose(mount: Mount) -> Pose {
  var pose = Pose {}
  for count, move in mount.moves {
    pose.stances.push(stance_for(move, pose.placed(), mount.moves[..count]))
  }

  pose
}

// How a new bone would be held, after the `earlier` moves that put the others where they're placed.
pub fn stance_for(move: Move, placed: [Placed], earlier: [Move]) -> Stance {
  var obstacles = placed.flat_map(it => it.landmarks())
  for piece, host in placed {
    for slot in 0..host.bone.sockets {
      socket = Socket { piece, slot }
      if socket != move.socket and not earlier.any(it => it.socket == socket) {
        obstacles.extend(room_beyond(host, slot))
      }
    }
  }

  // A slight bend that differs from bone to bone keeps a long branch from looking ruled.
  bend = 9.0 * sine(F64(placed.size) * 137.0)
  settled(move, placed[move.socket.piece], obstacles, bend)
}

// The space that a bone in this socket will need.
pub fn room_beyond(host: Placed, slot: Size) -> List<Point> {
  Seat { at, angle } = seat(host.bone, slot)
  [40.0, 85.0].map(far => host.locate(at + point(far, 0.0).turned(angle)))
}

// Swings the bone in its socket, to the angle that's nearest to its rest and clear of the
// obstacles.
pub fn settled(move: Move, host: Placed, obstacles: [Point], bend: F64 = 0.0) -> Stance {
  Seat { at, angle } = seat(host.bone, move.socket.slot)
  rest = host.angle + angle * host.side + bend
  choices = List.filled_by(19, step => {
    swung = rest + F64(step - 9) * 11.0
    Stance {
      bone: move.bone,
      host: move.socket.piece,
      offset: at,
      angle: swung,
      side: upright_side(swung),
    }
  })

  choices.min_by(it => (it.angle - rest).abs() + awkwardness(it.placed_on(host), obstacles))
    else panic("there are always choices")
}

fn awkwardness(bone: Placed, obstacles: [Point]) -> F64 {
  var points = bone.landmarks()
  if bone.bone.sockets > 0 {
    points.push(bone.locate(point(extent(bone.bone).length + 40.0, 0.0)))
  }

  var total = 0.0
  for it in points {
    total += 3.0 * max(0.0, it.y - (post_height - 12.0))
    total += 0.3 * (max(0.0, it.x.abs() - half_width) + max(0.0, -it.y - headroom))
    for obstacle in obstacles {
      crowding = max(0.0, elbow_room - it.distance(obstacle))
      total += crowding * crowding / 12.0
    }
  }

  total
}
