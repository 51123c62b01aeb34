// A skeleton and the camera on it, and the way from one such scene to the next.
import ./camera { Camera, Frame }
import ./game { Game }
import ./layout { post_height, room_beyond }
import ./mount { Mount }
import ./point { Bounds, bounds_of, point }
import ./pose { Pose, Stance, bounds, diagram_pose }

pub data Scene { pose: Pose, camera: Camera }

// The mount on its post, with room in the picture for a bone in each free socket.
pub fn mounted_scene(pose: Pose, mount: Mount, frame: Frame) -> Scene {
  placed = pose.placed()
  room = mount.free_sockets().flat_map(it => room_beyond(placed[it.piece], it.slot))
  on_post(pose, bounds_of(placed.flat_map(it => it.landmarks()) + room), frame)
}

// The bare hips, with room for both creatures to be imagined, facing either way.
pub fn opening_scene(game: Game, frame: Frame) -> Scene {
  box = bounds(diagram_pose(game.first).placed() + diagram_pose(game.second).placed())
  reach = max(-box.left, box.right)
  on_post(Pose {}, Bounds { ..box, left: -reach, right: reach }, frame)
}

pub fn theory_scene(pose: Pose, frame: Frame) -> Scene {
  on_post(pose, bounds(pose.placed()).padded(24.0), frame)
}

fn on_post(pose: Pose, box: Bounds, frame: Frame) -> Scene {
  Scene { pose, camera: Camera(frame, box, max(post_height, box.bottom), 50.0) }
}

// The beast on its own feet, with room above it for its label.
pub fn standing_scene(pose: Pose, frame: Frame) -> Scene {
  box = bounds(pose.placed())
  Scene { pose, camera: Camera(frame, box.padded(24.0), box.bottom, frame.floor * 0.3) }
}

// The same scene in another pose, raised or lowered so that its lowest bone stays at one height.
pub fn Scene.reposed(self, take pose: Pose) -> Scene {
  rise = bounds(pose.placed()).bottom - bounds(@pose.placed()).bottom
  Scene { pose, camera: Camera { ..@camera, hips: @camera.to_picture(point(0.0, -rise)) } }
}

// The scene that's a `share` of the way to `goal`. It has the goal's bones, and a bone that's new
// is in its place from the start.
pub fn Scene.toward(self, goal: Scene, share: F64) -> Scene {
  stances = List.filled_by(goal.pose.stances.size, piece => {
    to = goal.pose.stances[piece]
    match @pose.stances.get(piece) {
      some(from) if from.bone == to.bone and from.host == to.host => between(from, to, share)
      else => to
    }
  })

  camera = Camera {
    hips: @camera.hips + (goal.camera.hips - @camera.hips) * share,
    scale: @camera.scale + (goal.camera.scale - @camera.scale) * share,
  }

  Scene { pose: Pose { stances }, camera }
}

fn between(from: Stance, to: Stance, share: F64) -> Stance {
  // A bone swings the short way round.
  turn = to.angle - from.angle - 360.0 * ((to.angle - from.angle) / 360.0).round()
  Stance {
    ..to,
    offset: from.offset + (to.offset - from.offset) * share,
    angle: from.angle + turn * share,
    side: from.side + (to.side - from.side) * share,
  }
}

// Goes from 0 to 1 as `share` does, starting and ending gently.
pub fn eased(share: F64) -> F64 {
  it = share.clamp(0.0, 1.0)
  it * it * (3.0 - 2.0 * it)
}
