// The walk out of the museum. A bone moves as whatever the winning theory takes it for.
import ./bestiary { Role }
import ./point { cosine, sine }
import ./pose { Pose }
import ./scene { eased }

// The beast gets its flesh and its label, and then it walks until it's outside.
pub const wakes_at = 1.2
const sets_off_at = 2.8
pub const arrives_at = 13.0
const strides_a_second = 1.15

// How far it goes, in the picture's units.
const journey = 1230.0

// How long it takes to get up to speed, and to stop.
const ramp = 0.7

pub fn distance(seconds: F64) -> F64 {
  (walked, whole) = (seconds.clamp(sets_off_at, arrives_at) - sets_off_at, arrives_at - sets_off_at)
  covered = from_rest(walked) - from_rest(max(0.0, walked - (whole - ramp)))
  journey * covered / (whole - ramp)
}

// The way covered by something that takes `ramp` seconds to reach a speed of 1.
fn from_rest(seconds: F64) -> F64 {
  if seconds < ramp { seconds * seconds / (2.0 * ramp) } else { seconds - ramp / 2.0 }
}

pub fn striding(pose: Pose, seconds: F64) -> Pose {
  vigor = eased((seconds - sets_off_at) / ramp) * eased((arrives_at - seconds) / ramp)
  cycle = seconds * strides_a_second * 360.0
  phases = phases_of(pose)
  var moved = pose
  var swings: List<F64> = [0.0]
  for piece in 1..pose.stances.size {
    stance = pose.stances[piece]
    is_root = stance.role != pose.stances[stance.host].role
    swings.push(swings[stance.host] + vigor * flex(stance.role, is_root, cycle + phases[piece]))
    moved.stances[piece].angle += swings[piece]
  }

  moved
}

// How many degrees a joint is bent at this point of the stride.
fn flex(role: Role?, is_root: Bool, cycle: F64) -> F64 {
  match role {
    some(:leg) if is_root => 24.0 * sine(cycle)
    // The lower joints fold while the leg swings forward.
    some(:leg) => 22.0 * max(0.0, -cosine(cycle))
    some(:body) => 2.0 * sine(2.0 * cycle)
    some(:neck) => 4.0 * sine(2.0 * cycle)
    some(:tail) => 7.0 * sine(cycle)
    some(:arm) => 12.0 * sine(cycle)
    none => 10.0 * sine(2.0 * cycle)
  }
}

// Each leg is half a stride behind the next one along the body, and a wave runs out along the rest.
fn phases_of(pose: Pose) -> List<F64> {
  placed = pose.placed()
  legs = List.filled_by(placed.size, piece => piece).filter(piece => begins_leg(pose, piece))
  var phases: List<F64> = [0.0]
  for piece in 1..placed.size {
    phases.push(
      if begins_leg(pose, piece) {
        180.0 * F64(legs.count(other => placed[other].at.x < placed[piece].at.x))
      } else {
        phases[pose.stances[piece].host] - 25.0
      }
    )
  }

  phases
}

fn begins_leg(pose: Pose, piece: Size) -> Bool {
  stance = pose.stances[piece]
  stance.role is some(:leg) and pose.stances[stance.host].role != stance.role
}
