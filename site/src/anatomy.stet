// The measurements of each bone. A bone lies along the x axis, with its plug at the origin and its
// back toward negative y.
import ./bones { Bone }
import ./point { Point, point }

// `above` and `below` are how far it stands out from its axis.
pub data Extent { length: F64, above: F64, below: F64 }

pub fn extent(bone: Bone) -> Extent {
  (length, above, below) = match bone {
    :hips => (44.0, 33.0, 34.0)
    :ribcage => (116.0, 18.0, 58.0)
    :spine => (66.0, 20.0, 10.0)
    :sail => (66.0, 62.0, 10.0)
    :thigh => (76.0, 11.0, 11.0)
    :taper => (74.0, 14.0, 9.0)
    :shin => (62.0, 8.0, 8.0)
    :wishbone => (48.0, 24.0, 24.0)
    :skull => (80.0, 26.0, 26.0)
    :beak => (92.0, 22.0, 15.0)
    :claw => (46.0, 15.0, 15.0)
    :hoof => (32.0, 16.0, 16.0)
    :paddle => (64.0, 19.0, 19.0)
    :wing => (104.0, 8.0, 58.0)
    :club => (58.0, 26.0, 26.0)
  }

  Extent { length, above, below }
}

// Where a socket is, and the angle at which a bone would rest in it.
pub data Seat { at: Point, angle: F64 }

pub fn seat(bone: Bone, slot: Size) -> Seat {
  (x, y, angle) = match (bone, slot) {
    (:hips, 0) => (43.0, -2.0, -10.0)
    (:hips, 1) => (-43.0, -2.0, 188.0)
    (:hips, 2) => (21.0, 29.0, 72.0)
    (:hips, _) => (-21.0, 29.0, 112.0)
    (:ribcage, 0) => (116.0, 0.0, -30.0)
    (:ribcage, 1) => (104.0, 42.0, 62.0)
    (:ribcage, _) => (62.0, 51.0, 100.0)
    (:wishbone, 0) => (48.0, -22.0, -32.0)
    (:wishbone, _) => (48.0, 22.0, 32.0)
    else => (extent(bone).length, 0.0, 0.0)
  }

  Seat { at: point(x, y), angle }
}

pub fn eye(bone: Bone) -> Point? {
  match bone {
    :skull => point(24.0, -12.0)
    :beak => point(17.0, -8.0)
    else => none
  }
}

// Points that roughly cover a bone, for framing it and for keeping other bones off it.
pub fn landmarks(bone: Bone) -> List<Point> {
  Extent { length, above, below } = extent(bone)
  if bone == :hips {
    return [point(-length, 0.0), point(length, 0.0), point(0.0, -above), point(0.0, below)]
  }

  [
    point(length * 0.35, 0.0),
    point(length * 0.6, -above),
    point(length * 0.6, below),
    point(length, 0.0),
  ]
}
