// Fits the hall's floor and a skeleton into the picture.
import ./point { Bounds, Point, point }

// The picture's size in its own units, and how far down it the floor is.
pub data Frame { width: F64, height: F64, floor: F64 }

pub const wide_frame = Frame { width: 900.0, height: 520.0, floor: 472.0 }
pub const narrow_frame = Frame { width: 460.0, height: 370.0, floor: 336.0 }

// `hips` is where the hips are in the picture.
pub data Camera { hips: Point, scale: F64 }

// `box` is measured from the hips, which are `height` above the floor. `top` is kept clear.
pub fn Camera.new(frame: Frame, box: Bounds, height: F64, top: F64) -> Camera {
  scale =
    min(1.3, min((frame.width - 30.0) / box.width(), (frame.floor - top) / (height - box.top)))
  middle = (box.left + box.right) / 2.0
  Camera { hips: point(frame.width / 2.0 - middle * scale, frame.floor - height * scale), scale }
}

pub fn Camera.to_picture(self, from_hips: Point) -> Point { @hips + from_hips * @scale }

pub fn Camera.transform(self) -> Text { "translate({@hips.svg()}) scale({@scale.to_fixed(3)})" }
