import math { pi }

// A place or an offset in a drawing, with y pointing down. Angles are in degrees, clockwise.
pub data Point { x: F64 = 0.0, y: F64 = 0.0 }
pub Point is vector

pub fn point(x: F64, y: F64) -> Point { Point { x, y } }

pub fn cosine(degrees: F64) -> F64 { (degrees * pi / 180.0).cos() }
pub fn sine(degrees: F64) -> F64 { (degrees * pi / 180.0).sin() }

pub fn Point.distance(self, other: Point) -> F64 { (@x - other.x).hypot(@y - other.y) }

pub fn Point.turned(self, degrees: F64) -> Point {
  (cos, sin) = (cosine(degrees), sine(degrees))
  Point { x: @x * cos - @y * sin, y: @x * sin + @y * cos }
}

// The two numbers as SVG takes them.
pub fn Point.svg(self) -> Text { "{@x.to_fixed(1)} {@y.to_fixed(1)}" }

pub data Bounds { left: F64, top: F64, right: F64, bottom: F64 }

// The smallest box that has the origin and all of the points.
pub fn bounds_of(points: [Point]) -> Bounds {
  var box = Bounds { left: 0.0, top: 0.0, right: 0.0, bottom: 0.0 }
  for it in points {
    (box.left, box.right) = (min(box.left, it.x), max(box.right, it.x))
    (box.top, box.bottom) = (min(box.top, it.y), max(box.bottom, it.y))
  }

  box
}

pub fn Bounds.width(self) -> F64 { @right - @left }
pub fn Bounds.height(self) -> F64 { @bottom - @top }

pub fn Bounds.padded(self, margin: F64) -> Bounds {
  Bounds {
    left: @left - margin,
    top: @top - margin,
    right: @right + margin,
    bottom: @bottom + margin,
  }
}

pub fn Bounds.view_box(self) -> Text {
  "{point(@left, @top).svg()} {point(@width(), @height()).svg()}"
}
