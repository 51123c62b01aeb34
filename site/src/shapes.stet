// The shapes of the bones, as SVG paths, to the measurements in anatomy.stet.
import ./bones { Bone }
import ./point { point }

// `rods` are thin bones that are drawn as lines, behind the solid `body`. `holes` are cut in that.
pub data Shape { body: Text = "", rods: Text = "", holes: Text = "", flesh: Text }

pub const shapes: List<Shape> = Bone.all.map(shape_of)

fn shape_of(bone: Bone) -> Shape {
  match bone {
    :hips => Shape {
      body: "M-40-9C-46-28-22-35 0-30C22-35 46-28 40-9C48-6 46 6 37 6C29 8 27 14 29 25C29 37 13 37 12 27"
        + "C8 17-8 17-12 27C-13 37-29 37-29 25C-27 14-29 8-37 6C-46 6-48-6-40-9Z",
      holes: oval(-14.0, -4.0, 7.0, 9.0) + oval(14.0, -4.0, 7.0, 9.0),
      flesh: oval(0.0, 4.0, 62.0, 46.0),
    }
    :ribcage => Shape {
      body: vertebrae(6, 116.0, 8.0, 8.0),
      rods: spikes(116.0, [14.0, 16.0, 17.0, 17.0, 16.0, 14.0])
        + "M10 4Q2 20 12 34M29 4Q18 28 33 47M48 4Q36 32 54 55M67 4Q56 32 74 54"
        + "M86 4Q77 28 92 47M105 4Q98 22 106 38",
      flesh: oval(52.0, 18.0, 82.0, 51.0),
    }
    :spine => Shape {
      body: vertebrae(3, 66.0, 10.0, 10.0),
      rods: spikes(66.0, [19.0, 19.0, 19.0]),
      flesh: sleeve(66.0, 26.0, 24.0),
    }
    :sail => Shape {
      body: vertebrae(4, 66.0, 9.0, 9.0),
      rods: spikes(66.0, [46.0, 61.0, 59.0, 43.0]),
      flesh: sleeve(66.0, 26.0, 24.0) + "M-12 0C-12-50 8-72 30-72C54-72 74-48 76 0Z",
    }
    :thigh => Shape {
      body: "M14-6Q38-3 62-6C68-15 82-9 76 0C82 9 68 15 62 6Q38 4 14 7C7 17-7 10-2 0C-7-10 7-16 14-6Z",
      flesh: sleeve(76.0, 24.0, 14.0),
    }
    :taper => Shape {
      body: vertebrae(5, 74.0, 9.0, 4.0),
      rods: spikes(74.0, [15.0, 13.0, 11.0, 9.0, 7.0]),
      flesh: sleeve(74.0, 24.0, 13.0),
    }
    :shin => Shape {
      body: "M10-1Q31 1 53 0C59-9 67-3 63 2C66 9 57 11 52 6Q31 5 10 7C3 13-4 7-1 1C-4-7 5-9 10-1Z",
      rods: "M6-4Q30-11 56-4",
      flesh: sleeve(62.0, 14.0, 12.0),
    }
    :wishbone => Shape {
      body: "M-2-5L12-5Q28-7 42-25C48-31 56-22 50-17Q38-4 26 0Q38 4 50 17C56 22 48 31 42 25"
        + "Q28 7 12 5L-2 5Q-6 0-2-5Z",
      flesh: "M0-13Q20-14 38-31A13 13 0 0 1 58-14Q46 0 58 14A13 13 0 0 1 38 31Q20 14 0 13"
        + "A13 13 0 0 1 0-13Z",
    }
    :skull => Shape {
      body: "M2 6Q12 14 26 16L33 18L37 12L41 19L47 20L51 14L55 21L61 22L65 16L71 23Q70 29 58 28"
        + "Q20 28 6 19Q0 14 2 6ZM-3-2C-4-20 12-28 28-26C44-25 50-19 66-17C80-15 82-4 78 3"
        + "L73 11L69 4L63 11L59 4L53 11L49 4L43 10L39 4Q20 12 6 8Q-3 6-3-2Z",
      holes: oval(24.0, -12.0, 7.5, 7.5) + oval(46.0, -9.0, 7.0, 4.0) + oval(70.0, -9.0, 3.0, 2.5),
      flesh: "M-11 0C-12-28 12-36 30-34C48-33 54-27 68-25C90-22 92 4 80 14Q84 36 58 35Q-10 38-11 0Z",
    }
    :beak => Shape {
      body: "M8 6Q40 6 82 10Q44 20 14 15Q6 13 8 6Z"
        + "M-2-2C-3-18 12-24 26-21C46-17 74-12 92 4Q56 0 30 5Q-1 14-2-2Z",
      holes: oval(17.0, -8.0, 6.5, 6.5) + oval(44.0, -8.0, 6.0, 2.0),
      flesh: "M-10 0C-11-24 10-32 28-29C50-25 84-18 101 9Q60 28 14 23Q-10 20-10 0Z",
    }
    :claw => Shape {
      body: talon(-12.0, 44.0) + talon(10.0, 38.0) + talon(-1.0, 48.0) + oval(5.0, 0.0, 9.0, 8.0),
      flesh: sleeve(26.0, 14.0, 19.0),
    }
    :hoof => Shape {
      body: "M14-10Q24-17 32-17L32-2L22 0L32 2L32 16Q24 16 14 10Z"
        + "M-2-6Q8-5 13-9Q18 0 13 9Q8 5-2 6Q-5 0-2-6Z",
      flesh: "M0-14Q16-14 32-23Q37-23 37-18L37 17Q37 22 32 22Q16 14 0 14A14 14 0 0 1 0-14Z",
    }
    :paddle => Shape {
      body: oval(5.0, 0.0, 9.0, 8.0)
        + oval(21.0, -9.0, 7.0, 4.5)
        + oval(23.0, 0.0, 7.0, 4.5)
        + oval(21.0, 9.0, 7.0, 4.5)
        + oval(36.0, -13.0, 7.0, 4.0)
        + oval(39.0, 0.0, 8.0, 4.5)
        + oval(36.0, 13.0, 7.0, 4.0)
        + oval(50.0, -11.0, 6.0, 3.0)
        + oval(56.0, 0.0, 8.0, 3.5)
        + oval(50.0, 11.0, 6.0, 3.0),
      flesh: "M0-13C30-32 60-28 76 0C60 28 30 32 0 13A13 13 0 0 1 0-13Z",
    }
    :wing => Shape {
      body: oval(4.0, 0.0, 9.0, 7.0),
      rods: "M6-2Q56-12 104 0M6 0Q52 6 90 32M6 2Q42 18 62 52M4 3Q22 24 28 56",
      flesh: "M0-13Q60-22 114 0Q94 14 96 38Q72 38 66 61Q44 50 26 66Q12 30-8 10A13 13 0 0 1 0-13Z",
    }
    :club => Shape {
      body: "M-2-5L14-4L17-10L14-21L25-16L33-28L37-15L50-18L46-7L60 0L46 7L50 18L37 15L33 28L25 16"
        + "L14 21L17 10L14 4L-2 5Q-5 0-2-5Z",
      holes: oval(28.0, -4.0, 2.5, 2.5) + oval(37.0, 4.0, 2.0, 2.0),
      flesh: sleeve(20.0, 13.0, 14.0) + oval(33.0, 0.0, 31.0, 31.0),
    }
  }
}

fn at(x: F64, y: F64) -> Text { point(x, y).svg() }

fn oval(x: F64, y: F64, across: F64, down: F64) -> Text {
  arc = "A{at(across, down)} 0 0 1"
  "M{at(x - across, y)}{arc} {at(x + across, y)}{arc} {at(x - across, y)}Z"
}

// A tube with round ends, whose radius goes from `near` to `far`.
fn sleeve(length: F64, near: F64, far: F64) -> Text {
  "M{at(0.0, -near)}L{at(length, -far)}A{at(far, far)} 0 0 1 {at(length, far)}"
    + "L{at(0.0, near)}A{at(near, near)} 0 0 1 {at(0.0, -near)}Z"
}

// A row of spools, whose radius goes from `near` to `far`.
fn vertebrae(count: Size, length: F64, near: F64, far: F64) -> Text {
  step = length / F64(count)
  List
    .filled_by(count, index => {
      (from, to) = (step * F64(index) + 1.5, step * F64(index + 1) - 1.5)
      middle = (from + to) / 2.0
      radius = near + (far - near) * F64(index) / F64(count - 1)
      "M{at(from, -radius)}Q{at(middle, -radius * 0.6)} {at(to, -radius)}"
        + "Q{at(to + 2.0, 0.0)} {at(to, radius)}Q{at(middle, radius * 0.6)} {at(from, radius)}"
        + "Q{at(from - 2.0, 0.0)} {at(from, -radius)}Z"
    })
    .join("")
}

// The spines that rise from such a row.
fn spikes(length: F64, heights: [F64]) -> Text {
  step = length / F64(heights.size)
  List
    .filled_by(heights.size, index => {
      x = step * (F64(index) + 0.5)
      "M{at(x, 0.0)}L{at(x - 2.0, -heights[index])}"
    })
    .join("")
}

fn talon(y: F64, length: F64) -> Text {
  "M{at(6.0, y / 3.0 - 4.0)}Q{at(length * 0.75, y - 12.0)} {at(length, y + 7.0)}"
    + "Q{at(length * 0.65, y - 1.0)} {at(6.0, y / 3.0 + 4.0)}Z"
}
