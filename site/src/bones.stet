// The kinds of bone, and how they join.

pub type Joint = ball | peg

// A bone goes into a socket by its `plug`, and offers `sockets` more, all of the shape `offers`.
// Nothing here says what a bone is for, so any of them can be part of a neck, a tail or a limb.
pub table Bone | label: Str | plug: Joint | sockets: Size | offers: Joint {
  hips         | "Hips"     | :ball       | 4             | :ball
  ribcage      | "Ribcage"  | :ball       | 3             | :ball
  spine        | "Spine"    | :ball       | 1             | :ball
  sail         | "Sail"     | :ball       | 1             | :ball
  thigh        | "Thigh"    | :ball       | 1             | :peg
  taper        | "Taper"    | :ball       | 1             | :peg
  shin         | "Shin"     | :peg        | 1             | :peg
  wishbone     | "Wishbone" | :peg        | 2             | :peg
  skull        | "Skull"    | :peg        | 0             | :peg
  beak         | "Beak"     | :peg        | 0             | :peg
  claw         | "Claw"     | :peg        | 0             | :peg
  hoof         | "Hoof"     | :peg        | 0             | :peg
  paddle       | "Paddle"   | :peg        | 0             | :peg
  wing         | "Wing"     | :peg        | 0             | :peg
  club         | "Club"     | :peg        | 0             | :peg
}
