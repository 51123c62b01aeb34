// Says what the latest move did to each theory.
import ./bestiary { Part, Role }
import ./game { Game, Side, mover }
import ./reading { reading_of }

table limb_name(role: Role) -> Str {
  :body                 => "body"
  :neck                 => "neck"
  :tail                 => "tail"
  :arm                  => "arm"
  :near_leg or :far_leg => "leg"
}

// `names` has the two curators' names, in the order that they move.
pub fn remark(game: Game, names: [Text]) -> Text? {
  if game.mount.moves.is_empty() { return none }
  side = mover(game.mount.moves.size - 1)
  said = "{names[Int(side)]} {use_of_latest(game, side)}."
  if sabotage(game, side.other()) is some(harm) { "{said} {harm}" } else { said }
}

fn use_of_latest(game: Game, side: Side) -> Text {
  (piece, creature) = (game.mount.moves.size, game.creature(side))
  bone = game.mount.bone_at(piece).name
  match reading_of(game, side).part_of(piece, creature.parts()) {
    some(part) => "added a {bone} to the {creature.nickname}'s {limb_name(part.role)}"
    none => "added a {bone} that the {creature.nickname} has no place for"
  }
}

fn sabotage(game: Game, victim: Side) -> Text? {
  (piece, creature) = (game.mount.moves.size, game.creature(victim))
  (bone, parts, reading) = (game.mount.bone_at(piece), creature.parts(), reading_of(game, victim))
  if bone.sockets == 0 and reading.places[piece] is some(place) and bones_beyond(place, parts) > 0 {
    lost = bones_beyond(place, parts).with_noun("bone", "bones")
    return "That stops the {creature.nickname}'s {limb_name(parts[place - 1].role)} {lost} short."
  }

  for at, part in parts {
    if part.move.bone == bone and reading.fits[at + 1] != :exact and game.mount.left(bone) == 0 {
      return "It was the last {bone.name}, and the {creature.nickname} still lacks one."
    }
  }

  none
}

fn bones_beyond(piece: Size, parts: [Part]) -> Int {
  var count = 0
  for at, part in parts {
    if part.move.socket.piece == piece { count += 1 + bones_beyond(at + 1, parts) }
  }

  count
}
