// Puts into words what a bone does for each theory, how a game or a debate ended, and what leaving
// one would abandon.
import ./debate { Debate }
import ./game { Game, Side, mover }
import ./harm { bones_beyond, harm_of }
import ./matches { worth }
import ./reading { Reading, reading_of }
import ./setup { Setup }
import ./sitting { Stake }

// What the latest move did, if there has been one.
pub fn remark(game: Game, setup: Setup) -> Text? {
  if game.mount.moves.is_empty() { return none }
  side = mover(game.mount.moves.size - 1)
  said = "{setup.name_of(side)} {use_of_latest(game, side)}."
  if sabotage(game, side.other()) is some(harm) { "{said} {harm}" } else { said }
}

fn use_of_latest(game: Game, side: Side) -> Text {
  (piece, creature) = (game.mount.moves.size, game.creature(side))
  bone = game.mount.bone_at(piece).name
  match reading_of(game, side).part_of(piece, creature.parts()) {
    some(part) => "added a {bone} to the {creature.nickname}'s {part.role.name}"
    none => "added a {bone} that the {creature.nickname} has no place for"
  }
}

fn sabotage(game: Game, victim: Side) -> Text? {
  proved require not game.mount.moves.is_empty()

  (creature, bone) = (game.creature(victim), game.mount.bone_at(game.mount.moves.size))
  parts = creature.parts()
  match try harm_of(game, victim) {
    :cut_short(place) => {
      lost = bones_beyond(place, parts).with_noun("bone", "bones")
      "That stops the {creature.nickname}'s {parts[place - 1].role.name} {lost} short."
    }
    :last_one => "It was the last {bone.name}, and the {creature.nickname} still lacks one."
  }
}

// What each theory makes of one bone of the mount, blue first. `readings` are in the order that the
// sides move.
pub fn opinions(game: Game, readings: [Reading], piece: Size, setup: Setup) -> Text {
  if piece == 0 { return "Hips. Every match starts here." }
  views = setup.shown_sides().map(side => {
    (creature, reading) = (game.creature(side), readings[Int(side)])
    part =
      reading.part_of(piece, creature.parts()) else return "{creature.nickname}: no place for it."
    "{creature.nickname}: {part.role.name}, +{worth(part.move.bone, game.mount.bone_at(piece))}."
  })

  "{game.mount.bone_at(piece).label}. {views.join(" ")}"
}

// The caption's account of a finished game. `high` is the winner's score.
pub fn game_verdict(winner: Str, high: Int, low: Int) -> Text {
  if high == low {
    return "Level at {high} each. {winner} won, having moved second."
  }

  "Nothing else fits. {winner} won, {high} to {low}."
}

// The same, as short as a poster needs it.
pub fn poster_verdict(winner: Str, high: Int, low: Int) -> Text {
  if high == low { "{winner} won the tie at {high}" } else { "{winner} won {high} to {low}" }
}

// `game` is the finished return, and `setup` is that game's.
pub fn debate_verdict(debate: Debate, game: Game, setup: Setup) -> Text {
  side = debate.leader(game) else return "The debate is drawn at {debate.total(game, :first)} each."
  (high, low) = (debate.total(game, side), debate.total(game, side.other()))
  "{setup.name_of(side)} won the debate, {high} to {low}."
}

// `deed` is what would replace the game, such as "Opening a new crate".
pub fn abandon_warning(deed: Str, stake: Stake) -> Text {
  match stake {
    :single_game => "{deed} abandons this game, which then counts for nothing."
    :debate => "{deed} abandons this debate, which then counts for nothing."
    :uncounted_return => "{deed} abandons this game. The debate's first finish still counts."
  }
}
