// Who is playing, and with which theories.
import ./bestiary { Creature }
import ./game { Game, Side, mover }
import ./rival { Rank }

// With no `rival`, two people share the page. Otherwise the page plays `rival_side`.
pub data Setup {
  first: Creature = :periscope,
  second: Creature = :goose,
  rival: Rank? = :keeper,
  rival_side: Side = :second,
}

pub fn Setup.is_rival(self, side: Side) -> Bool { @rival is not none and side == @rival_side }

pub fn Setup.name_of(self, side: Side) -> Text {
  rank = @rival else return if side == :first { "Dr. Cobalt" } else { "Prof. Rust" }
  if side == @rival_side { "The {rank.title}" } else { "You" }
}

// The number of the latest move that a person made, which is where taking back returns to.
pub fn Setup.latest_own_move(self, game: Game) -> Size? {
  for at in reverse 0..game.mount.moves.size {
    if not @is_rival(mover(at)) { return at }
  }

  none
}
