// Who is playing, and with which theories.
import ./bestiary { Creature }
import ./game { Game, Side, mover }
import ./rival { Rank }

// With no `rival`, two people share the page. Otherwise the page plays `rival_side`.
pub data Setup {
  first: Creature = :periscope,
  second: Creature = :goose,
  rival: Rank? = :keeper,
  rival_side: Side = :second,
}

// The theories have to be incompatible. Saved text that has one creature twice is still read, since
// a `where` here would lose the whole wall of beasts for the sake of one.
pub fn Setup.has_two_theories(self) -> Bool { @first != @second }

pub fn Setup.is_rival(self, side: Side) -> Bool { @rival is not none and side == @rival_side }

pub fn Setup.name_of(self, side: Side) -> Text {
  rank = @rival else return if side == :first { "Dr. Cobalt" } else { "Prof. Rust" }
  if side == @rival_side { "The {rank.title}" } else { "You" }
}

pub fn Setup.owner(self, side: Side) -> Text {
  if @rival is none or @is_rival(side) { "{@name_of(side)}'s" } else { "Your" }
}

pub fn Setup.creature(self, side: Side) -> Creature {
  if side == :first { @first } else { @second }
}

// Choosing the other side's creature trades the two.
pub fn Setup.choose(edit self, side: Side, creature: Creature) {
  claim @creature(side) == creature
  claim if old @first != old @second { @first != @second }

  if @creature(side.other()) == creature { (@first, @second) = (@second, @first) }
  if side == :first { @first = creature } else { @second = creature }
}

// Each player keeps their creature.
pub fn Setup.swap_order(edit self) {
  claim every side: Side {
    @creature(side) == (old self).creature(side.other())
      and @is_rival(side) == (old self).is_rival(side.other())
  }

  (@first, @second) = (@second, @first)
  @rival_side = @rival_side.other()
}

// The number of the latest move that a person made, which is where taking back returns to.
pub fn Setup.latest_own_move(self, game: Game) -> Size? {
  for at in reverse 0..game.mount.moves.size {
    if not @is_rival(mover(at)) { return at }
  }

  none
}
