// Who is playing, and with which theories.
import ./bestiary { Creature }
import ./game { Game, Side, mover }
import ./rival { Rank }

// A side is a place in the order of moves, and a color is a player, with a figure and a place on
// the screen. Each has a class in the style sheets, which is named for its side in a new game.
pub table Color | curator: Str | style: Literal {
  blue          | "Dr. Cobalt" | "side-first"
  red           | "Prof. Rust" | "side-second"
}

pub fn Color.other(self) -> Color {
  claim result != self

  if self == :blue { :red } else { :blue }
}

// With no `rival`, two people share the page. Otherwise the page plays `rival_side`.
pub data Setup {
  first: Creature = :periscope,
  second: Creature = :goose,
  rival: Rank? = :keeper,
  rival_side: Side = :second,
  starter: Color = :blue,
}

// The theories have to be incompatible. Saved text that has one creature twice is still read, since
// a `where` here would lose the whole wall of beasts for the sake of one.
pub fn Setup.has_two_theories(self) -> Bool { @first != @second }

pub fn Setup.is_rival(self, side: Side) -> Bool { @rival is not none and side == @rival_side }

pub fn Setup.color_of(self, side: Side) -> Color {
  claim (result == @starter) == (side == :first)

  if side == :first { @starter } else { @starter.other() }
}

pub fn Setup.side_of(self, color: Color) -> Side {
  claim @color_of(result) == color

  if color == @starter { :first } else { :second }
}

// The sides in the order that they're shown, which is blue and then red.
pub fn Setup.shown_sides(self) -> List<Side> { Color.all.map(color => @side_of(color)) }

pub fn Setup.style_of(self, side: Side) -> Literal { @color_of(side).style }

pub fn Setup.name_of(self, side: Side) -> Text {
  rank = @rival else return @color_of(side).curator
  if side == @rival_side { "The {rank.title}" } else { "You" }
}

pub fn Setup.owner(self, side: Side) -> Text {
  if @rival is none or @is_rival(side) { "{@name_of(side)}'s" } else { "Your" }
}

pub fn Setup.creature(self, side: Side) -> Creature {
  if side == :first { @first } else { @second }
}

// Choosing the other side's creature trades the two.
pub fn Setup.choose(edit self, side: Side, creature: Creature) {
  claim @creature(side) == creature
  claim if old @first != old @second { @first != @second }

  if @creature(side.other()) == creature { (@first, @second) = (@second, @first) }
  if side == :first { @first = creature } else { @second = creature }
}

// Each player keeps their creature.
pub fn Setup.swap_order(edit self) {
  claim every side: Side {
    @creature(side) == (old self).creature(side.other())
      and @is_rival(side) == (old self).is_rival(side.other())
  }

  // Two friends also keep their colors, and so their names. Against a rival, the same color starts.
  claim @rival == old @rival
  claim every color: Color {
    was = (old self).side_of(color)
    @side_of(color) == if @rival is none { was.other() } else { was }
  }

  (@first, @second) = (@second, @first)
  @rival_side = @rival_side.other()
}

// The setup of this game's return, and so also of the game that this one is the return of.
pub fn Setup.exchanged(self) -> Setup {
  claim result.first == @first and result.second == @second and result.rival == @rival

  // Each player keeps their color, and has the other's creature and turn.
  claim every color: Color {
    (was, now) = (@side_of(color), result.side_of(color))
    now == was.other() and result.is_rival(now) == @is_rival(was)
  }

  Setup { ..self, rival_side: @rival_side.other(), starter: @starter.other() }
}

// The number of the latest move that a person made, which is where taking back returns to.
pub fn Setup.latest_own_move(self, game: Game) -> Size? {
  for at in reverse 0..game.mount.moves.size {
    if not @is_rival(mover(at)) { return at }
  }

  none
}
