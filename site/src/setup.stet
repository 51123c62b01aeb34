// Who is playing, and with which theories.
import ./bestiary { Creature }
import ./game { Game, Side, mover }
import ./rival { Rank }

// A side is a place in the order of moves, and a color is a player, with a figure and a place on
// the screen. Either color may have either side. `style` is its class in the style sheets.
pub table Color | curator: Str | style: Literal {
  blue          | "Dr. Cobalt" | "player-blue"
  red           | "Prof. Rust" | "player-red"
}

pub fn Color.other(self) -> Color {
  claim result != self

  if self == :blue { :red } else { :blue }
}

// With no `rival`, two people share the page. Otherwise the page plays `rival_side`.
pub data Setup {
  first: Creature = :periscope,
  second: Creature = :goose,
  rival: Rank? = :keeper,
  rival_side: Side = :second,
  starter: Color = :blue,
}

// The theories have to be incompatible. Saved text that has one creature twice is still read, since
// a `where` here would lose the whole wall of beasts for the sake of one.
pub fn Setup.has_two_theories(self) -> Bool { @first != @second }

pub fn Setup.is_rival(self, side: Side) -> Bool { @rival is not none and side == @rival_side }

pub fn Setup.color_of(self, side: Side) -> Color {
  claim (result == @starter) == (side == :first)

  if side == :first { @starter } else { @starter.other() }
}

pub fn Setup.side_of(self, color: Color) -> Side {
  claim @color_of(result) == color

  if color == @starter { :first } else { :second }
}

// The sides in the order that they're shown, which is blue and then red.
pub fn Setup.shown_sides(self) -> List<Side> { Color.all.map(color => @side_of(color)) }

pub fn Setup.style_of(self, side: Side) -> Literal { @color_of(side).style }

pub fn Setup.name_of(self, side: Side) -> Text {
  rank = @rival else return @color_of(side).curator
  if side == @rival_side { "The {rank.title}" } else { "You" }
}

pub fn Setup.owner(self, side: Side) -> Text {
  if @rival is none or @is_rival(side) { "{@name_of(side)}'s" } else { "Your" }
}

pub fn Setup.creature(self, side: Side) -> Creature {
  if side == :first { @first } else { @second }
}

// Choosing the other side's creature trades the two.
pub fn Setup.choose(edit self, side: Side, creature: Creature) {
  claim @creature(side) == creature
  claim if old @first != old @second { @first != @second }

  if @creature(side.other()) == creature { (@first, @second) = (@second, @first) }
  if side == :first { @first = creature } else { @second = creature }
}

// Each player keeps their creature.
pub fn Setup.swap_order(edit self) {
  claim every side: Side {
    @creature(side) == (old self).creature(side.other())
      and @is_rival(side) == (old self).is_rival(side.other())
  }

  // Two friends also keep their colors, and so their names. Against a rival, the same color starts.
  claim @rival == old @rival
  claim every color: Color {
    was = (old self).side_of(color)
    @side_of(color) == if @rival is none { was.other() } else { was }
  }

  (@first, @second) = (@second, @first)
  @rival_side = @rival_side.other()
  if @rival is none { @starter = @starter.other() }
}

// The side of the person who plays the rival, or else of Dr. Cobalt.
pub fn Setup.home_side(self) -> Side {
  claim if @rival is none { @color_of(result) == :blue } else { not @is_rival(result) }

  if @rival is none { @side_of(:blue) } else { @rival_side.other() }
}

// A new game with this opponent. You or Dr. Cobalt keep the same creature and the same turn.
pub fn Setup.against(self, rival: Rank?) -> Setup {
  claim result.rival == rival and result.home_side() == @home_side()
  claim result.first == @first and result.second == @second
  claim if rival is not none { result.starter == :blue }

  home = @home_side()
  starter: Color = if rival is none and home == :second { :red } else { :blue }
  Setup { ..self, rival, rival_side: home.other(), starter }
}

// What New game suggests, which is the first game's setup if this one is a return's.
pub fn Setup.suggestion(self, is_return: Bool) -> Setup {
  claim result.first == @first and result.second == @second and result.rival == @rival
  claim if is_return { result.home_side() == @home_side().other() }
  claim if not is_return and (@rival is none or @starter == :blue) {
    result.home_side() == @home_side()
  }

  claim if @rival is not none { result.starter == :blue }

  // Against a rival, red starts only in a return, though its first game may have been lost.
  is_exchanged = is_return or (@rival is not none and @starter == :red)
  (if is_exchanged { @exchanged() } else { self }).against(@rival)
}

// The setup of this game's return, and so also of the game that this one is the return of.
pub fn Setup.exchanged(self) -> Setup {
  claim result.first == @first and result.second == @second and result.rival == @rival

  // Each player keeps their color, and has the other's creature and turn.
  claim every color: Color {
    (was, now) = (@side_of(color), result.side_of(color))
    now == was.other() and result.is_rival(now) == @is_rival(was)
  }

  Setup { ..self, rival_side: @rival_side.other(), starter: @starter.other() }
}

// The number of the latest move that a person made, which is where taking back returns to.
pub fn Setup.latest_own_move(self, game: Game) -> Size? {
  for at in reverse 0..game.mount.moves.size {
    if not @is_rival(mover(at)) { return at }
  }

  none
}
