// Two curators, two theories and one mount.
import ./bestiary { Creature }
import ./bones { Bone }
import ./likeness { best_match }
import ./matches { Match, is_best }
import ./mount { Mount, Move }
import ./tree { Tree, tree_of }

pub type Side = first | second

pub fn Side.other(self) -> Side {
  if self == :first { :second } else { :first }
}

pub type Game {
  pub readonly first: Creature,
  pub readonly second: Creature,
  pub readonly mount: Mount,
}

pub fn Game.new(first: Creature, second: Creature) -> Game {
  Game { first, second, mount: Mount(pack(first, second)) }
}

// The crate has enough for either creature and no more, so the bones that both need are scarce.
fn pack(first: Creature, second: Creature) -> List<Bone> {
  Bone.all.flat_map(bone => List.filled(max(needs(first, bone), needs(second, bone)), bone))
}

fn needs(creature: Creature, bone: Bone) -> Size {
  creature.parts().count(part => part.move.bone == bone)
}

pub fn Game.creature(self, side: Side) -> Creature {
  if side == :first { @first } else { @second }
}

pub fn Game.diagram(self, side: Side) -> Tree { tree_of(@creature(side).diagram()) }

// Who makes the move with this number, counting from 0.
pub fn mover(move_number: Size) -> Side {
  if move_number % 2 == 0 { :first } else { :second }
}

pub fn Game.turn(self) -> Side { mover(@mount.moves.size) }

// Both curators may make the same moves, so nobody ever has to pass.
pub fn Game.is_over(self) -> Bool {
  claim result == every move: Move { not @mount.allows(move) }

  @mount.options().is_empty()
}

// Returns false, and changes nothing, if it isn't this side's turn or the bone doesn't fit.
pub fn Game.play(edit self, side: Side, move: Move) -> Bool {
  claim result == (side == (old self).turn() and (old @mount).allows(move))
  claim if result {
    @mount.moves == old @mount.moves + [move] and @turn() != side
  }

  claim if not result { identical(self, old self) }
  claim @first == old @first and @second == old @second and @mount.packed == old @mount.packed

  side == @turn() and @mount.attach(move)
}

// The game as it would be after the side whose turn it is made this move.
pub fn Game.after(self, move: Move) -> Game {
  var next = self
  _ = next.play(@turn(), move)
  next
}

// The game as it was after its first `count` moves.
pub fn Game.rewound(self, count: Size) -> Game {
  var earlier = Game(@first, @second)
  for at, move in @mount.moves[..count] { _ = earlier.play(mover(at), move) }
  earlier
}

pub fn Game.best_match(self, side: Side) -> Match {
  claim is_best(result, @diagram(side), tree_of(@mount))

  best_match(@diagram(side), tree_of(@mount))
}

pub fn Game.score(self, side: Side) -> Int {
  claim any best: Match {
    is_best(best, @diagram(side), tree_of(@mount)) and best.score == result
  }

  @best_match(side).score
}

// The beast needs a label, so a tie goes to the curator who didn't get the first move.
pub fn Game.winner(self) -> Side? {
  claim (result is none) == not @is_over()
  claim if result is some(side) { @score(side) >= @score(side.other()) }
  claim if result == :first { @score(:first) > @score(:second) }

  if not @is_over() { return none }
  if @score(:first) > @score(:second) { :first } else { :second }
}
