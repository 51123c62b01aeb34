// Two curators, two theories and one mount.
import ./bestiary { Creature }
import ./bones { Bone }
import ./likeness { best_match }
import ./matches { Match, is_best, is_score }
import ./mount { Mount, Move }
import ./tree { Tree, is_true_to, tree_of }

pub type Side = first | second

pub fn Side.other(self) -> Side {
  claim result != self

  if self == :first { :second } else { :first }
}

pub type Game {
  pub readonly first: Creature,
  pub readonly second: Creature,
  pub readonly mount: Mount,
}
  // The crate is the one that was packed for these two creatures.
  claim @mount.packed == pack(@first, @second)

pub fn Game.new(first: Creature, second: Creature) -> Game {
  claim result.first == first and result.second == second
  claim result.mount.moves.is_empty() and result.turn() == :first

  // The crate has as many of each kind as the diagram that shows more.
  claim every bone: Bone {
    result.mount.left(bone) == max(needs(first, bone), needs(second, bone))
  }

  Game { first, second, mount: Mount(pack(first, second)) }
}

// The crate has enough for either creature and no more, so the bones that both need are scarce.
fn pack(first: Creature, second: Creature) -> List<Bone> {
  claim every bone: Bone {
    result.count(it => it == bone) == max(needs(first, bone), needs(second, bone))
  }

  var packed = List<Bone>()
  for at, kind in Bone.all {
    invariant every bone: Bone {
      packed.count(it => it == bone)
        == if Int(bone) < at { max(needs(first, bone), needs(second, bone)) } else { 0 }
    }

    packed.append(List.filled(max(needs(first, kind), needs(second, kind)), kind))
  }

  packed
}

fn needs(creature: Creature, bone: Bone) -> Size {
  claim result == creature.parts().count(it => it.move.bone == bone)

  creature.parts().count(part => part.move.bone == bone)
}

// The two have the same creatures on the same sides, and began with the same bones.
pub spec fn Game.has_same_crate(self, other: Game) -> Bool {
  @first == other.first and @second == other.second and @mount.packed == other.mount.packed
}

pub fn Game.creature(self, side: Side) -> Creature {
  claim result == match side {
    :first => @first
    :second => @second
  }

  if side == :first { @first } else { @second }
}

pub fn Game.diagram(self, side: Side) -> Tree {
  claim result.piece == 0 and is_true_to(result, @creature(side).diagram().moves)

  tree_of(@creature(side).diagram())
}

// Who makes the move with this number, counting from 0.
pub fn mover(move_number: Size) -> Side {
  if move_number % 2 == 0 { :first } else { :second }
}

pub fn Game.turn(self) -> Side { mover(@mount.moves.size) }

// Both curators may make the same moves, so nobody ever has to pass.
pub fn Game.is_over(self) -> Bool {
  claim result == every move: Move { not @mount.allows(move) }

  @mount.options().is_empty()
}

// Returns false, and changes nothing, if it isn't this side's turn or the bone doesn't fit.
pub fn Game.play(edit self, side: Side, move: Move) -> Bool {
  claim result == (side == (old self).turn() and (old @mount).allows(move))
  claim if result {
    @mount.moves == old @mount.moves + [move] and @turn() != side
  }

  claim if not result { identical(self, old self) }
  claim @first == old @first and @second == old @second and @mount.packed == old @mount.packed

  side == @turn() and @mount.attach(move)
}

// The game as it would be after the side whose turn it is made this move.
pub fn Game.after(self, move: Move) -> Game {
  claim result.has_same_crate(self)
  claim result.mount.moves == if @mount.allows(move) { @mount.moves + [move] } else { @mount.moves }

  var next = self
  _ = next.play(@turn(), move)
  next
}

// The game as it was after its first `count` moves.
pub fn Game.rewound(self, count: Size) -> Game {
  require count <= @mount.moves.size
  claim result.has_same_crate(self) and result.mount.moves == @mount.moves[..count]

  // The bones of the later moves are back in the crate.
  claim every bone: Bone {
    result.mount.left(bone)
      == @mount.left(bone) + @mount.moves[count..].count(it => it.bone == bone)
  }

  var earlier = Game(@first, @second)
  for at, move in @mount.moves[..count] { _ = earlier.play(mover(at), move) }
  earlier
}

pub fn Game.best_match(self, side: Side) -> Match {
  claim is_best(result, @diagram(side), tree_of(@mount)) and result.score >= 0

  best_match(@diagram(side), tree_of(@mount))
}

pub fn Game.score(self, side: Side) -> Int {
  claim any best: Match {
    is_best(best, @diagram(side), tree_of(@mount)) and best.score == result
  }

  claim result >= 0
  claim @diagram(side) returns _ and is_score(result, @diagram(side), @mount.moves)

  @best_match(side).score
}

// The beast needs a label, so a tie goes to the curator who didn't get the first move.
pub fn Game.winner(self) -> Side? {
  claim (result is none) == not @is_over()
  claim if result is some(side) { @score(side) >= @score(side.other()) }
  claim if result == :first { @score(:first) > @score(:second) }

  if not @is_over() { return none }
  if @score(:first) > @score(:second) { :first } else { :second }
}
