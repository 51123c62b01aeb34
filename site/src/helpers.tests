import ./bestiary { Creature }
import ./bones { Bone }
import ./game { Game }
import ./mount { Mount, Move, Socket }
import ./record { Record }
import ./setup { Setup }

pub fn put(bone: Bone, piece: Size, slot: Size) -> Move {
  Move { bone, socket: Socket { piece, slot } }
}

// A mount that has just these bones, and an empty crate.
pub fn built(moves: [Move]) -> Mount {
  var mount = Mount(moves.map(move => move.bone))
  for move in moves {
    if not mount.attach(move) { panic("the test's skeleton doesn't fit together") }
  }

  mount
}

// A mount whose bones are picked by generated numbers. Few kinds are used, so that they often
// match.
pub fn grown(picks: [u8], most: Size) -> Mount {
  kinds: List<Bone> = [:ribcage, :spine, :thigh, :wishbone, :claw]
  var mount = Mount(kinds.flat_map(bone => List.filled(most, bone)))
  for pick in picks[..min(picks.size, most)] {
    options = mount.options()
    if not options.is_empty() { _ = mount.attach(options[Int(pick) % options.size]) }
  }

  mount
}

pub fn played(first: Creature, second: Creature, moves: [Move]) -> Game {
  var game = Game(first, second)
  for move in moves {
    if not game.play(game.turn(), move) { panic("the test's game has a move that isn't allowed") }
  }

  game
}

// A game whose moves are picked by generated numbers. It stops early if nothing fits.
pub fn wandered(first: Creature, second: Creature, picks: [u8]) -> Game {
  var game = Game(first, second)
  for pick in picks {
    options = game.mount.options()
    if not options.is_empty() {
      _ = game.play(game.turn(), options[Int(pick) % options.size])
    }
  }

  game
}

// A game that's played to its end, by the first move that's allowed each time.
pub fn finished(setup: Setup) -> Record {
  Record { setup, moves: wandered(setup.first, setup.second, List.filled(40, u8(0))).mount.moves }
}

// Four thighs in the hips, with these bones on their ends. With four feet, nothing else fits.
pub fn footstool(feet: [Bone]) -> List<Move> {
  List.filled_by(4, at => put(:thigh, 0, at))
    + List.filled_by(feet.size, at => put(feet[at], at + 1, 0))
}

// The feet of the usual game, in which the Periscope beats the Sailback 16 to 12.
pub const four_hooves: List<Bone> = [:hoof, :hoof, :hoof, :hoof]
