// A game as it's saved: only how it was set up, and its moves.
import json { Json }
import ./game { Game }
import ./mount { Move }
import ./setup { Setup }

pub type Seed = Int where 0 <= it < 1_000_000_000

// The seed is the rival's luck, and also tells one game from another.
pub data Record { setup: Setup = Setup {}, seed: Seed = 0, moves: List<Move> = [] }
pub Record is Json

// Saved text could have been written by anyone, so the moves go through the rules again.
pub fn Record.game(self) -> Game {
  var game = Game(@setup.first, @setup.second)
  for move in @moves {
    if not game.play(game.turn(), move) { break }
  }

  game
}

pub const shelf_size = 24

// The finished beasts, latest first. A game that's finished again replaces its earlier ending.
pub fn shelve(edit shelf: List<Record>, record: Record) {
  claim 1 <= shelf.size <= shelf_size and shelf[0] == record

  shelf.retain(other => other.seed != record.seed)
  shelf.insert(0, record)
  shelf.truncate(shelf_size)
}
