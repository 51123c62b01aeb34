// A game as it's saved: only how it was set up, and its moves.
import json { Json }
import ./game { Game }
import ./mount { Move }
import ./setup { Setup }

pub type Seed = Int where 0 <= it < 1_000_000_000

// The seed is the rival's luck. Several tabs may load one record, so it doesn't tell games apart.
pub data Record { setup: Setup = Setup {}, seed: Seed = 0, moves: List<Move> = [] }
pub Record is Json

// Saved text could have been written by anyone, so the moves go through the rules again.
pub fn Record.game(self) -> Game {
  spec kept = result.mount.moves
  claim result.first == @setup.first and result.second == @setup.second

  // It has the saved moves up to the first that breaks a rule, or else all of them.
  claim kept.is_prefix_of(@moves)
  claim if kept.size < @moves.size { not result.mount.allows(@moves[kept.size]) }

  var game = Game(@setup.first, @setup.second)
  for move in @moves {
    if not game.play(game.turn(), move) { break }
  }

  game
}

// A game that's saved comes back just as it was, with the same bones in its crate.
pub proof fn loads_as_it_was_saved(record: Record, game: Game) {
  require record.setup.first == game.first and record.setup.second == game.second
  require record.moves == game.mount.moves
  claim record.game() == game
}

pub proof fn reads_back(record: Record) {
  claim json.try_decode<Record>(json.encode(record)) == record
}

pub const shelf_size = 24

// The finished beasts, latest first and once each. `taken_back` is the ending that this one
// replaces, if any.
pub fn shelve(edit shelf: List<Record>, record: Record, taken_back: Record?) {
  claim 1 <= shelf.size <= shelf_size and shelf[0] == record

  // The other beasts follow in their order, and only those that there's no room for are dropped.
  spec others = (old shelf).filter(it => it != record and it != taken_back)
  claim shelf[1..] == others[..min(others.size, shelf_size - 1)]

  shelf.retain(other => other != record and other != taken_back)
  shelf.insert(0, record)
  shelf.truncate(shelf_size)
}
