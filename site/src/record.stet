// A game as it's saved, or as a poster keeps it: only how it was set up, and its moves.
import json { Json }
import ./debate { Debate }
import ./game { Game }
import ./mount { Move }
import ./setup { Setup }

pub type Seed = Int where 0 <= it < 1_000_000_000

// The seed is the rival's luck. Several tabs may load one record, so it doesn't tell games apart.
// Only a return has a `first_game`, and it `is_uncounted` once its debate has had another finish.
// `had_help` covers the first game too.
pub data Record {
  setup: Setup = Setup {},
  seed: Seed = 0,
  moves: List<Move> = [],
  first_game: FirstGame? = none,
  is_uncounted: Bool = false,
  had_help: Bool = false,
}

// Browsers have games and posters that were saved with this key.
pub Record is Json { is_uncounted as "is_rerun" }

// What tells one beast from another. It leaves out whether a game had help and whether it counted,
// so finishing the very same game twice makes one beast.
pub data BeastId { setup: Setup, seed: Seed, moves: List<Move>, first_game: FirstGame? }

pub fn Record.beast_id(self) -> BeastId {
  BeastId { setup: @setup, seed: @seed, moves: @moves, first_game: @first_game }
}

// Its creatures and its players aren't saved, since they follow from the return's.
pub data FirstGame { debate_id: Text, moves: List<Move> }

// A record without its first game, whose text is then skipped.
data Single {
  setup: Setup = Setup {},
  seed: Seed = 0,
  moves: List<Move> = [],
  had_help: Bool = false,
}

Single is Json

// A first game that can't be read doesn't take the return with it.
pub fn read_record(text: Str) -> Record? {
  if json.try_decode<Record>(text) is some(record) { return record }
  Single { setup, seed, moves, had_help } = try json.try_decode<Single>(text)
  Record { setup, seed, moves, had_help }
}

// Saved text could have been written by anyone, so the moves go through the rules again.
pub fn Record.game(self) -> Game {
  spec kept = result.mount.moves
  claim result.first == @setup.first and result.second == @setup.second

  // It has the saved moves up to the first that breaks a rule, or else all of them.
  claim kept.is_prefix_of(@moves)
  claim if kept.size < @moves.size { not result.mount.allows(@moves[kept.size]) }

  var game = Game(@setup.first, @setup.second)
  for move in @moves {
    if not game.play(game.turn(), move) { break }
  }

  game
}

// The debate that this is the return of, if its first game is all legal and is played to the end.
pub fn Record.debate(self) -> Debate? {
  claim if result is some(it) {
    @first_game == FirstGame { debate_id: it.id, moves: it.first_game.mount.moves }
      and it.first_game.first == @setup.first
      and it.first_game.second == @setup.second
  }

  saved = try @first_game
  game = Record { ..self, moves: saved.moves }.game()
  if game.mount.moves != saved.moves { return none }
  Debate.after(game, saved.debate_id)
}

// A game that's saved comes back just as it was, with the same bones in its crate.
pub proof fn loads_as_it_was_saved(record: Record, game: Game) {
  require record.setup.first == game.first and record.setup.second == game.second
  require record.moves == game.mount.moves
  claim record.game() == game
}

pub proof fn reads_back(record: Record) {
  claim json.try_decode<Record>(json.encode(record)) == record
  claim read_record(json.encode(record)) == record
}
