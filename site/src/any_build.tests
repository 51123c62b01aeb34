import random
import ./bestiary { Creature }
import ./helpers { played, put, wandered }

// The same skeleton, with its bones attached in a random order and in random sockets. `there` has
// each piece's new number, and `back` its old one.
data Rebuilt { game: Game, there: List<Int>, back: List<Int> }

fn rebuilt(game: Game, seed: Int) -> Rebuilt {
  var dice = random.new(seed)
  var again = Game(game.second, game.first)
  var there = List.filled(game.mount.piece_count(), 0), back: List<Int> = [0]
  var waiting = List.filled_by(game.mount.moves.size, at => at + 1)
  while dice.choice(waiting.filter(it => back.has(game.mount.moves[it - 1].socket.piece)))
      is some(piece) {
    move = game.mount.moves[piece - 1]
    sockets = again.mount.free_sockets().filter(it => it.piece == there[move.socket.piece])
    again = again.after(Move { ..move, socket: dice.choice(sockets) else panic("there's room") })
    there[piece] = back.size
    back.push(piece)
    waiting.retain(it => it != piece)
  }

  Rebuilt { game: again, there, back }
}

test "a skeleton that's built again in any order and any sockets is one that the proof is about" (
  one: Creature,
  other: Creature,
  picks: [u8; 16],
  seed: Int,
) {
  first = wandered(one, other, picks)
  Rebuilt { game, there, back } = rebuilt(first, seed)
  claim is_found_in(first.mount.moves, game.mount.moves, there)
  claim is_found_in(game.mount.moves, first.mount.moves, back)
  expect Side.all.all(side => game.score(side.other()) == first.score(side))
}

test "the same bones on other hosts are another skeleton" {
  leg = played(:goose, :pincer, [put(:thigh, 0, 0), put(:taper, 0, 1), put(:shin, 1, 0)])
  tail = played(:goose, :pincer, [put(:thigh, 0, 0), put(:taper, 0, 1), put(:shin, 2, 0)])
  claim not is_found_in(leg.mount.moves, tail.mount.moves, [0, 1, 2, 3])
  expect leg.score(:first) == 9 and tail.score(:first) == 7
}
