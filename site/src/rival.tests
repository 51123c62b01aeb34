import ./bestiary { Creature }
import ./game { Side }
import ./helpers { played, put, wandered }

// The slow model tries every move, with no pruning, and asks the game itself for the scores.
fn slow_lead(game: Game, side: Side, depth: Size) -> Int {
  if depth == 0 or game.is_over() { return game.score(side) - game.score(side.other()) }
  leads = game.mount.options().map(move => slow_lead(game.after(move), side, depth - 1))
  (if game.turn() == side { leads.max() } else { leads.min() }) else panic("the game isn't over")
}

test "each rank's move is as good as any, by the scores that the players see" {
  set_time_limit(2m)
  var dice = random.new(7)
  for rank in Rank.all {
    for index, first in Creature.all {
      // The deepest search is checked late in a game, where there are few moves.
      picks = dice.bytes(2 + rank.replies * 3 + index)
      game = wandered(first, Creature.all[(index + 1 + rank.replies) % 6], picks)
      move = choose(game, rank.replies, index) else continue
      expect slow_lead(game.after(move), game.turn(), rank.replies)
        == slow_lead(game, game.turn(), rank.replies + 1)
    }
  }
}

test "the Intern's and the Keeper's moves are as good as any, in generated games" (
  one: Creature,
  other: Creature,
  picks: [u8; 18],
  count: u8,
  looks_ahead: Bool,
  seed: u16,
) {
  set_time_limit(2m)
  (game, replies) = (wandered(one, other, picks[..Int(count) % 19]), Int(looks_ahead))
  move = choose(game, replies, seed) else return
  expect slow_lead(game.after(move), game.turn(), replies)
    == slow_lead(game, game.turn(), replies + 1)
}

test "there's no move once the game is over" {
  game = wandered(:goose, :pincer, List.filled(40, u8(0)))
  expect game.is_over() and choose(game, 1, 0) is none
}

test "the rival takes the bone that suits only its own creature" {
  // Four thighs fill the hips. The goose wants a shin on one, where the periscope wants a hoof.
  thighs = List.filled_by(4, slot => put(:thigh, 0, slot))
  for seed in 0..5 {
    expect choose(played(:goose, :periscope, thighs), 0, seed)?.bone == :shin
    expect choose(played(:periscope, :goose, thighs), 0, seed)?.bone == :hoof
  }
}

test "a rival that looks ahead beats one that doesn't, from either chair" {
  set_time_limit(2m)
  var wins = 0
  for index, first in Creature.all {
    for wise in Side.all {
      var game = Game(first, Creature.all[(index + 1) % 6])
      while choose(game, if game.turn() == wise { 1 } else { 0 }, index) is some(move) {
        expect game.play(game.turn(), move)
      }

      if game.winner() == wise { wins += 1 }
    }
  }

  expect wins >= 8
}
