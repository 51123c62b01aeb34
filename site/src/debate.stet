// A game and its return. The return is a game like any other, and this is what's kept beside it.
import ./game { Game, Side }

// Every tab that loads the return has the same `id`.
pub type Debate { pub readonly id: Text, pub readonly first_game: Game }
  claim @first_game.is_over()

pub fn Debate.after(first_game: Game, id: Str) -> Debate? {
  claim (result is not none) == first_game.is_over()
  claim if result is some(it) { it.first_game == first_game and it.id == id }

  if not first_game.is_over() { return none }
  Debate { id, first_game }
}

// Here and below, `side` is a player's side in the return. They had the other in the first game.
pub fn Debate.first_score(self, side: Side) -> Int { @first_game.score(side.other()) }

pub fn Debate.total(self, return_game: Game, side: Side) -> Int {
  claim result == @first_game.score(side.other()) + return_game.score(side)

  @first_score(side) + return_game.score(side)
}

// Whoever is ahead, who has won the debate if the return is over. Equal totals are a draw.
pub fn Debate.leader(self, return_game: Game) -> Side? {
  claim every side: Side {
    (result == side) == (@total(return_game, side) > @total(return_game, side.other()))
  }

  (first, second) = (@total(return_game, :first), @total(return_game, :second))
  if first == second { return none }
  if first > second { :first } else { :second }
}
