// The debates that have been counted, which every tab shares.
import json { Json }
import ./rival { Rank }

// How a debate went for the person who played the rival, or else for Dr. Cobalt.
pub type Outcome = won | drawn | lost
pub data Finish { rival: Rank?, outcome: Outcome }

// A finish is kept under its debate's id for good, since an old tab could still finish it again.
pub type Standings { pub readonly counted: Map<Text, Finish> = Map() }
  // A counted result never changes.
  claim every method {
    every id, finish in old @counted { @counted.get(id) == finish }
  }

pub Standings is Json

pub fn Standings.new() -> Standings {
  claim result.counted.is_empty()

  Standings {}
}

// Returns false, and changes nothing, if this debate has been counted already.
pub fn Standings.count(edit self, id: Str, finish: Finish) -> Bool {
  claim result == not (old @counted).has(id)
  claim if result {
    @counted.get(id) == finish and @counted.size == old @counted.size + 1
  } else {
    identical(self, old self)
  }

  if @counted.has(id) { return false }
  @counted[id] = finish
  true
}

pub data Tally { won: Int, drawn: Int, lost: Int }

// One player's debates with this opponent. `win` is the outcome that's a win for that player.
pub fn Standings.tally(self, rival: Rank?, win: Outcome) -> Tally {
  require win != :drawn
  spec finishes = @counted.values().filter(it => it.rival == rival)
  claim result.won == finishes.count(it => it.outcome == win)
  claim result.drawn == finishes.count(it => it.outcome == :drawn)
  claim result.won + result.drawn + result.lost == finishes.size

  against = @counted.values().filter(it => it.rival == rival)
  won = against.count(it => it.outcome == win)
  drawn = against.count(it => it.outcome == :drawn)
  Tally { won, drawn, lost: against.size - won - drawn }
}
