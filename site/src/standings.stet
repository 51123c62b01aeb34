// The debates that have been counted, which every tab shares.
import json { Json }
import ./rival { Rank }

// How a debate went for the person who played the rival, or else for Dr. Cobalt.
pub type Outcome = won | drawn | lost
pub data Finish { rival: Rank?, outcome: Outcome, had_help: Bool }

// A finish is kept under its debate's id for good, since an old tab could still finish it again.
// `helped` has the debates in which any tab has had help.
pub type Standings {
  pub readonly counted: Map<Text, Finish> = Map(),
  pub readonly helped: Set<Text> = Set(),
}
  claim every method {
    every id in old @helped { @helped.has(id) }
  }
  // A counted result never changes.
  claim every method {
    every id, finish in old @counted { @counted.get(id) == finish }
  }

pub Standings is Json

pub fn Standings.new() -> Standings {
  claim result.counted.is_empty() and result.helped.is_empty()

  Standings {}
}

pub fn Standings.note_help(edit self, id: Str) {
  claim every it: Text { @helped.has(it) == (it == id or (old @helped).has(it)) }
  claim identical(@counted, old @counted)

  @helped.add(id)
}

// Returns false, and changes nothing, if this debate has been counted already.
pub fn Standings.count(edit self, id: Str, finish: Finish) -> Bool {
  claim result == not (old @counted).has(id)
  claim if result {
    @counted.get(id) == Finish { ..finish, had_help: finish.had_help or (old @helped).has(id) }
      and identical(@helped, old @helped)
      and @counted.size == old @counted.size + 1
  } else {
    identical(self, old self)
  }

  if @counted.has(id) { return false }
  @counted[id] = Finish { ..finish, had_help: finish.had_help or @helped.has(id) }
  true
}

pub proof fn reads_back(standings: Standings) {
  claim json.try_decode<Standings>(json.encode(standings)) == standings
}

pub data Tally { won: Int, won_with_help: Int, drawn: Int, lost: Int }

// One player's debates with this opponent. `win` is the outcome that's a win for that player.
pub fn Standings.tally(self, rival: Rank?, win: Outcome) -> Tally {
  require win != :drawn
  spec finishes = @counted.values().filter(it => it.rival == rival)
  claim result.won == finishes.count(it => it.outcome == win)
  claim result.won_with_help == finishes.count(it => it.outcome == win and it.had_help)
  claim result.drawn == finishes.count(it => it.outcome == :drawn)
  claim result.won + result.drawn + result.lost == finishes.size

  against = @counted.values().filter(it => it.rival == rival)
  won = against.count(it => it.outcome == win)
  won_with_help = against.count(it => it.outcome == win and it.had_help)
  drawn = against.count(it => it.outcome == :drawn)
  Tally { won, won_with_help, drawn, lost: against.size - won - drawn }
}
