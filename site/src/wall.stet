// The wall of beasts that have walked out. It's a list of posters, with the latest first, and a
// poster is the record of a finished game. Players find it under Escaped.
import ./record { BeastId, Record }

pub const wall_size = 24

// Each beast hangs once. `taken_back` is the beast that this one replaces, if any.
pub fn hang(edit wall: List<Record>, poster: Record, taken_back: BeastId?) {
  claim 1 <= wall.size <= wall_size and wall[0] == poster

  // The other beasts follow in their order, and only those that there's no room for are dropped.
  spec others =
    (old wall).filter(it => it.beast_id() != poster.beast_id() and it.beast_id() != taken_back)
  claim wall[1..] == others[..min(others.size, wall_size - 1)]

  wall.retain(other => other.beast_id() != poster.beast_id() and other.beast_id() != taken_back)
  wall.insert(0, poster)
  wall.truncate(wall_size)
}

// Whether an earlier finish of this poster's debate hangs on the wall too.
pub fn has_earlier_finish(wall: [Record], poster: Record) -> Bool {
  at = wall.find(poster) else return false
  poster.first_game is not none and wall[at + 1..].any(it => it.first_game == poster.first_game)
}
