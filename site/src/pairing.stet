// The best way to pair the rows of a small table with its columns.

// `partners[row]` is that row's column, if it has one.
pub data Pairing { partners: List<Size?>, total: Int }

// Each partner is a real column, and no two rows share one.
pub spec fn is_one_to_one(partners: [Size?], columns: Int) -> Bool {
  every row in 0..partners.size {
    if partners[row] is some(column) {
      column < columns and every earlier in 0..row { partners[earlier] != partners[row] }
    }
  }
}

pub spec fn gain(gains: [List<Int>], partners: [Size?], row: Int) -> Int {
  some(some(column)) = partners.get(row) else return 0
  gains.get(row)?.get(column) else 0
}

// What the first `rows` rows gain from their partners.
pub spec fn total_of(gains: [List<Int>], partners: [Size?], rows: Int) -> Int {
  if rows <= 0 {
    0
  } else {
    total_of(gains, partners, rows - 1) + gain(gains, partners, rows - 1)
  }
}

pub fn best(gains: [List<Int>], columns: Size) -> Pairing {
  claim result.partners.size == gains.size and is_one_to_one(result.partners, columns)
  claim result.total == total_of(gains, result.partners, gains.size)
  claim result.total >= 0
  claim every other: List<Size?> {
    if other.size == gains.size and is_one_to_one(other, columns) {
      total_of(gains, other, gains.size) <= result.total
    }
  }

  best_after(Pairing { partners: [], total: 0 }, gains, columns)
}

// Tries every way to go on from `begun`. A bone has four sockets at most, so there are few.
fn best_after(take begun: Pairing, gains: [List<Int>], columns: Size) -> Pairing {
  proved require begun.partners.size <= gains.size and is_one_to_one(begun.partners, columns)
  proved require begun.total == total_of(gains, begun.partners, begun.partners.size)
  claim result.partners.size == gains.size and is_one_to_one(result.partners, columns)
  claim result.total == total_of(gains, result.partners, gains.size)
  claim result.total >= begun.total
  claim every other: List<Size?> {
    if goes_on_from(other, begun.partners, gains.size, columns) {
      total_of(gains, other, gains.size) <= result.total
    }
  }

  row = begun.partners.size
  prove every other: List<Size?> {
    if starts_with(other, begun.partners) { total_of(gains, other, row) == begun.total }
  }

  if row == gains.size { return begun }

  // In a tie, the earlier rows get the earlier columns, so a diagram fills in from its head.
  var best = best_after(begun.then(none, 0), gains, columns)
  for column in reverse 0..columns {
    invariant every other: List<Size?> {
      if goes_on_from(other, begun.partners, gains.size, columns)
          and (other[row] else columns) >= column {
        total_of(gains, other, gains.size) <= best.total
      }
    }

    if begun.partners.has(column) { continue }
    tried = best_after(begun.then(column, gains[row][column]), gains, columns)
    if tried.total >= best.total { best = tried }
  }

  best
}

spec fn goes_on_from(partners: [Size?], begun: [Size?], rows: Int, columns: Int) -> Bool {
  partners.size == rows and is_one_to_one(partners, columns) and starts_with(partners, begun)
}

spec fn starts_with(partners: [Size?], begun: [Size?]) -> Bool {
  begun.size <= partners.size and every row in 0..begun.size { partners[row] == begun[row] }
}

fn Pairing.then(self, partner: Size?, gain: Int) -> Pairing {
  Pairing { partners: @partners + [partner], total: @total + gain }
}
