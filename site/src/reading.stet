// A side's best match, laid out piece by piece for the drawings.
import ./bestiary { Part }
import ./bones { Bone }
import ./game { Game, Side }
import ./matches { Match, branch_points, is_best, is_match, points, row_takes, takes, worth }
import ./mount { Mount, Move }
import ./ties { agrees, best_matches, takes_alike }
import ./tree { Tree, is_true_to, tree_of }

pub type Fit = missing | stand_in | exact

// `fits` has one item for each piece of the diagram. `places` has one for each piece of the mount:
// the piece of the diagram that it's taken for, if any.
pub data Reading { score: Int, fits: List<Fit>, places: List<Size?> }

pub fn reading_of(game: Game, side: Side) -> Reading {
  claim result.score == game.score(side)

  // The tally adds up to the score, and counts each of the diagram's 16 bones once.
  claim 3 * result.count(:exact) + result.count(:stand_in) == result.score
  claim result.count(:exact) + result.count(:stand_in) + result.count(:missing) == 16
  claim result.places[0] == 0
  claim result.is_fair(game.creature(side).parts().map(part => part.move), game.mount.moves)

  reading_by(game.best_match(side), game.creature(side).diagram(), game.mount)
}

// A reading for each match that's worth the side's score.
pub fn best_readings(game: Game, side: Side) -> List<Reading> {
  spec wanted = game.diagram(side)
  spec found = tree_of(game.mount)
  claim result.size > 0
  claim every reading in result {
    reading.is_fair(game.creature(side).parts().map(part => part.move), game.mount.moves)
      and any best: Match {
        is_best(best, wanted, found) and reading.shows(best, wanted, found)
      }
  }

  claim every best: Match {
    if is_best(best, wanted, found) {
      any reading in result { reading.shows(best, wanted, found) }
    }
  }

  diagram = game.creature(side).diagram()
  matches = best_matches(tree_of(diagram), tree_of(game.mount))
  readings = matches.map(best => reading_by(best, diagram, game.mount))
  prove every best: Match {
    every at, it in matches {
      if agrees(it, best) { readings[at].shows(best, wanted, found) }
    }
  } by {
    prove every piece in 0..readings[at].places.size {
      every place: Size {
        takes(it, wanted, found, piece, place) == takes(best, wanted, found, piece, place)
      }
    } by {
      takes_alike(it, best, wanted, found, piece, place)
    }
  }

  readings
}

fn reading_by(best: Match, diagram: Mount, mount: Mount) -> Reading {
  proved require is_best(best, tree_of(diagram), tree_of(mount))
  proved require every move in diagram.moves { move.bone != :hips }
  claim result.score == best.score
  claim 3 * result.count(:exact) + result.count(:stand_in) == best.score
  claim result.count(:exact) + result.count(:stand_in) + result.count(:missing)
    == diagram.moves.size
  claim result.places[0] == 0 and result.is_fair(diagram.moves, mount.moves)
  claim result.shows(best, tree_of(diagram), tree_of(mount))

  var reading = Reading {
    score: best.score,
    fits: List.filled(diagram.piece_count(), Fit.missing),
    places: List<Size?>.filled(mount.piece_count(), none),
  }

  reading.note(best, tree_of(diagram), tree_of(mount), diagram, mount)
  reading
}

// Each piece of the mount is marked with just the place that this match takes it for.
pub spec fn Reading.shows(self, it: Match, diagram: Tree, skeleton: Tree) -> Bool {
  every piece in 0..@places.size {
    every place: Size {
      (@places[piece] == place) == takes(it, diagram, skeleton, piece, place)
    }
  }
}

// Each marked bone of the diagram has one piece of the mount, and is exact just if that's the very
// bone. The marks go outward from the hips: a piece's host is taken for the host of its place.
pub spec fn Reading.is_fair(self, diagram: [Move], moves: [Move]) -> Bool {
  @fits.size == diagram.size + 1
    and @places.size == moves.size + 1
    and (every place, fit in @fits { (fit != :missing) == @places.any(it => it == place) })
    and every piece in 0..@places.size {
      if @places[piece] is some(place) {
        place < @fits.size
          and (@fits[place] == :exact) == (kind(diagram, place) == kind(moves, piece))
          and @hangs_alike(piece, place, diagram, moves)
          and every earlier in 0..piece { @places[earlier] != place }
      }
    }
}

spec fn Reading.hangs_alike(self, piece: Int, place: Int, diagram: [Move], moves: [Move]) -> Bool {
  if piece == 0 or place == 0 { return piece == place }
  0 <= host(moves, piece) < @places.size and @places[host(moves, piece)] == host(diagram, place)
}

spec fn kind(moves: [Move], piece: Int) -> Bone {
  if 0 < piece <= moves.size { moves[piece - 1].bone } else { :hips }
}

spec fn host(moves: [Move], piece: Int) -> Size {
  if 0 < piece <= moves.size { moves[piece - 1].socket.piece } else { 0 }
}

spec fn Reading.tally(self) -> Int {
  3 * @fits.count(it => it == :exact) + @fits.count(it => it == :stand_in)
}

// The marks that `before` had are still there. Each new one is at `place` or `piece`, or else hangs
// from another new one.
spec fn Reading.grows_from(
  self,
  before: Reading,
  place: Size,
  piece: Size,
  diagram: [Move],
  moves: [Move],
) -> Bool {
  @fits.size == before.fits.size
    and @places.size == before.places.size
    and (every at in 0..@fits.size {
      if @fits[at] != before.fits[at] {
        before.fits[at] == :missing
          and (at == place or before.fits.get(host(diagram, at)) == :missing)
      }
    })
    and every at in 0..@places.size {
      if @places[at] != before.places[at] {
        before.places[at] is none
          and (at == piece or before.places.get(host(moves, at)) is some(none))
      }
    }
}

// Marks the match of one branch of the diagram with one of the mount.
fn Reading.note(edit self, best: Match, wanted: Tree, found: Tree, diagram: Mount, mount: Mount) {
  proved require is_true_to(wanted, diagram.moves) and is_true_to(found, mount.moves)
  proved require is_match(best, wanted, found)
    and every move in diagram.moves { move.bone != :hips }
  proved require @is_fair(diagram.moves, mount.moves)
  proved require @fits[wanted.piece] == :missing and @places[found.piece] is none
  proved require @hangs_alike(found.piece, wanted.piece, diagram.moves, mount.moves)
  claim @is_fair(diagram.moves, mount.moves) and @score == old @score
  claim @places[found.piece] == wanted.piece
  claim @grows_from(old self, wanted.piece, found.piece, diagram.moves, mount.moves)
  claim @tally()
    == (old self).tally() + points(best, wanted, found) + (if wanted.piece == 0 { 3 } else { 0 })
  claim every piece in 0..@places.size {
    every place: Size {
      (@places[piece] == place)
        == ((old @places)[piece] == place or takes(best, wanted, found, piece, place))
    }
  }

  @fits[wanted.piece] = if wanted.bone == found.bone { :exact } else { :stand_in }
  @places[found.piece] = wanted.piece
  spec start = @tally()
  prove start
    == (old self).tally() + worth(wanted.bone, found.bone) + (if wanted.piece == 0 { 3 } else { 0 })
  for row, partner in best.partners {
    invariant @is_fair(diagram.moves, mount.moves) and @score == old @score
    invariant @places[found.piece] == wanted.piece
    invariant @grows_from(old self, wanted.piece, found.piece, diagram.moves, mount.moves)
    invariant @tally() == start + branch_points(best, wanted, found, row)
    invariant every later in row..wanted.branches.size {
      @fits[wanted.branches[later].piece] == :missing
    }

    invariant every column, branch in found.branches {
      @places[branch.piece] is none or best.partners[..row].has(column)
    }

    invariant every piece in 0..@places.size {
      every place: Size {
        (@places[piece] == place)
          == ((old @places)[piece] == place
            or (piece == found.piece and place == wanted.piece)
            or any done in 0..row { row_takes(best, wanted, found, done, piece, place) })
      }
    }

    if partner is some(column) {
      prove every other, branch in found.branches {
        host(mount.moves, branch.piece) == found.piece
          and (other == column or branch.piece != found.branches[column].piece)
      }

      // No later branch of the diagram is this one or hangs from it, so none gets marked.
      prove every later in row + 1..wanted.branches.size {
        host(diagram.moves, wanted.branches[later].piece) == wanted.piece
          and wanted.branches[later].piece != wanted.branches[row].piece
      }

      @note(best.further[row], wanted.branches[row], found.branches[column], diagram, mount)
    }
  }
}

// The hips aren't counted, since they earn nothing.
pub fn Reading.count(self, fit: Fit) -> Size { @fits[1..].count(it => it == fit) }

// The part of the diagram that a piece of the mount is taken for. The hips aren't a part.
pub fn Reading.part_of(self, piece: Size, parts: [Part]) -> Part? {
  claim result
    == if @places[piece] is some(place) and 0 < place <= parts.size {
      parts[place - 1]
    } else {
      none
    }

  parts.get((try @places[piece]) - 1)
}
