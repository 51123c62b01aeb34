// A side's best match, laid out piece by piece for the drawings.
import ./bestiary { Part }
import ./game { Game, Side }
import ./matches { Match }
import ./tree { Tree, tree_of }

pub type Fit = missing | stand_in | exact

// `fits` has one item for each piece of the diagram. `places` has one for each piece of the mount:
// the piece of the diagram that it's taken for, if any.
pub data Reading { score: Int, fits: List<Fit>, places: List<Size?> }

pub fn reading_of(game: Game, side: Side) -> Reading {
  best = game.best_match(side)
  var reading = Reading {
    score: best.score,
    fits: List.filled(game.creature(side).parts().size + 1, Fit.missing),
    places: List<Size?>.filled(game.mount.piece_count(), none),
  }

  reading.note(best, game.diagram(side), tree_of(game.mount))
  reading
}

fn Reading.note(edit self, best: Match, wanted: Tree, found: Tree) {
  @fits[wanted.piece] = if wanted.bone == found.bone { :exact } else { :stand_in }
  @places[found.piece] = wanted.piece
  for row, partner in best.partners {
    if partner is some(column) {
      @note(best.further[row], wanted.branches[row], found.branches[column])
    }
  }
}

// The hips aren't counted, since they earn nothing.
pub fn Reading.count(self, fit: Fit) -> Size { @fits[1..].count(it => it == fit) }

// How a piece of the mount fits the diagram.
pub fn Reading.fit_of(self, piece: Size) -> Fit {
  if @places[piece] is some(place) { @fits[place] } else { :missing }
}

// The part of the diagram that a piece of the mount is taken for. The hips aren't a part.
pub fn Reading.part_of(self, piece: Size, parts: [Part]) -> Part? {
  parts.get((try @places[piece]) - 1)
}
