// The harm that the latest bone has done to a theory, whichever of its best matches it goes by.
import ./bestiary { Part }
import ./bones { Bone }
import ./game { Game, Side }
import ./matches { Match, is_best, takes }
import ./mount { Mount, Move }
import ./reading { Reading, best_readings }
import ./tree { Tree, tree_of }

// `cut_short` has the piece of the diagram that the bone is taken for.
pub type Harm = cut_short(place: Size) | last_one

pub fn harm_of(game: Game, victim: Side) -> Harm? {
  proved require not game.mount.moves.is_empty()
  spec moves = game.mount.moves
  spec latest = moves.size
  spec kind = moves[latest - 1].bone
  spec shown = game.creature(victim).parts()
  spec diagram = game.diagram(victim)
  spec skeleton = tree_of(game.mount)

  // A dead end is reported just if every best match takes it for a bone that more should hang from.
  claim (result is some(:cut_short(_)))
    == (kind.sockets == 0 and every best: Match {
      if is_best(best, diagram, skeleton) {
        any part in shown {
          takes(best, diagram, skeleton, latest, part.move.socket.piece)
        }
      }
    })

  // Some best match takes it for the place that's named, and none loses fewer bones.
  claim if result is some(:cut_short(place)) {
    0 < place <= shown.size
      and (any part in shown { part.move.socket.piece == place })
      and any best: Match {
        is_best(best, diagram, skeleton) and takes(best, diagram, skeleton, latest, place)
      }
  }

  claim if result is some(:cut_short(place)) {
    every best: Match {
      every other: Size {
        if is_best(best, diagram, skeleton) and takes(best, diagram, skeleton, latest, other) {
          bones_beyond(place, shown) <= bones_beyond(other, shown)
        }
      }
    }
  }

  // The bones that it's said to cut off really are missing, and so is all that hangs from them.
  claim if result is some(:cut_short(place)) {
    every best: Match {
      if is_best(best, diagram, skeleton) and takes(best, diagram, skeleton, latest, place) {
        stops_at(best, diagram, skeleton, place, shown, moves)
      }
    }
  }

  // Otherwise it's reported just if the crate has no more, and every best match leaves a bone of
  // that kind in the diagram without an exact one.
  claim if result is not some(:cut_short(_)) {
    (result == :last_one)
      == (moves.count(it => it.bone == kind) == game.mount.packed.count(it => it == kind)
        and every best: Match {
          if is_best(best, diagram, skeleton) {
            goes_without(best, diagram, skeleton, kind, shown, moves)
          }
        })
  }

  (mount, parts) = (game.mount, game.creature(victim).parts())
  piece = mount.moves.size
  bone = mount.bone_at(piece)
  readings = best_readings(game, victim)
  prove every reading in readings {
    every best: Match {
      if reading.shows(best, diagram, skeleton) {
        lacks(reading, bone, parts) == goes_without(best, diagram, skeleton, kind, shown, moves)
          and if bone.sockets == 0 and reading.places[piece] is some(place) {
            stops_at(best, diagram, skeleton, place, shown, moves)
          }
      }
    }
  } by {
    marks_tell_true(reading, best, diagram, skeleton, parts, mount)
  }

  if bone.sockets == 0 and readings.all(it => wants_more(it, piece, parts)) {
    places = readings.filter_map(it => it.places[piece])
    mildest =
      places.min_by(it => bones_beyond(it, parts)) else panic("a best match has a place for it")
    prove any reading in readings { reading.places[piece] == mildest }
    return :cut_short(mildest)
  }

  if mount.left(bone) == 0 and readings.all(it => lacks(it, bone, parts)) { return :last_one }
  none
}

// The piece is taken for a bone of the diagram that more should hang from.
fn wants_more(reading: Reading, piece: Size, parts: [Part]) -> Bool {
  parts.any(part => reading.places[piece] == part.move.socket.piece)
}

fn lacks(reading: Reading, bone: Bone, parts: [Part]) -> Bool {
  for at, part in parts {
    if part.move.bone == bone and reading.fits[at + 1] != :exact { return true }
  }

  false
}

pub fn bones_beyond(piece: Size, parts: [Part]) -> Int {
  var count = 0
  for at, part in parts {
    if part.move.socket.piece == piece { count += 1 + bones_beyond(at + 1, parts) }
  }

  count
}

// The match has nothing for the bones that hang from this place, or from a bone that it's missing.
spec fn stops_at(
  it: Match,
  diagram: Tree,
  skeleton: Tree,
  place: Int,
  parts: [Part],
  moves: [Move],
) -> Bool {
  every at, part in parts {
    host = part.move.socket.piece
    if any piece in 0..=moves.size { takes(it, diagram, skeleton, piece, at + 1) } {
      host != place and any piece in 0..=moves.size { takes(it, diagram, skeleton, piece, host) }
    }
  }
}

// The diagram has a bone of this kind, for which the match takes no bone of that kind.
spec fn goes_without(
  it: Match,
  diagram: Tree,
  skeleton: Tree,
  kind: Bone,
  parts: [Part],
  moves: [Move],
) -> Bool {
  any at, part in parts {
    part.move.bone == kind and every made, move in moves {
      move.bone != kind or not takes(it, diagram, skeleton, made + 1, at + 1)
    }
  }
}

// What a reading's marks say of the latest bone is true of the match that it shows.
proof fn marks_tell_true(
  reading: Reading,
  it: Match,
  diagram: Tree,
  skeleton: Tree,
  parts: [Part],
  mount: Mount,
) {
  require not mount.moves.is_empty()
  require reading.is_fair(parts.map(part => part.move), mount.moves)
    and reading.shows(it, diagram, skeleton)

  spec bone = mount.moves[mount.moves.size - 1].bone
  claim lacks(reading, bone, parts) == goes_without(it, diagram, skeleton, bone, parts, mount.moves)
  claim if bone.sockets == 0 and reading.places[mount.moves.size] is some(place) {
    stops_at(it, diagram, skeleton, place, parts, mount.moves)
  }
}
