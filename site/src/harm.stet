// The harm that the latest bone has done to a theory, whichever of its best matches it goes by.
import ./bestiary { Part }
import ./game { Game, Side }
import ./matches { Match, is_best, takes }
import ./reading { reading_of }
import ./tree { tree_of }

// `cut_short` has the piece of the diagram that the bone is taken for.
pub type Harm = cut_short(place: Size) | last_one

pub fn harm_of(game: Game, victim: Side) -> Harm? {
  proved require not game.mount.moves.is_empty()
  spec moves = game.mount.moves
  spec latest = moves.size
  spec kind = moves[latest - 1].bone
  spec shown = game.creature(victim).parts()
  spec diagram = game.diagram(victim)
  spec skeleton = tree_of(game.mount)

  // A dead end is reported just if every best match takes it for a bone that more should hang from.
  claim (result is some(:cut_short(_)))
    == (kind.sockets == 0 and every best: Match {
      if is_best(best, diagram, skeleton) {
        any part in shown { takes(best, diagram, skeleton, latest, part.move.socket.piece) }
      }
    })

  // Some best match takes it for the place that's named, and none loses fewer bones.
  claim if result is some(:cut_short(place)) {
    0 < place <= shown.size and any best: Match {
      is_best(best, diagram, skeleton) and takes(best, diagram, skeleton, latest, place)
    }
  }

  claim if result is some(:cut_short(place)) {
    every best: Match {
      every other: Size {
        if is_best(best, diagram, skeleton) and takes(best, diagram, skeleton, latest, other) {
          bones_beyond(place, shown) <= bones_beyond(other, shown)
        }
      }
    }
  }

  // The bones that it's said to cut off really are missing, and so is all that hangs from them.
  claim if result is some(:cut_short(place)) {
    every best: Match {
      if is_best(best, diagram, skeleton) and takes(best, diagram, skeleton, latest, place) {
        every at, part in shown {
          host = part.move.socket.piece
          if host == place or not any piece in 0..=latest { takes(best, diagram, skeleton, piece, host) } {
            not any piece in 0..=latest { takes(best, diagram, skeleton, piece, at + 1) }
          }
        }
      }
    }
  }

  // Otherwise it's reported just if the crate has no more, and every best match leaves a bone of
  // that kind in the diagram without an exact one.
  claim if result is not some(:cut_short(_)) {
    (result == :last_one)
      == (moves.count(it => it.bone == kind) == game.mount.packed.count(it => it == kind)
        and every best: Match {
          if is_best(best, diagram, skeleton) {
            any at, part in shown {
              part.move.bone == kind and every piece in 1..=latest {
                moves[piece - 1].bone != kind or not takes(best, diagram, skeleton, piece, at + 1)
              }
            }
          }
        })
  }

  (mount, parts, reading) = (game.mount, game.creature(victim).parts(), reading_of(game, victim))
  piece = mount.moves.size
  bone = mount.bone_at(piece)
  if bone.sockets == 0
      and reading.places[piece] is some(place)
      and parts.any(part => part.move.socket.piece == place) {
    return :cut_short(place)
  }

  for at, part in parts {
    if part.move.bone == bone and reading.fits[at + 1] != :exact and mount.left(bone) == 0 {
      return :last_one
    }
  }

  none
}

pub fn bones_beyond(piece: Size, parts: [Part]) -> Int {
  var count = 0
  for at, part in parts {
    if part.move.socket.piece == piece { count += 1 + bones_beyond(at + 1, parts) }
  }

  count
}
