// The mount's own bones, posed as one theory sees them. What's a tail to one may be the other's
// neck.
import ./anatomy { seat }
import ./bestiary { Part }
import ./game { Game, Side }
import ./layout { settled }
import ./mount { Move }
import ./pose { Pose, Stance, posed_as }
import ./reading { reading_of }

pub fn theory_pose(game: Game, side: Side) -> Pose {
  (reading, diagram) = (reading_of(game, side), game.creature(side).parts())
  parts = List.filled_by(game.mount.moves.size, at => reading.part_of(at + 1, diagram))
  moves = reseated(game, parts)

  var pose = Pose {}
  for at, move in moves {
    (bone, host) = (move.bone, move.socket.piece)
    offset = seat(game.mount.bone_at(host), move.socket.slot).at
    pose.stances.push(match parts[at] {
      some(part) => posed_as(part, bone, host, offset)
      none => Stance { bone, host, offset }
    })
  }

  // The bones that the theory has no place for go wherever they're least in the way.
  for at, move in moves {
    if parts[at] is not none { continue }
    placed = pose.placed()
    var obstacles = placed[..=at].flat_map(it => it.landmarks())
    for later in at + 1..moves.size {
      if parts[later] is not none { obstacles.extend(placed[later + 1].landmarks()) }
    }

    pose.stances[at + 1] = settled(move, placed[move.socket.piece], obstacles)
  }

  pose
}

// The sockets of one bone are all alike, so a matched branch can move round to the one that the
// diagram shows. The other branches take the sockets that are left. No branch changes its host.
fn reseated(game: Game, parts: [Part?]) -> List<Move> {
  var moves = game.mount.moves
  for piece in 0..game.mount.piece_count() {
    var free = List.filled_by(game.mount.bone_at(piece).sockets, slot => slot)
    var waiting = List<Size>()
    for at, move in game.mount.moves {
      if move.socket.piece != piece { continue }
      if parts[at] is some(part) and free.find(part.move.socket.slot) is some(found) {
        moves[at].socket.slot = free.remove(found)
      } else {
        waiting.push(at)
      }
    }

    for index, at in waiting { moves[at].socket.slot = free[index] }
  }

  moves
}
