// A proof that the sockets of one piece are all as good, however far ahead a curator looks. That
// lets the rival try just one of them for each bone. Nothing here runs.
import ./bones { Bone }
import ./foresight { Position }
import ./mount { Move, Socket }
import ./tree { Tree, is_true_to }

// The two put the same kind of bone on the same piece.
pub spec fn are_alike(one: Move, other: Move) -> Bool {
  one.bone == other.bone and one.socket.piece == other.socket.piece
}

// These moves are legal, and every legal move is like one of them.
pub spec fn stand_for_all(moves: [Move], now: Position) -> Bool {
  (every move in moves { now.allows(move) }) and every move: Move {
    if now.allows(move) {
      any kept in moves { are_alike(kept, move) }
    }
  }
}

// What none of the moves that were tried secures, no legal move does.
pub proof fn none_at_all(now: Position, tried: [Move], lead: Int, replies: Int) {
  require stand_for_all(tried, now) and every move in tried { not now.secures(move, lead, replies) }
  claim every move: Move {
    if now.allows(move) { not now.secures(move, lead, replies) }
  } by {
    prove every kept in tried {
      if are_alike(kept, move) { not now.secures(move, lead, replies) }
    } by {
      alike_moves_secure_the_same(now, kept, move, lead, replies)
    }
  }
}

proof fn alike_moves_secure_the_same(
  it: Position,
  one: Move,
  other: Move,
  lead: Int,
  replies: Int,
) {
  require it.allows(one) and it.allows(other) and are_alike(one, other)
  claim it.secures(one, lead, replies) == it.secures(other, lead, replies)

  twins_lead_alike(it.after(one), it.after(other), one.socket, other.socket, 1 - lead, replies)
}

// The same move, with sockets `a` and `b` trading places.
spec fn traded(move: Move, a: Socket, b: Socket) -> Move {
  socket = if move.socket == a { b } else if move.socket == b { a } else { move.socket }
  Move { bone: move.bone, socket }
}

// The positions differ only in that two sockets of one piece have traded what they hold.
spec fn are_twins(one: Position, other: Position, a: Socket, b: Socket) -> Bool {
  host = if 0 < a.piece <= one.moves.size { one.moves[a.piece - 1].bone } else { Bone.hips }
  a.piece == b.piece
    and a.piece <= one.moves.size
    and max(a.slot, b.slot) < host.sockets
    and one.packed == other.packed
    and identical(one.mine, other.mine)
    and identical(one.theirs, other.theirs)
    and one.moves.size == other.moves.size
    and every at in 0..one.moves.size { other.moves[at] == traded(one.moves[at], a, b) }
}

proof fn twins_lead_alike(
  one: Position,
  other: Position,
  a: Socket,
  b: Socket,
  lead: Int,
  depth: Int,
) {
  decreases max(depth, 0)
  require are_twins(one, other, a, b)
  claim one.can_lead(lead, depth) == other.can_lead(lead, depth)

  twins_score_alike(one, other, a, b, lead)
  twins_score_alike(other, one, a, b, lead)
  if depth > 0 {
    prove every move: Move {
      if one.allows(move) {
        other.allows(traded(move, a, b))
          and one.after(move).can_lead(1 - lead, depth - 1)
            == other.after(traded(move, a, b)).can_lead(1 - lead, depth - 1)
      }
    } by {
      // A move in either twin is answered by the traded move in the other, and they stay twins.
      twins_move_alike(one, other, a, b, move)
      twins_lead_alike(one.after(move), other.after(traded(move, a, b)), a, b, 1 - lead, depth - 1)
    }

    prove every move: Move {
      if other.allows(move) {
        one.allows(traded(move, a, b))
          and other.after(move).can_lead(1 - lead, depth - 1)
            == one.after(traded(move, a, b)).can_lead(1 - lead, depth - 1)
      }
    } by {
      twins_move_alike(other, one, a, b, move)
      twins_lead_alike(other.after(move), one.after(traded(move, a, b)), a, b, 1 - lead, depth - 1)
    }
  }
}

proof fn twins_move_alike(one: Position, other: Position, a: Socket, b: Socket, move: Move) {
  require are_twins(one, other, a, b) and one.allows(move)
  claim other.allows(traded(move, a, b))
  claim are_twins(one.after(move), other.after(traded(move, a, b)), a, b)
}

proof fn twins_score_alike(one: Position, other: Position, a: Socket, b: Socket, lead: Int) {
  require are_twins(one, other, a, b)
  claim if one.leads_by(lead) { other.leads_by(lead) }

  prove every tree: Tree {
    if is_true_to(tree, one.moves) { is_true_to(tree, other.moves) }
  } by {
    trees_ignore_sockets(tree, one.moves, other.moves)
  }
}

proof fn trees_ignore_sockets(tree: Tree, one: [Move], other: [Move]) {
  require one.size == other.size and every at in 0..one.size { are_alike(one[at], other[at]) }
  require is_true_to(tree, one)
  claim is_true_to(tree, other)

  prove every branch in tree.branches { is_true_to(branch, other) } by {
    trees_ignore_sockets(branch, one, other)
  }
}
