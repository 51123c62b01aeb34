// The shared mount, and the crate that its bones come from.
import ./bones { Bone }

// The pieces on a mount are numbered as they're attached, and the hips are piece 0.
pub data Socket { piece: Size, slot: Size }
pub data Move { bone: Bone, socket: Socket }

// `packed` is what the crate held at the start. Move n made piece n + 1.
pub type Mount { pub readonly packed: List<Bone>, pub readonly moves: List<Move> }
  // No bone is used twice: the mount never has more of a kind than were packed.
  claim every bone: Bone {
    @moves.count(it => it.bone == bone) <= @packed.count(it => it == bone)
  }
  // Each bone hangs from an earlier piece. So all of them lead back to the hips, with no loops.
  claim every at, move in @moves { move.socket.piece <= at }
  // Each bone sits in a socket that exists, and whose joint fits it.
  claim every move in @moves {
    host = bone_of(@moves, move.socket.piece)
    move.socket.slot < host.sockets and move.bone.plug == host.offers
  }
  // No socket holds two bones.
  claim every later in 0..@moves.size {
    every earlier in 0..later { @moves[earlier].socket != @moves[later].socket }
  }
  // Each move was legal when it was made, so the mount can be built again from its moves.
  claim every at, move in @moves { is_legal(move, @packed, @moves[..at]) }

fn times_used(moves: [Move], bone: Bone) -> Size { moves.count(move => move.bone == bone) }

fn bone_of(moves: [Move], piece: Size) -> Bone {
  if piece == 0 { :hips } else { moves[piece - 1].bone }
}

fn fits(move: Move, host: Bone) -> Bool {
  move.socket.slot < host.sockets and move.bone.plug == host.offers
}

pub fn Mount.new(take packed: List<Bone>) -> Mount {
  claim result.packed == packed and result.moves.is_empty()

  Mount { packed, moves: [] }
}

pub fn Mount.piece_count(self) -> Int { @moves.size + 1 }

pub fn Mount.bone_at(self, piece: Size) -> Bone { bone_of(@moves, piece) }

// How many bones of this kind are still in the crate.
pub fn Mount.left(self, bone: Bone) -> Int {
  claim result >= 0
  claim result + @moves.count(it => it.bone == bone) == @packed.count(it => it == bone)

  @packed.count(it => it == bone) - times_used(@moves, bone)
}

pub fn Mount.is_free(self, socket: Socket) -> Bool {
  socket.piece <= @moves.size
    and socket.slot < @bone_at(socket.piece).sockets
    and not @moves.any(move => move.socket == socket)
}

// Any bone that's left may go in any empty socket whose joint fits, and nowhere else.
pub spec fn is_legal(move: Move, packed: [Bone], moves: [Move]) -> Bool {
  piece = move.socket.piece
  host = if 0 < piece <= moves.size { moves[piece - 1].bone } else { Bone.hips }
  piece <= moves.size
    and move.socket.slot < host.sockets
    and move.bone.plug == host.offers
    and (every other in moves { other.socket != move.socket })
    and moves.count(it => it.bone == move.bone) < packed.count(it => it == move.bone)
}

pub fn Mount.allows(self, move: Move) -> Bool {
  claim result == is_legal(move, @packed, @moves)

  @is_free(move.socket) and fits(move, @bone_at(move.socket.piece)) and @left(move.bone) > 0
}

// Returns false, and changes nothing, if the move isn't allowed.
pub fn Mount.attach(edit self, move: Move) -> Bool {
  claim result == (old self).allows(move)
  claim if result { @moves == old @moves + [move] } else { identical(self, old self) }
  claim @packed == old @packed

  if not @allows(move) { return false }
  @moves.push(move)
  true
}

pub fn Mount.free_sockets(self) -> List<Socket> {
  claim every socket: Socket { result.has(socket) == @is_free(socket) }

  var free = List<Socket>()
  for piece in 0..=@moves.size {
    for slot in 0..@bone_at(piece).sockets {
      invariant every it: Socket {
        free.has(it) == (@is_free(it) and (it.piece, it.slot) < (piece, slot))
      }

      socket = Socket { piece, slot }
      if @is_free(socket) { free.push(socket) }
    }
  }

  free
}

// Every move that's allowed.
pub fn Mount.options(self) -> List<Move> {
  claim every move: Move { result.has(move) == @allows(move) }

  free = @free_sockets()
  var options = List<Move>()
  for at, bone in Bone.all {
    if @left(bone) == 0 { continue }
    for done, socket in free {
      invariant every it: Move {
        is_seen = Int(it.bone) < at or (it.bone == bone and free[..done].has(it.socket))
        options.has(it) == (@allows(it) and is_seen)
      }

      move = Move { bone, socket }
      if fits(move, @bone_at(socket.piece)) { options.push(move) }
    }
  }

  options
}
