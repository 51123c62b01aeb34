// A skeleton as the branching shape that's scored, with no sockets in it.
import ./bones { Bone }
import ./mount { Mount, Move }

// A piece and all that hangs from it, in the order of attachment.
pub data Tree { piece: Size, bone: Bone, branches: List<Tree> }

pub fn tree_of(mount: Mount) -> Tree {
  claim result.piece == 0 and is_true_to(result, mount.moves)

  branch_at(mount, 0)
}

fn branch_at(mount: Mount, piece: Size) -> Tree {
  require piece <= mount.moves.size
  claim result.piece == piece and is_true_to(result, mount.moves)

  branches = children(mount, piece).map(child => branch_at(mount, child))
  Tree { piece, bone: mount.bone_at(piece), branches }
}

fn children(mount: Mount, piece: Size) -> List<Size> {
  claim every child: Size { result.has(child) == hangs_from(mount.moves, child, piece) }
  claim every at in 1..result.size { result[at - 1] < result[at] }

  var found = List<Size>()
  for at, move in mount.moves {
    if move.socket.piece == piece { found.push(at + 1) }
  }

  found
}

spec fn hangs_from(moves: [Move], child: Int, piece: Int) -> Bool {
  0 < child <= moves.size and moves[child - 1].socket.piece == piece
}

// Each bone is the mount's, and its branches are just the pieces that hang from it, once each.
pub spec fn is_true_to(tree: Tree, moves: [Move]) -> Bool {
  tree.piece <= moves.size
    and tree.bone == (if tree.piece == 0 { Bone.hips } else { moves[tree.piece - 1].bone })
    and (every child: Size {
      tree.branches.any(it => it.piece == child) == hangs_from(moves, child, tree.piece)
    })
    and (every at in 1..tree.branches.size {
      tree.branches[at - 1].piece < tree.branches[at].piece
    })
    and every branch in tree.branches { is_true_to(branch, moves) }
}
