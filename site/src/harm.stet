// The harm that the latest bone has done to a theory, as that theory now reads the skeleton.
import ./bestiary { Part }
import ./mount { Mount }
import ./reading { Reading }

// `cut_short` has the piece of the diagram that the bone is taken for.
pub type Harm = cut_short(place: Size) | last_one

pub fn harm_of(mount: Mount, parts: [Part], reading: Reading) -> Harm? {
  spec latest = mount.moves.size
  proved require latest > 0 and reading.is_fair(parts.map(part => part.move), mount.moves)
  spec kind = mount.moves[latest - 1].bone

  // A dead end is reported whenever it's taken for a bone that more should hang from.
  claim every place: Size {
    (result == :cut_short(place))
      == (kind.sockets == 0
        and reading.places[latest] == place
        and any part in parts { part.move.socket.piece == place })
  }

  // The bones that it's said to cut off really are missing, and so is all that hangs from them.
  claim if result is some(:cut_short(place)) {
    0 < place <= parts.size and every at, part in parts {
      host = part.move.socket.piece
      if host == place or reading.fits.get(host) == :missing { reading.fits[at + 1] == :missing }
    }
  }

  // Otherwise it's reported just if the crate has no more, and the diagram still wants one.
  claim if result is not some(:cut_short(_)) {
    (result == :last_one)
      == (mount.moves.count(it => it.bone == kind) == mount.packed.count(it => it == kind)
        and any at, part in parts { part.move.bone == kind and reading.fits[at + 1] != :exact })
  }

  piece = mount.moves.size
  bone = mount.bone_at(piece)
  if bone.sockets == 0
      and reading.places[piece] is some(place)
      and parts.any(part => part.move.socket.piece == place) {
    return :cut_short(place)
  }

  for at, part in parts {
    if part.move.bone == bone and reading.fits[at + 1] != :exact and mount.left(bone) == 0 {
      return :last_one
    }
  }

  none
}
