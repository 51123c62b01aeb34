// The invented creatures, and the diagram of each.
import ./bones { Bone }
import ./mount { Mount, Move, Socket }

pub table Creature | nickname: Str       | latin: Str              | habits: Str {
  periscope        | "Marsh Periscope"   | "Periscopus placidus"   | "Grazed one valley while standing in another."
  goose            | "Dread Goose"       | "Anserodon terribilis"  | "Had no natural predators, and no friends."
  sailback         | "Sunday Sailback"   | "Velifer dominicus"     | "Could only travel downwind."
  mudlark          | "Reluctant Mudlark" | "Ichthyops invitus"     | "Left the sea, and regretted it."
  committee        | "Committee"         | "Triceps indecisus"     | "Died out while agreeing on a direction."
  pincer           | "Pickpocket"        | "Cleptochelus furtivus" | "Always found with other animals' bones."
}

// What a theory takes a bone to be, which decides how it moves in the walk.
pub type Role = body | neck | tail | arm | leg

// A creature faces right. An angle is in degrees, where 0 is forward and 90 is down.
pub data Part { move: Move, role: Role, angle: Int }

// A run of bones, each in the first socket of the one before.
data Chain { role: Role, piece: Size, slot: Size, bones: List<(Bone, Int)> }

// The diagram's bones. As on a mount, part n is piece n + 1.
pub fn Creature.parts(self) -> List<Part> {
  claim result.size == 16 and every part in result { part.move.bone != :hips }

  var parts = List<Part>()
  for chain in chains(self) {
    var socket = Socket { piece: chain.piece, slot: chain.slot }
    for (bone, angle) in chain.bones {
      parts.push(Part { move: Move { bone, socket }, role: chain.role, angle })
      socket = Socket { piece: parts.size, slot: 0 }
    }
  }

  parts
}

// A diagram is mounted by the game's own rules, so it's a skeleton that could be built.
pub fn Creature.diagram(self) -> Mount {
  claim result.moves == @parts().map(part => part.move)

  moves = @parts().map(part => part.move)
  var mount = Mount(moves.map(move => move.bone))
  for move in moves {
    if not mount.attach(move) { panic("the diagram of {@nickname} doesn't fit together") }
  }

  mount
}

// The diagram in words, for someone who can't see it.
pub fn Creature.description(self) -> Text {
  parts = @parts()
  chains(self)
    .map(it => {
      host = if it.piece == 0 { Bone.hips } else { parts[it.piece - 1].move.bone }
      "From the {host.name}, {it.role.name}: {it.bones.map(((bone, _)) => Text(bone.name)).join(", ")}."
    })
    .join(" ")
}

fn chain(role: Role, piece: Size, slot: Size, take bones: List<(Bone, Int)>) -> Chain {
  Chain { role, piece, slot, bones }
}

fn chains(creature: Creature) -> List<Chain> {
  claim result.sum(it => it.bones.size) == 16
  claim every chain in result {
    every it in chain.bones { it.0 != :hips }
  }

  match creature {
    :periscope => [
      chain(:body, 0, 0, [(:ribcage, -8)]),
      chain(:neck, 1, 0, [(:spine, -42), (:spine, -66), (:taper, -72), (:skull, 8)]),
      chain(:leg, 1, 1, [(:thigh, 82), (:hoof, 90)]),
      chain(:leg, 1, 2, [(:thigh, 100), (:hoof, 94)]),
      chain(:tail, 0, 1, [(:spine, 172), (:taper, 166), (:shin, 184)]),
      chain(:leg, 0, 2, [(:thigh, 74), (:hoof, 92)]),
      chain(:leg, 0, 3, [(:thigh, 104), (:hoof, 94)]),
    ]
    :goose => [
      chain(:body, 0, 0, [(:ribcage, -20)]),
      chain(:neck, 1, 0, [(:taper, -28), (:shin, -68), (:beak, 6)]),
      chain(:arm, 1, 1, [(:thigh, -108), (:wing, -126)]),
      chain(:arm, 1, 2, [(:thigh, 22), (:wing, -8)]),
      chain(:tail, 0, 1, [(:taper, 186), (:wing, 200)]),
      chain(:leg, 0, 2, [(:thigh, 62), (:shin, 108), (:claw, 22)]),
      chain(:leg, 0, 3, [(:thigh, 90), (:shin, 124), (:claw, 30)]),
    ]
    :sailback => [
      chain(:body, 0, 0, [(:ribcage, -4)]),
      chain(:neck, 1, 0, [(:sail, -10), (:taper, 12), (:skull, 6)]),
      chain(:leg, 1, 1, [(:thigh, 66), (:claw, 44)]),
      chain(:leg, 1, 2, [(:thigh, 92), (:claw, 20)]),
      chain(:tail, 0, 1, [(:sail, 178), (:sail, 186), (:taper, 214), (:club, 250)]),
      chain(:leg, 0, 2, [(:thigh, 84), (:claw, 34)]),
      chain(:leg, 0, 3, [(:thigh, 116), (:claw, 44)]),
    ]
    :mudlark => [
      chain(:body, 0, 0, [(:ribcage, -6)]),
      chain(:neck, 1, 0, [(:taper, -26), (:beak, -4)]),
      chain(:leg, 1, 1, [(:taper, 62), (:paddle, 30)]),
      chain(:leg, 1, 2, [(:thigh, 92), (:paddle, 40)]),
      chain(:tail, 0, 1, [(:sail, 182), (:taper, 194), (:wishbone, 204), (:paddle, 240)]),
      chain(:tail, 10, 1, [(:paddle, 164)]),
      chain(:leg, 0, 2, [(:thigh, 96), (:paddle, 154)]),
      chain(:leg, 0, 3, [(:taper, 130), (:paddle, 156)]),
    ]
    :committee => [
      chain(:body, 0, 0, [(:ribcage, -36)]),
      chain(:neck, 1, 0, [(:taper, -92), (:shin, -122), (:skull, 190)]),
      chain(:neck, 1, 1, [(:taper, -36), (:shin, -62), (:beak, -10)]),
      chain(:neck, 1, 2, [(:taper, 16), (:shin, -16), (:skull, 10)]),
      chain(:tail, 0, 1, [(:taper, 172), (:club, 200)]),
      chain(:leg, 0, 2, [(:thigh, 70), (:hoof, 92)]),
      chain(:leg, 0, 3, [(:thigh, 108), (:hoof, 92)]),
    ]
    :pincer => [
      chain(:body, 0, 0, [(:ribcage, -28)]),
      chain(:neck, 1, 0, [(:taper, -58), (:skull, 0)]),
      chain(:arm, 1, 1, [(:thigh, 8), (:wishbone, -8), (:claw, -24)]),
      chain(:arm, 5, 1, [(:claw, 26)]),
      chain(:leg, 1, 2, [(:thigh, 76), (:hoof, 88)]),
      chain(:tail, 0, 1, [(:spine, 214), (:taper, 266), (:club, 318)]),
      chain(:leg, 0, 2, [(:thigh, 78), (:claw, 24)]),
      chain(:leg, 0, 3, [(:thigh, 118), (:claw, 34)]),
    ]
  }
}
