// Bones and flesh in SVG. Whatever draws them chooses their colors, by the variables in style.css.
import ./anatomy { extent, eye, seat }
import ./bones { Bone, Joint }
import ./mount { Socket }
import ./point { Point, point }
import ./pose { Placed }
import ./shapes { shapes }

pub view BoneShape(bone: Bone) {
  shape = shapes[Int(bone)]

  if not shape.rods.is_empty() {
    <path class="rod-edge" d={shape.rods}/>
    <path class="rod" d={shape.rods}/>
  }
  <path class="body" d={shape.body}/>
  if not shape.holes.is_empty() { <path class="hole" d={shape.holes}/> }
}

pub view PlacedBone(placed: Placed, ...g) {
  <g transform={placed.transform()} data-bone={placed.bone.name} ...>
    <BoneShape bone={placed.bone}/>
  </g>
}

// The silhouette of an animal with these bones in it.
pub view Flesh(placed: [Placed]) {
  <g class="flesh">
    for piece, it in placed key piece {
      <path transform={it.transform()} d={shapes[Int(it.bone)].flesh}/>
    }
  </g>
}

// A skeleton that has come to life.
pub view Beast(placed: [Placed]) {
  <g class="beast">
    <Flesh placed={placed}/>
    for piece, it in placed key piece { <PlacedBone placed={it}/> }
    for piece, it in placed key piece {
      middle = eye(it.bone) else continue
      <g class="eye" transform="{it.transform()} translate({middle.svg()})">
        <circle r="9.5"/>
        <circle class="pupil" cx="3" r="4.5"/>
      </g>
    }
  </g>
}

// A creature as its theory imagines it, whole.
pub view Portrait(placed: [Placed]) {
  <svg class="portrait" viewBox={pose.bounds(placed).padded(22.0).view_box()} aria-hidden="true">
    <Beast placed={placed}/>
  </svg>
}

// A ball joint is round, and a peg is a diamond.
pub view JointMark(joint: Joint, at: Point, ...g) {
  <g transform="translate({at.svg()})" data-joint={joint.name} ...>
    match joint {
      :ball => <circle r="7"/>
      :peg => <path d="M0-8L8 0L0 8L-8 0Z"/>
    }
  </g>
}

// A socket of these bones, wherever they are now. They may still be swinging to another pose.
pub view SocketMark(socket: Socket, placed: [Placed], ...g) {
  host = placed.get(socket.piece) else return

  <JointMark joint={host.bone.offers} at={host.locate(seat(host.bone, socket.slot).at)} .../>
}

// A bone by itself, with its plug and its sockets marked.
pub view LooseBone(bone: Bone) {
  size = extent(bone)
  width = max(size.length + 24.0, 96.0)
  corner = point((size.length - width) / 2.0, (size.below - size.above) / 2.0 - 43.0)

  <svg class="loose-bone" viewBox="{corner.svg()} {width} 86" aria-hidden="true">
    <BoneShape bone={bone}/>
    <JointMark class="plug" joint={bone.plug} at={point(0.0, 0.0)}/>
    for slot in 0..bone.sockets {
      <JointMark class="socket" joint={bone.offers} at={seat(bone, slot).at}/>
    }
  </svg>
}
