// The crate, with a compartment for each kind of bone that was packed.
import ./anatomy { extent }
import ./bones { Bone }
import ./drawing { BoneShape, JointMark }
import ./point { point }
import ./session

pub view Crate() {
  <section class="crate" id="crate" aria-label="The crate" tabindex="-1">
    for bone in Bone.all.filter(it => session.game.mount.packed.has(it)) key bone.name {
      <Compartment bone={bone}/>
    }
  </section>
}

view Compartment(bone: Bone) {
  live left = session.game.mount.left(bone)

  <button
    class="plain compartment"
    class.emptied={@left == 0}
    class.no-fit={not session.game.mount.options().any(move => move.bone == bone)}
    aria-label="{bone.label}, {@left} left"
    aria-pressed={session.held == bone}
    disabled={@left == 0 or session.winner is not none}
    on.click={session.hold(if session.held == bone { none } else { bone })}
  >
    <LooseBone bone={bone}/>
    <span class="name">{bone.label}</span>
    <span class="left">"×{@left}"</span>
  </button>
}

// A bone by itself, with its plug and its sockets marked.
pub view LooseBone(bone: Bone) {
  size = extent(bone)
  width = max(size.length + 24.0, 96.0)
  corner = point((size.length - width) / 2.0, (size.below - size.above) / 2.0 - 43.0)

  <svg class="loose-bone" viewBox="{corner.svg()} {width} 86" aria-hidden="true">
    <BoneShape bone={bone}/>
    <JointMark class="plug" joint={bone.plug} at={point(0.0, 0.0)}/>
    for slot in 0..bone.sockets {
      <JointMark class="socket" joint={bone.offers} at={anatomy.seat(bone, slot).at}/>
    }
  </svg>
}
