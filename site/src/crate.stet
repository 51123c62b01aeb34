// The crate, with a compartment for each kind of bone that was packed.
import ./bones { Bone }
import ./dragging
import ./drawing { LooseBone }
import ./session

pub view Crate() {
  <section class="crate" id="crate" aria-label="The crate" tabindex="-1">
    for bone in Bone.all.filter(it => session.game.mount.packed.has(it)) key bone.name {
      <Compartment bone={bone}/>
    }
  </section>
}

view Compartment(bone: Bone) {
  live left = session.game.mount.left(bone)

  <button
    class="plain compartment"
    class.emptied={@left == 0}
    class.no-fit={not session.game.mount.options().any(move => move.bone == bone)}
    aria-label="{bone.label}, {@left} left"
    aria-pressed={session.held == bone}
    disabled={not session.can_pick(bone)}
    on.click={
      session.hold(if session.held == bone { none } else { bone })

      // A click with no count came from the keyboard.
      if event.click_count == 0 and session.is_own_turn and not session.offers.is_empty() {
        Window.focus("tag-0")
      }
    }
    on.pointerdown={dragging.grip(bone, event)}
    on.pointerleave={dragging.lift_out(event)}
  >
    <LooseBone bone={bone}/>
    <span class="ticket">
      <span class="name">{bone.label}</span><span class="left">"×{@left}"</span>
    </span>
  </button>
}
