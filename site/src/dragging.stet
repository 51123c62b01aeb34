// Carrying a bone from the crate with a mouse or a pen. A finger taps the bone and then its place.
import ./bones { Bone }
import ./drawing { LooseBone }
import ./point { Point, point }
import ./session

// The bone that the button went down on, and where it is once it has left its compartment.
var gripped: Bone? = none
var carried_at: Point? = none

pub fn grip(bone: Bone, event: PointerEvent) {
  if event.button == 0 and not event.touch and session.can_pick(bone) { @gripped = bone }
}

pub fn lift_out(event: PointerEvent) {
  if @gripped is none or @carried_at is not none { return }
  session.hold(@gripped)
  @carried_at = point(event.client_x, event.client_y)
}

pub fn follow(event: PointerEvent) {
  if @carried_at is not none { @carried_at = point(event.client_x, event.client_y) }
}

// A bone that's dropped anywhere but on a place for it stays in hand.
task drop {
  run while @gripped is not none

  await Window.wait_for(["pointerup"])
  if @carried_at is not none and session.preview is some(move) { session.attach(move) }
  let_go()
}

task interrupt {
  run while @gripped is not none

  await Window.wait_for(["pointercancel", "blur"])
  let_go()
}

fn let_go() {
  @gripped = none
  @carried_at = none
}

pub view CarriedBone() {
  if @carried_at is some(at) and session.held is some(bone) {
    <div class="carried" style.left="{at.x}px" style.top="{at.y}px"><LooseBone bone={bone}/></div>
  }
}
