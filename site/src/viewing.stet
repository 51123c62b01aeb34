// How the skeleton is being looked at: as it's mounted, or through one of the theories.
import ./camera { Frame, narrow_frame, wide_frame }
import ./game { Side }
import ./interpretation { theory_pose }
import ./scene { Scene, eased, mounted_scene, theory_scene }
import ./session

const glide_ms = 800.0

pub var frame = frame_for_window()
pub var lens: Side? = none

pub live goal: Scene = match @lens {
  some(side) => theory_scene(theory_pose(session.game, side), @frame)
  none => mounted_scene(session.pose, session.game.mount, @frame)
}

// What's drawn, which follows the goal.
pub var shown = @goal

fn frame_for_window() -> Frame {
  if Window.size().0 < 620 { narrow_frame } else { wide_frame }
}

fn prefers_stillness() -> Bool { Window.matches_media("(prefers-reduced-motion: reduce)") }

pub fn look_through(side: Side?) {
  @lens = side
  if side is not none { session.hold(none) }
}

task follow_window {
  loop {
    await Window.wait_for(["resize"])
    @frame = frame_for_window()
  }
}

task glide {
  restart on @goal

  from = @shown
  if from != @goal and not prefers_stillness() {
    @shown = from.toward(@goal, 0.0)
    start = await Window.next_frame()
    var now = start
    while now - start < glide_ms {
      @shown = from.toward(@goal, eased((now - start) / glide_ms))
      now = await Window.next_frame()
    }
  }

  @shown = @goal
}

// Bones are attached to the mount as it really stands.
task return_to_mount {
  restart on session.held

  if session.held is not none { @lens = none }
}
