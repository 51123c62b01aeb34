// How the skeleton is being looked at: as it's mounted, through one of the theories, or walking
// out.
import ./camera { Frame, narrow_frame, wide_frame }
import ./gait
import ./game { Side }
import ./interpretation { theory_pose }
import ./scene { Scene, eased, mounted_scene, opening_scene, standing_scene, theory_scene }
import ./session
import ./sound

const glide_ms = 800.0

pub var frame = frame_for_window()
pub var lens: Side? = none

pub live is_daydreaming =
  session.game.mount.moves.is_empty() and @lens is none and session.offers.is_empty()

// How many seconds ago the finished beast came to life, if it has.
var walk_time: F64? = none
pub live is_walking_out = @walk_time is not none
pub live is_alive = (@walk_time else 0.0) >= gait.wakes_at
pub live distance = gait.distance(@walk_time else 0.0)

pub live goal: Scene = match @lens {
  some(side) if @is_walking_out => standing_scene(theory_pose(session.game, side), @frame)
  some(side) => theory_scene(theory_pose(session.game, side), @frame)
  none if session.game.mount.moves.is_empty() => opening_scene(session.game, @frame)
  none => mounted_scene(session.pose, session.game.mount, @frame)
}

// The skeleton at rest, which follows the goal, and then what's drawn.
pub var resting = @goal

pub live shown: Scene = match @walk_time {
  some(seconds) => @resting.reposed(gait.striding(@resting.pose, seconds))
  none => @resting
}

fn frame_for_window() -> Frame {
  (width, height) = Window.size()

  // On a phone that's held sideways, the cards and the crate stand on either side of the picture.
  if width < 620 or height <= 500 { narrow_frame } else { wide_frame }
}

fn prefers_stillness() -> Bool { Window.matches_media("(prefers-reduced-motion: reduce)") }

pub fn look_through(side: Side?) {
  walk_out.stop()
  @walk_time = none
  @lens = side
  if side is not none { session.hold(none) }
}

pub action walk_out() {
  restart if running

  @lens = session.winner else return
  sound.fanfare()
  @walk_time = if prefers_stillness() { gait.arrives_at } else { 0.0 }
  var last_frame = await Window.next_frame()
  while @walk_time is some(seconds) and seconds < gait.arrives_at {
    now = await Window.next_frame()

    // A hidden tab gets no frames, so a long gap counts as a short one.
    @walk_time = seconds + min(now - last_frame, 250.0) / 1000.0
    last_frame = now
  }
}

var encores = 0

// Plays the finale from its start, even if the game is the one that has just had it.
pub fn encore() {
  sound.allow()
  look_through(none)
  @encores += 1
}

// The beast leaves a moment after the last bone. It comes back if that's taken back.
task finale {
  restart on session.game, @encores

  if @is_walking_out or session.game.mount.moves.is_empty() { look_through(none) }
  if session.winner is none { return }
  await sleep(1500ms)
  if not @is_walking_out { walk_out() }
}

task follow_window {
  loop {
    await Window.wait_for(["resize"])
    @frame = frame_for_window()
  }
}

task glide {
  restart on @goal

  from = @resting
  if from != @goal and not prefers_stillness() {
    @resting = from.toward(@goal, 0.0)
    start = await Window.next_frame()
    var now = start
    while now - start < glide_ms {
      @resting = from.toward(@goal, eased((now - start) / glide_ms))
      now = await Window.next_frame()
    }
  }

  @resting = @goal
}

// Bones are attached to the mount as it really stands.
task return_to_mount {
  restart on session.held

  if session.held is not none { look_through(none) }
}
