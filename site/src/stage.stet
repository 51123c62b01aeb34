// The picture of the hall, with the skeleton in it.
import widgets/list_keys
import ./curators { Curator, Daydreams }
import ./drawing { Beast, Flesh, JointMark, PlacedBone, SocketMark }
import ./game { mover }
import ./hall { Hall, Street }
import ./placard { Placard }
import ./pose { Placed }
import ./session
import ./setup { Color }
import ./targets { FittingSockets, OutlineMargins, Outlines, SocketMargins, Tags }
import ./viewing
import ./wording { opinions }

pub view Stage() {
  live frame = viewing.frame
  live camera = viewing.shown.camera
  live placed = viewing.shown.pose.placed()

  <svg
    class="picture"
    viewBox="0 0 {@frame.width} {@frame.height}"
    preserveAspectRatio="xMidYMax meet"
    role="group"
    aria-label="The mount, with {session.game.mount.moves.size.with_noun("bone", "bones")} on the hips"
  >
    <g transform="translate({@frame.width / 2.0} {@frame.floor})">
      if viewing.is_walking_out { <Street distance={viewing.distance}/> }
      <g transform="translate({-viewing.distance} 0)">
        <Hall/>
        for color in Color.all key color.name { <Curator color={color}/> }
      </g>
    </g>
    if viewing.is_daydreaming { <Daydreams camera={@camera}/> }
    <path
      class="post"
      transform="translate({-viewing.distance} 0)"
      d="M{viewing.resting.camera.hips.svg()}V{@frame.floor + 10.0}m-40 0h80"
    />
    if viewing.is_alive and session.winner is some(side) {
      <Placard side={side} hips={@camera.hips} frame={@frame}/>
    }
    // A press goes to whatever is drawn last, so the order from here on is the rule for choosing a
    // socket: a tag, then a socket that fits, then an outline, and only then a near miss. The
    // joints cover both kinds of margin, and the mounted bones cover only the outlines' margins.
    <g class={session.setup.style_of(viewing.lens else :first)} transform={@camera.transform()}>
      <OutlineMargins/>
      if viewing.is_alive {
        <Beast placed={@placed}/>
      } else {
        if viewing.lens is not none { <g class="imagined"><Flesh placed={@placed}/></g> }
        <Skeleton placed={@placed}/>
      }
      <SocketMargins placed={@placed}/>
      if viewing.lens is none { <Joints placed={@placed}/> }
      <Outlines/>
      <FittingSockets placed={@placed}/>
    </g>
    <Tags/>
  </svg>
  if not viewing.is_walking_out { <Lenses/> }
}

// The tooltips are off while a bone is in hand, since one could cover a socket's tag. Tab stops at
// the hips, and the arrow keys go through the bones in the order that they were attached.
view Skeleton(placed: [Placed]) {
  live tips = List.filled_by(
    session.game.mount.piece_count(),
    piece => opinions(session.game, session.readings, piece, session.setup),
  )

  // Stet's look has the class "skeleton", for a placeholder that pulses while something loads.
  <g class="mounted-bones">
    for piece, it in placed key piece {
      <PlacedBone
        placed={it}
        id="piece-{piece}"
        role="img"
        aria-label={@tips.get(piece)}
        tabindex={if piece == 0 and session.held is none { 0 } else { -1 }}
        data-tip={if session.held is none { @tips.get(piece) } else { none }}
        data-tip-keys={if piece == 0 and placed.size > 1 { "← →" } else { none }}
        on.keydown={step_from(piece, placed.size, event)}
        class.latest={piece > 0 and piece == placed.size - 1}
        class.stray={
          viewing.lens is some(side) and session.reading(side).places.get(piece) is some(none)
        }
      />
    }
  </g>
}

fn step_from(piece: Size, count: Size, event: KeyEvent) {
  // Alt and an arrow is the browser's Back or Forward.
  if event.alt or event.meta { return }
  move = list_keys.move_for(event.key, :row) else return
  next = list_keys.item_after(move, piece, count, :wrap, _ => true) else return
  event.prevent_default()
  Window.focus("piece-{next}")
}

// Each bone is pinned in the color of whoever attached it, and the free sockets are brass.
view Joints(placed: [Placed]) {
  for at, it in placed[1..] key at {
    <JointMark class="pin {session.setup.style_of(mover(at))}" joint={it.bone.plug} at={it.at}/>
  }
  for socket in session.game.mount.free_sockets() key (socket.piece, socket.slot) {
    <SocketMark class="socket" socket={socket} placed={placed}/>
  }
}

view Lenses() {
  <div class="lenses" role="group" aria-label="How to pose the skeleton">
    <button class="plain" aria-pressed={viewing.lens is none} on.click={viewing.look_through(none)}>
      "As mounted"
    </button>
    for side in session.setup.shown_sides() key side.name {
      <button
        class="plain {session.setup.style_of(side)}"
        aria-pressed={viewing.lens == side}
        on.click={viewing.look_through(side)}
      >
        "As {session.game.creature(side).nickname}"
      </button>
    }
  </div>
}
