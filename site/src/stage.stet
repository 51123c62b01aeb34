// The hall, with the mount in it and the places where the bone in hand could go.
import ./anatomy { seat }
import ./camera { Camera, Frame, narrow_frame, wide_frame }
import ./drawing { JointMark, PlacedBone }
import ./game { mover }
import ./layout { post_height, room_beyond }
import ./offers { Offer, tag_height, tag_spots, tag_width }
import ./point { Point, bounds_of }
import ./pose { Placed }
import ./session
import ./shapes { shapes }

var frame = frame_for_window()

fn frame_for_window() -> Frame {
  if Window.size().0 < 620 { narrow_frame } else { wide_frame }
}

task follow_window {
  loop {
    await Window.wait_for(["resize"])
    @frame = frame_for_window()
  }
}

pub view Stage() {
  live placed = session.pose.placed()
  live room =
    session.game.mount.free_sockets().flat_map(it => room_beyond(@placed[it.piece], it.slot))
  live camera =
    Camera(@frame, bounds_of(@placed.flat_map(it => it.landmarks()) + @room), post_height, 30.0)

  <svg
    class="hall"
    viewBox="0 0 {@frame.width} {@frame.height}"
    preserveAspectRatio="xMidYMax meet"
    role="group"
    aria-label="The mount, with {session.game.mount.moves.size.with_noun("bone", "bones")} on the hips"
  >
    <rect class="floor" x="-2000" y={@frame.floor} width="5000" height="200"/>
    <g transform={@camera.transform()}>
      <path class="post" d="M0 0V{post_height}M-46 {post_height - 2.0}H46"/>
      <Skeleton placed={@placed}/>
      for at, offer in session.offers key at { <Ghost offer={offer}/> }
    </g>
    for at, spot in tag_spots(session.offers, @camera, @frame) key at {
      <Tag offer={session.offers[at]} at={spot} id="tag-{at}"/>
    }
  </svg>
}

// Each bone is pinned in the color of whoever attached it.
view Skeleton(placed: [Placed]) {
  <g class="skeleton">
    for piece, it in placed key piece { <PlacedBone placed={it}/> }
    for at, it in placed[1..] key at {
      <JointMark class="pin side-{mover(at).name}" joint={it.bone.plug} at={it.at}/>
    }
    for socket in session.game.mount.free_sockets() key (socket.piece, socket.slot) {
      host = placed.get(socket.piece) else continue
      <JointMark
        class="socket"
        joint={host.bone.offers}
        at={host.locate(seat(host.bone, socket.slot).at)}
      />
    }
  </g>
}

view Ghost(offer: Offer) {
  <g
    class="ghost-bone"
    role="presentation"
    class.aimed={session.preview == offer.move}
    on.pointerenter={session.aim(offer.move)}
    on.pointerleave={session.aim(none)}
    on.click={session.attach(offer.move)}
  >
    <PlacedBone placed={offer.ghost}/>
    <path class="reach" transform={offer.ghost.transform()} d={shapes[Int(offer.move.bone)].flesh}/>
  </g>
}

// What an offer is worth to each side. This is also the button for the keyboard.
view Tag(offer: Offer, at: Point, id: HtmlName) {
  (half, radius) = (tag_width / 2.0, tag_height / 2.0)

  <g
    class="tag"
    id={id}
    class.aimed={session.preview == offer.move}
    transform="translate({at.svg()})"
    role="button"
    tabindex="0"
    aria-disabled={session.is_rivals_turn}
    aria-label={describe(offer)}
    on.pointerenter={session.aim(offer.move)}
    on.pointerleave={session.aim(none)}
    on.focus={session.aim(offer.move)}
    on.blur={session.aim(none)}
    on.click={session.attach(offer.move)}
    on.keydown.enter.prevent={session.attach(offer.move)}
    on.keydown.space.prevent={session.attach(offer.move)}
  >
    <path
      class="side-first"
      d="M0 {-radius}H{radius - half}a{radius} {radius} 0 0 0 0 {tag_height}H0Z"
    />
    <path
      class="side-second"
      d="M0 {-radius}H{half - radius}a{radius} {radius} 0 0 1 0 {tag_height}H0Z"
    />
    <rect x={-half} y={-radius} width={tag_width} height={tag_height} rx={radius}/>
    <text x={1.0 - half / 2.0} y="5.5">"+{offer.gains.first}"</text>
    <text x={half / 2.0 - 2.0} y="5.5">"+{offer.gains.second}"</text>
  </g>
}

fn describe(offer: Offer) -> Text {
  socket = offer.move.socket
  host = session.game.mount.bone_at(socket.piece)
  place = if socket.piece == 0 { "the hips" } else { "bone {socket.piece}, the {host.name}" }
  "Attach to {place}{if host.sockets > 1 { ", socket {socket.slot + 1}" } else { "" }}: "
    + "{session.game.first.nickname} +{offer.gains.first}, "
    + "{session.game.second.nickname} +{offer.gains.second}"
}
