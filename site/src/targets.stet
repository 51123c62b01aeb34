// What can be pressed to put the bone in hand in a socket. Each offer has five targets: a tag, the
// socket itself, an outline of the bone there, and unseen margins round those two for a near miss.
// Each view here draws one kind for all of the offers, and Stage stacks them in order of priority.
import ./drawing { PlacedBone, SocketMark }
import ./mount { Move }
import ./offers { Offer, tag_height, tag_spots, tag_width }
import ./point { Point }
import ./pose { Placed }
import ./session
import ./shapes { shapes }
import ./viewing

// There's nothing to press while the bones are in a theory's pose.
live shown_offers: List<Offer> = if viewing.lens is none { session.offers } else { [] }

pub view Tags() {
  for at, spot in tag_spots(@shown_offers, viewing.goal.camera, viewing.frame) key at {
    <Tag offer={@shown_offers[at]} at={spot} id="tag-{at}"/>
  }
}

// These lie unseen over the free sockets that Stage draws.
pub view FittingSockets(placed: [Placed]) {
  for offer in @shown_offers key offer.move {
    <Target move={offer.move}>
      <SocketMark class="fitting-socket" socket={offer.move.socket} placed={placed}/>
    </Target>
  }
}

pub view Outlines() {
  for offer in @shown_offers key offer.move {
    <Target move={offer.move}><PlacedBone class="outline" placed={offer.outline}/></Target>
  }
}

pub view SocketMargins(placed: [Placed]) {
  for offer in @shown_offers key offer.move {
    <Target move={offer.move}>
      <SocketMark class="socket-margin" socket={offer.move.socket} placed={placed}/>
    </Target>
  }
}

pub view OutlineMargins() {
  for offer in @shown_offers key offer.move {
    flesh = shapes[Int(offer.move.bone)].flesh
    <Target move={offer.move}>
      <path class="outline-margin" transform={offer.outline.transform()} d={flesh}/>
    </Target>
  }
}

// Pointing at what's in this previews the move, and pressing it makes the move.
view Target(move: Move, children: view()) {
  <g
    class="target"
    role="presentation"
    class.aimed={session.preview == move}
    on.pointerenter={session.aim(move)}
    on.pointerleave={session.aim(none)}
    on.pointerdown={if event.button == 0 and not event.touch { @pressed = move }}
    on.pointerup={if @pressed == move { session.attach(move) }}
    on.click={session.attach(move)}
  >
    children()
  </g>
}

// The move that the button went down on. A browser gives neither target a click if the button goes
// down on one of a move's targets and comes up on another.
var pressed: Move? = none

task release {
  run while @pressed is not none

  await Window.wait_for(["pointerup", "pointercancel"])
  @pressed = none
}

// What an offer is worth to each side. This is also the button for the keyboard.
view Tag(offer: Offer, at: Point, id: HtmlName) {
  (half, radius) = (tag_width / 2.0, tag_height / 2.0)
  is_starred = session.hinted == offer.move

  // Other tags keep clear only of the border, so the numbers move apart to make room for a star.
  apart = if is_starred { 20.0 } else { 15.5 }

  <g
    class="tag"
    id={id}
    class.aimed={session.preview == offer.move}
    transform="translate({at.svg()})"
    role="button"
    tabindex="0"
    aria-disabled={session.is_rivals_turn}
    aria-label={describe(offer)}
    on.pointerenter={session.aim(offer.move)}
    on.pointerleave={session.aim(none)}
    on.focus={session.aim(offer.move)}
    on.blur={session.aim(none)}
    on.click={session.attach(offer.move)}
    on.keydown.enter.prevent={attach_by_key(offer, event)}
    on.keydown.space.prevent={attach_by_key(offer, event)}
    on.keydown.escape={Window.focus("crate")}
  >
    <path
      class="player-blue"
      d="M0 {-radius}H{radius - half}a{radius} {radius} 0 0 0 0 {tag_height}H0Z"
    />
    <path
      class="player-red"
      d="M0 {-radius}H{half - radius}a{radius} {radius} 0 0 1 0 {tag_height}H0Z"
    />
    <rect x={-half} y={-radius} width={tag_width} height={tag_height} rx={radius}/>
    <text x={-apart} y="5.5">"+{offer.gains.for_side(session.setup.side_of(:blue))}"</text>
    <text x={apart} y="5.5">"+{offer.gains.for_side(session.setup.side_of(:red))}"</text>
    if is_starred { <text class="star" y="7">"★"</text> }
  </g>
}

// The key that picked the bone up may still be down, so a repeat isn't a choice of socket.
fn attach_by_key(offer: Offer, event: KeyEvent) {
  if event.repeat { return }
  session.attach(offer.move)
  Window.focus("crate")
}

fn describe(offer: Offer) -> Text {
  socket = offer.move.socket
  host = session.game.mount.bone_at(socket.piece)
  place = if socket.piece == 0 { "the hips" } else { "bone {socket.piece}, the {host.name}" }
  gains = session.setup.shown_sides()
    .map(side => "{session.game.creature(side).nickname} +{offer.gains.for_side(side)}")
  "Attach to {place}{if host.sockets > 1 { ", socket {socket.slot + 1}" } else { "" }}: "
    + gains.join(", ")
    + (if session.hinted == offer.move { " (starred)" } else { "" })
}
