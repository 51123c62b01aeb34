// The places where the bone in hand could go: a ghost of it at each, and a tag to press.
import ./drawing { PlacedBone }
import ./offers { Offer, tag_height, tag_spots, tag_width }
import ./point { Point }
import ./session
import ./shapes { shapes }
import ./viewing

pub view Targets() {
  <g transform={viewing.shown.camera.transform()}>
    for at, offer in session.offers key at { <Ghost offer={offer}/> }
  </g>
  for at, spot in tag_spots(session.offers, viewing.goal.camera, viewing.frame) key at {
    <Tag offer={session.offers[at]} at={spot} id="tag-{at}"/>
  }
}

view Ghost(offer: Offer) {
  <g
    class="ghost-bone"
    role="presentation"
    class.aimed={session.preview == offer.move}
    on.pointerenter={session.aim(offer.move)}
    on.pointerleave={session.aim(none)}
    on.click={session.attach(offer.move)}
  >
    <PlacedBone placed={offer.ghost}/>
    <path class="reach" transform={offer.ghost.transform()} d={shapes[Int(offer.move.bone)].flesh}/>
  </g>
}

// What an offer is worth to each side. This is also the button for the keyboard.
view Tag(offer: Offer, at: Point, id: HtmlName) {
  (half, radius) = (tag_width / 2.0, tag_height / 2.0)
  is_starred = session.hinted == offer.move

  // Other tags keep clear only of the outline, so the numbers move apart to make room for a star.
  apart = if is_starred { 20.0 } else { 15.5 }

  <g
    class="tag"
    id={id}
    class.aimed={session.preview == offer.move}
    transform="translate({at.svg()})"
    role="button"
    tabindex="0"
    aria-disabled={session.is_rivals_turn}
    aria-label={describe(offer)}
    on.pointerenter={session.aim(offer.move)}
    on.pointerleave={session.aim(none)}
    on.focus={session.aim(offer.move)}
    on.blur={session.aim(none)}
    on.click={session.attach(offer.move)}
    on.keydown.enter.prevent={attach_by_key(offer, event)}
    on.keydown.space.prevent={attach_by_key(offer, event)}
    on.keydown.escape={Window.focus("crate")}
  >
    <path
      class="side-first"
      d="M0 {-radius}H{radius - half}a{radius} {radius} 0 0 0 0 {tag_height}H0Z"
    />
    <path
      class="side-second"
      d="M0 {-radius}H{half - radius}a{radius} {radius} 0 0 1 0 {tag_height}H0Z"
    />
    <rect x={-half} y={-radius} width={tag_width} height={tag_height} rx={radius}/>
    <text x={-apart} y="5.5">"+{offer.gains.for_side(session.setup.side_of(:blue))}"</text>
    <text x={apart} y="5.5">"+{offer.gains.for_side(session.setup.side_of(:red))}"</text>
    if is_starred { <text class="star" y="7">"★"</text> }
  </g>
}

// The key that picked the bone up may still be down, so a repeat isn't a choice of socket.
fn attach_by_key(offer: Offer, event: KeyEvent) {
  if event.repeat { return }
  session.attach(offer.move)
  Window.focus("crate")
}

fn describe(offer: Offer) -> Text {
  socket = offer.move.socket
  host = session.game.mount.bone_at(socket.piece)
  place = if socket.piece == 0 { "the hips" } else { "bone {socket.piece}, the {host.name}" }
  gains = session.setup.shown_sides()
    .map(side => "{session.game.creature(side).nickname} +{offer.gains.for_side(side)}")
  "Attach to {place}{if host.sockets > 1 { ", socket {socket.slot + 1}" } else { "" }}: "
    + gains.join(", ")
    + (if session.hinted == offer.move { " (starred)" } else { "" })
}
