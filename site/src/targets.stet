// The places where the bone in hand could go: a ghost of it at each, and a tag to press.
import ./anatomy { seat }
import ./drawing { JointMark, PlacedBone }
import ./mount { Move }
import ./offers { Offer, tag_height, tag_spots, tag_width }
import ./point { Point }
import ./session
import ./shapes { shapes }
import ./viewing

// The parts of an offer, from back to front. A press goes to whatever is in front, so each part is
// drawn for all of the offers before the next. A reach is the unseen room for a near miss round an
// outline, and a rim is that round a socket.
pub type Layer = reach | rim | outline | socket | tag

pub view Targets(layer: Layer) {
  if viewing.lens is not none { return }
  if layer == :tag {
    for at, spot in tag_spots(session.offers, viewing.goal.camera, viewing.frame) key at {
      <Tag offer={session.offers[at]} at={spot} id="tag-{at}"/>
    }
  } else {
    for offer in session.offers key offer.move { <Part offer={offer} layer={layer}/> }
  }
}

view Part(offer: Offer, layer: Layer) {
  Move { bone, socket } = offer.move

  <g
    class="target"
    role="presentation"
    class.ghost-bone={layer == :outline}
    class.aimed={session.preview == offer.move}
    on.pointerenter={session.aim(offer.move)}
    on.pointerleave={session.aim(none)}
    on.pointerdown={if event.button == 0 and not event.touch { @pressed = offer.move }}
    on.pointerup={if @pressed == offer.move { session.attach(offer.move) }}
    on.click={session.attach(offer.move)}
  >
    if layer == :outline {
      <PlacedBone placed={offer.ghost}/>
    } else if layer == :reach {
      <path class="reach" transform={offer.ghost.transform()} d={shapes[Int(bone)].flesh}/>
    } else if viewing.shown.pose.placed().get(socket.piece) is some(host) {
      // The socket may still be swinging back from a theory's pose.
      at = host.locate(seat(host.bone, socket.slot).at)
      <JointMark class={if layer == :rim { "reach" } else { "cap" }} joint={bone.plug} at={at}/>
    }
  </g>
}

// The offer that the button went down on. A browser gives neither part a click if the button comes
// up on another part of it.
var pressed: Move? = none

task release {
  run while @pressed is not none

  await Window.wait_for(["pointerup", "pointercancel"])
  @pressed = none
}

// What an offer is worth to each side. This is also the button for the keyboard.
view Tag(offer: Offer, at: Point, id: HtmlName) {
  (half, radius) = (tag_width / 2.0, tag_height / 2.0)
  is_starred = session.hinted == offer.move

  // Other tags keep clear only of the outline, so the numbers move apart to make room for a star.
  apart = if is_starred { 20.0 } else { 15.5 }

  <g
    class="tag"
    id={id}
    class.aimed={session.preview == offer.move}
    transform="translate({at.svg()})"
    role="button"
    tabindex="0"
    aria-disabled={session.is_rivals_turn}
    aria-label={describe(offer)}
    on.pointerenter={session.aim(offer.move)}
    on.pointerleave={session.aim(none)}
    on.focus={session.aim(offer.move)}
    on.blur={session.aim(none)}
    on.click={session.attach(offer.move)}
    on.keydown.enter.prevent={attach_by_key(offer, event)}
    on.keydown.space.prevent={attach_by_key(offer, event)}
    on.keydown.escape={Window.focus("crate")}
  >
    <path
      class="player-blue"
      d="M0 {-radius}H{radius - half}a{radius} {radius} 0 0 0 0 {tag_height}H0Z"
    />
    <path
      class="player-red"
      d="M0 {-radius}H{half - radius}a{radius} {radius} 0 0 1 0 {tag_height}H0Z"
    />
    <rect x={-half} y={-radius} width={tag_width} height={tag_height} rx={radius}/>
    <text x={-apart} y="5.5">"+{offer.gains.for_side(session.setup.side_of(:blue))}"</text>
    <text x={apart} y="5.5">"+{offer.gains.for_side(session.setup.side_of(:red))}"</text>
    if is_starred { <text class="star" y="7">"★"</text> }
  </g>
}

// The key that picked the bone up may still be down, so a repeat isn't a choice of socket.
fn attach_by_key(offer: Offer, event: KeyEvent) {
  if event.repeat { return }
  session.attach(offer.move)
  Window.focus("crate")
}

fn describe(offer: Offer) -> Text {
  socket = offer.move.socket
  host = session.game.mount.bone_at(socket.piece)
  place = if socket.piece == 0 { "the hips" } else { "bone {socket.piece}, the {host.name}" }
  gains = session.setup.shown_sides()
    .map(side => "{session.game.creature(side).nickname} +{offer.gains.for_side(side)}")
  "Attach to {place}{if host.sockets > 1 { ", socket {socket.slot + 1}" } else { "" }}: "
    + gains.join(", ")
    + (if session.hinted == offer.move { " (starred)" } else { "" })
}
