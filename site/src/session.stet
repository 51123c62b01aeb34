// The game that's being played, and the bone that's in hand.
import ./bones { Bone }
import ./game { Game, Side }
import ./layout { mounted_pose }
import ./mount { Move }
import ./offers { Offer, offers_for }
import ./reading { Reading, reading_of }

pub var game = Game(:periscope, :goose)
pub var held: Bone? = none

// The move that the pointer or the focus is on, which the diagrams show before it's made.
var aimed: Move? = none

pub live pose = mounted_pose(@game.mount)
pub live winner = @game.winner()
pub live readings = Side.all.map(side => reading_of(@game, side))

pub live offers: List<Offer> = if @held is some(bone) {
  offers_for(bone, @game, @pose.placed())
} else {
  []
}

pub live preview: Move? = @offers.first_where(offer => offer.move == @aimed)?.move

pub fn reading(side: Side) -> Reading { @readings[Int(side)] }

pub fn name_of(side: Side) -> Text {
  if side == :first { "Dr. Cobalt" } else { "Prof. Rust" }
}

pub fn hold(bone: Bone?) {
  @held = bone
  @aimed = none
}

pub fn aim(move: Move?) { @aimed = move }

pub fn attach(move: Move) {
  if @game.play(@game.turn(), move) { hold(none) }
}
