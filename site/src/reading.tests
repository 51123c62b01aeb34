import ./bestiary { Creature }
import ./helpers { played, put, wandered }

// How a piece of the mount fits the diagram.
fn Reading.fit_of(self, piece: Size) -> Fit {
  if @places[piece] is some(place) { @fits[place] } else { :missing }
}

test "each theory reads the same bones in its own way" {
  game = played(:periscope, :goose, [put(:thigh, 0, 0), put(:shin, 1, 0), put(:claw, 2, 0)])

  // To the goose that's a whole leg. To the periscope it's a poor tail, or a leg with a spare bone.
  goose = reading_of(game, :second)
  expect goose.score == 9 and goose.count(:exact) == 3 and goose.count(:stand_in) == 0
  expect goose.part_of(3, Creature.goose.parts())?.role is some(:leg)
  periscope = reading_of(game, :first)
  expect periscope.score == 4
  expect periscope.fit_of(1) == :exact and periscope.fit_of(2) == :stand_in
  expect periscope.fit_of(3) == :missing
}

test "the bones that are marked add up to the score" (
  one: Creature,
  other: Creature,
  picks: [u8; 20],
) {
  game = wandered(one, other, picks)
  for side in Side.all {
    reading = reading_of(game, side)
    expect 3 * reading.count(:exact) + reading.count(:stand_in) == game.score(side)
    expect reading.places.count(it => it is not none) == reading.fits.count(it => it != :missing)
  }
}
