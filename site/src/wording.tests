import ./bestiary { Creature }
import ./helpers { played, put, wandered }
import ./mount { Move }
import ./reading { best_readings }

fn said_by_friends(first: Creature, second: Creature, moves: [Move]) -> Text? {
  remark(played(first, second, moves), Setup { first, second, rival: none })
}

fn said(moves: [Move]) -> Text? { said_by_friends(:periscope, :goose, moves) }

test "a remark names the mover, and what their own theory takes the bone for" {
  expect said([]) is none
  expect said([put(:spine, 0, 0)]) == "Dr. Cobalt added a spine to the Marsh Periscope's tail."
  expect said([put(:spine, 0, 0), put(:thigh, 0, 1)])
    == "Prof. Rust added a thigh to the Dread Goose's leg."
}

test "a remark counts the bones that a dead end cuts off" {
  expect said([put(:ribcage, 0, 0), put(:spine, 1, 0), put(:taper, 2, 0), put(:beak, 3, 0)])
    == "Prof. Rust added a beak to the Dread Goose's neck. "
      + "That stops the Marsh Periscope's neck 1 bone short."
}

test "a remark notices when the last of a bone that the other side lacks is taken" {
  expect said([put(:spine, 0, 0), put(:ribcage, 1, 0)])
    == "Prof. Rust added a ribcage to the Dread Goose's neck. "
      + "It was the last ribcage, and the Marsh Periscope still lacks one."
  expect said([put(:ribcage, 0, 0)]) == "Dr. Cobalt added a ribcage to the Marsh Periscope's body."
}

test "a dead end at a fork cuts off both of its prongs" {
  // The Pickpocket's leg is whole, so the club is where its arm has a wishbone with two claws.
  moves = [put(:ribcage, 0, 0), put(:thigh, 1, 0), put(:hoof, 2, 0), put(:thigh, 1, 1)]
  expect said_by_friends(:periscope, :pincer, moves + [put(:club, 4, 0)])
    == "Dr. Cobalt added a club to the Marsh Periscope's leg. "
      + "That stops the Pickpocket's arm 2 bones short."
}

test "the only skull is news as a dead end first, and otherwise as the last of its kind" {
  expect said([put(:ribcage, 0, 0), put(:spine, 1, 0), put(:taper, 2, 0), put(:skull, 3, 0)])
    == "Prof. Rust added a skull to the Dread Goose's neck. "
      + "That stops the Marsh Periscope's neck 1 bone short."
  expect said([put(:taper, 0, 0), put(:skull, 1, 0)])
    == "Prof. Rust added a skull to the Dread Goose's tail. "
      + "It was the last skull, and the Marsh Periscope still lacks one."
  expect said([put(:thigh, 0, 0), put(:skull, 1, 0)])
    == "Prof. Rust added a skull to the Dread Goose's leg. "
      + "It was the last skull, and the Marsh Periscope still lacks one."
}

test "the last of a bone is no news if the other side's diagram has none" {
  expect said([put(:thigh, 0, 0), put(:shin, 1, 0), put(:skull, 2, 0)])
    == "Dr. Cobalt added a skull that the Marsh Periscope has no place for."
}

test "a dead end is no news if it does as well where nothing more should hang" {
  // The taper and the club are as good a leg as they are a neck, however they were put there.
  (one, other) = (each(0..4), each(0..4))
  if one == other { return }
  (taper, spine) = (put(:taper, 0, one), put(:spine, 0, other))
  for moves in [[taper, spine, put(:club, 1, 0)], [spine, taper, put(:club, 2, 0)]] {
    game = played(:committee, :periscope, moves)
    expect game.score(:first) == 7 and game.score(:second) == 5
    expect said_by_friends(:committee, :periscope, moves)
      == "Dr. Cobalt added a club to the Committee's tail."
  }
}

test "a dead end that does no harm may still be the last of its kind" {
  moves = [put(:taper, 0, 0), put(:spine, 0, 1), put(:club, 1, 0)]
  expect said_by_friends(:committee, :pincer, moves)
    == "Dr. Cobalt added a club to the Committee's tail. "
      + "It was the last club, and the Pickpocket still lacks one."
}

test "the last of a bone is no news if a best match has it just where it's wanted" {
  moves = [put(:sail, 0, 0), put(:thigh, 1, 0), put(:ribcage, 0, 1)]
  game = played(:mudlark, :goose, moves)
  expect game.score(:first) == 7 and game.score(:second) == 5
  expect said_by_friends(:mudlark, :goose, moves)
    == "Dr. Cobalt added a ribcage to the Reluctant Mudlark's body."
}

test "a dead end is said to cost the least that any best match loses" {
  moves = [
    put(:spine, 0, 0), put(:taper, 0, 1), put(:hoof, 2, 0), put(:taper, 0, 2), put(:hoof, 4, 0),
    put(:taper, 0, 3), put(:ribcage, 1, 0), put(:club, 6, 0),
  ]
  game = played(:periscope, :committee, moves)
  expect game.score(:first) == 14 and game.score(:second) == 16
  expect said_by_friends(:periscope, :committee, moves)
    == "Prof. Rust added a club to the Committee's tail. "
      + "That stops the Marsh Periscope's leg 1 bone short."
}

test "harm that every best match agrees on gets its warning" {
  expect said_by_friends(:goose, :mudlark, [put(:thigh, 0, 0), put(:paddle, 1, 0)])
    == "Prof. Rust added a paddle to the Reluctant Mudlark's leg. "
      + "That stops the Dread Goose's leg 1 bone short."
  expect said_by_friends(:mudlark, :committee, [put(:sail, 0, 0), put(:ribcage, 1, 0)])
    == "Prof. Rust added a ribcage to the Committee's neck. "
      + "It was the last ribcage, and the Reluctant Mudlark still lacks one."
}

// The slow model goes up from each bone of the diagram, where the code goes down.
fn is_beyond(piece: Size, place: Size, diagram: [Move]) -> Bool {
  var at = piece
  while at > 0 {
    at = diagram[at - 1].socket.piece
    if at == place { return true }
  }

  false
}

// A match gives each piece of the diagram its piece of the mount, if any. These are all that go on
// from `begun`, apart from those that could be bettered by pairing one more bone.
fn slow_matches(diagram: [Move], moves: [Move], begun: [Size?]) -> List<List<Size?>> {
  wanted = diagram.get(begun.size - 1) else return [begun]
  var matches = List<List<Size?>>(), free = 0
  for at, found in moves {
    if begun[wanted.socket.piece] != found.socket.piece or begun.has(at + 1) { continue }
    free += 1
    matches.append(slow_matches(diagram, moves, begun + [at + 1]))
  }

  if free <= diagram[begun.size..].count(it => it.socket.piece == wanted.socket.piece) {
    matches.append(slow_matches(diagram, moves, begun + [none]))
  }

  matches
}

fn slow_worth(pieces: [Size?], diagram: [Move], moves: [Move]) -> Int {
  var total = 0
  for at, wanted in diagram {
    piece = pieces[at + 1] else continue
    total += if moves[piece - 1].bone == wanted.bone { 3 } else { 1 }
  }

  total
}

// What may be said of the latest move's harm, after the sentence about its use. There's a choice
// only where different parts tie for the smallest loss.
fn slow_harms(game: Game) -> List<Text> {
  (moves, victim) = (game.mount.moves, game.turn())
  (creature, score) = (game.creature(victim), game.score(victim))
  (bone, diagram) = (moves[moves.size - 1].bone, creature.diagram().moves)
  best = slow_matches(diagram, moves, [0]).filter(it => slow_worth(it, diagram, moves) == score)
  expect not best.is_empty()

  pieces = List.filled_by(16, at => at + 1)
  losses = best.map(it => {
    place = it.find(moves.size) else return (0, Text(""))
    lost = pieces.count(piece => is_beyond(piece, place, diagram))
    (lost, Text(creature.parts()[place - 1].role.name))
  })

  if bone.sockets == 0 and losses.all(it => it.0 > 0) {
    return losses.filter(it => losses.all(other => it.0 <= other.0)).map(((lost, role)) => {
      bones = if lost == 1 { "bone" } else { "bones" }
      " That stops the {creature.nickname}'s {role} {lost} {bones} short."
    })
  }

  is_last = moves.count(it => it.bone == bone) == game.mount.packed.count(it => it == bone)
  wanted = pieces.filter(place => diagram[place - 1].bone == bone)
  is_lacking = best.all(it => {
    not wanted.all(place => it[place] is some(piece) and moves[piece - 1].bone == bone)
  })

  if is_last and is_lacking {
    return [" It was the last {bone.name}, and the {creature.nickname} still lacks one."]
  }

  [""]
}

// These players' names have no full stop, so the first one in the remark ends its first sentence.
fn said_against_the_keeper(game: Game) -> Text {
  remark(game, Setup { first: game.first, second: game.second }) else ""
}

test "after each move of a game, the remark names the mover and tells of just the harm done" (
  one: Creature,
  other: Creature,
  picks: [u8; 24],
) {
  whole = wandered(one, other, picks)
  for count in 1..=whole.mount.moves.size {
    game = whole.rewound(count)
    (use, harm) = said_against_the_keeper(game).cut('.')
    name = if count % 2 == 1 { "You" } else { "The Keeper" }
    expect use.starts_with("{name} added a {game.mount.moves[count - 1].bone.name} ")
    expect use.contains(if count % 2 == 1 { one.nickname } else { other.nickname })
    expect slow_harms(game).has(harm else panic("the first sentence has a full stop"))
  }
}

test "a crowded skeleton with 192 best matches gets the warning that the plain search gives" {
  game = played(:goose, :mudlark, [
    put(:thigh, 0, 1), put(:sail, 0, 2), put(:thigh, 0, 0), put(:wishbone, 1, 0), put(:beak, 3, 0),
    put(:shin, 4, 1), put(:thigh, 0, 3), put(:paddle, 6, 0), put(:ribcage, 2, 0), put(:shin, 7, 0),
    put(:shin, 4, 0), put(:paddle, 11, 0), put(:thigh, 9, 2), put(:wing, 10, 0), put(:taper, 9, 1),
    put(:wing, 15, 0), put(:claw, 13, 0), put(:taper, 9, 0), put(:claw, 18, 0),
  ])
  expect best_readings(game, :second).size == 192
  (_, harm) = said_against_the_keeper(game).cut('.')
  expect slow_harms(game).has(harm else panic("the first sentence has a full stop"))
}

test "a bone may be of no use to the curator who added it" {
  expect said([
    put(:thigh, 0, 0), put(:thigh, 0, 1), put(:hoof, 1, 0), put(:shin, 2, 0), put(:claw, 4, 0),
  ]) == "Dr. Cobalt added a claw that the Marsh Periscope has no place for."
}

test "each theory has its own opinion of a bone" {
  game = played(:periscope, :goose, [put(:thigh, 0, 0), put(:shin, 1, 0), put(:claw, 2, 0)])
  readings = Side.all.map(side => reading_of(game, side))
  expect opinions(game, readings, 2, Setup {})
    == "Shin. Marsh Periscope: leg, +1. Dread Goose: leg, +3."
  expect opinions(game, readings, 3, Setup {})
    == "Claw. Marsh Periscope: no place for it. Dread Goose: leg, +3."
}
