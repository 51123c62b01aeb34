import ./helpers { put }

test "a saved game stops at the first move that breaks a rule" {
  moves = [put(:ribcage, 0, 0), put(:ribcage, 0, 1), put(:thigh, 0, 2)]
  expect Record { moves }.game().mount.moves == [put(:ribcage, 0, 0)]
}

test "the shelf keeps the latest 24 games, once each" {
  var shelf = List<Record>()
  for seed in 0..30 { shelve(edit shelf, Record { seed }, none) }
  expect shelf.size == 24 and shelf[0].seed == 29 and shelf[23].seed == 6
  shelve(edit shelf, Record { seed: 27, moves: [put(:thigh, 0, 0)] }, Record { seed: 27 })
  expect shelf.size == 24 and shelf[..4].map(it => it.seed) == [27, 29, 28, 26]
}

test "a beast that's finished twice has one poster, with the later finish's help and count" {
  (plain, marked) = (Record {}, Record { had_help: true, is_rerun: true })
  var shelf: List<Record> = [plain]
  shelve(edit shelf, marked, none)
  expect shelf == [marked]
  shelve(edit shelf, plain, none)
  expect shelf == [plain]
}

test "an ending that had help is replaced like any other" {
  helped = Record { had_help: true }
  var shelf: List<Record> = [helped]
  shelve(edit shelf, Record { seed: 1 }, helped.beast())
  expect shelf == [Record { seed: 1 }]
}
