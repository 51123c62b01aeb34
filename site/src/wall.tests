import ./helpers { put }

test "the wall keeps the latest 24 games, once each" {
  var wall = List<Record>()
  for seed in 0..30 { hang(edit wall, Record { seed }, none) }
  expect wall.size == 24 and wall[0].seed == 29 and wall[23].seed == 6
  hang(edit wall, Record { seed: 27, moves: [put(:thigh, 0, 0)] }, Record { seed: 27 }.beast_id())
  expect wall.size == 24 and wall[..4].map(it => it.seed) == [27, 29, 28, 26]
}

test "a beast that's finished twice has one poster, with the later finish's help and count" {
  (plain, marked) = (Record {}, Record { had_help: true, is_uncounted: true })
  var wall: List<Record> = [plain]
  hang(edit wall, marked, none)
  expect wall == [marked]
  hang(edit wall, plain, none)
  expect wall == [plain]
}

test "an ending that had help is replaced like any other" {
  helped = Record { had_help: true }
  var wall: List<Record> = [helped]
  hang(edit wall, Record { seed: 1 }, helped.beast_id())
  expect wall == [Record { seed: 1 }]
}
