fn empty_load() -> Load {
  Load(Drive { serial: "A", capacity: 12_500, block_size: 1000, max_file_size: 4500 })
}

test "each file is rounded up to whole blocks" {
  var load = empty_load()
  for file in 0..12 {
    expect load.add(Piece.whole(file, 1), may_split: false) is none
  }

  expect load.used == 12_000
  expect not load.accepts(Piece.whole(12, 1), may_split: true)
  expect load.accepts(Piece.whole(12, 0), may_split: false)
}

test "a part stops at the file limit or the last block, and leaves room for its instructions" {
  var load = empty_load()
  file = Piece.whole(0, 20_000)
  expect not load.accepts(file, may_split: false)
  expect load.add(file, may_split: true) == Piece { ..file, start: 4500 }
  expect load.used == 5000 + 3000
  expect load.add(Piece { ..file, start: 4500 }, may_split: true) == Piece { ..file, start: 5500 }
  expect load.used == 12_000
}

test "neither a file nor a part takes room that's reserved" {
  var load = empty_load()
  file = Piece.whole(0, 4001)
  expect load.accepts(file, may_split: false, reserved: 7500)
  expect not load.accepts(file, may_split: false, reserved: 7501)
  expect load.add(file, may_split: true, reserved: 7501) == Piece { ..file, start: 1000 }
}
