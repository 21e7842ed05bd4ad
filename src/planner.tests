import ./samples { SampleDrive, SampleSize, drive, stock_of }

fn whole_files(sizes: [Int]) -> List<Item> {
  List.filled_by(sizes.size, file => Item {
    piece: Piece.whole(file, sizes[file]),
    path: "a",
    is_first: false,
  })
}

// Describes a plan as in "A: 600 400, B: 500".
fn lengths(sizes: [Int], stock: [Drive]) -> Text {
  plan(whole_files(sizes), stock)
    .map(load => "{load.drive.serial}: {load.pieces.map(piece => "{piece.length()}").join(" ")}")
    .join(", ")
}

test "rounding decides how many drives it takes" {
  stock = [drive("A", 2000), drive("B", 2000)]
  expect lengths([1000, 1000], stock) == "A: 1000 1000"
  expect lengths([1001, 1], stock) == "A: 1001, B: 1"
}

test "a file is split if it's over every drive's limit or capacity" {
  expect lengths([9000], [drive("A", 50_000, max_file_size: 4000)]) == "A: 4000 4000 1000"
  expect lengths([12_000], [drive("A", 10_000), drive("B", 10_000)]) == "A: 7000, B: 5000"
}

test "a file that one drive could hold is never split, even to make a restore fit" {
  expect lengths([9000], [drive("A", 50_000, max_file_size: 4000), drive("B", 9000)]) == "B: 9000"
  expect lengths(
    [60_000, 60_000, 60_000],
    [drive("A", 100_000), drive("B", 100_000)],
  ) fails :not_enough_drives
}

test "a part of a file that one drive could hold is only cut again if it has to be" {
  part = Item { piece: Piece { ..Piece.whole(0, 9000), end: 8000 }, path: "a", is_first: false }
  (capacity, parts) = each((50_000, 1), (11_000, 1), (10_999, 2))
  loads = plan([part], [drive("A", 20_000, max_file_size: 4000), drive("B", capacity)])
  expect loads.map(load => load.pieces.size) == [parts]
}

expect lengths([0], []) fails :not_enough_drives
expect lengths([1 << 40], [drive("A", 1 << 50, max_file_size: 4000)]) fails :too_many_parts

test "a plan is found whenever there's a drive for each file" (
  sizes: List<SampleSize>,
  others: List<SampleDrive>,
) {
  var stock = stock_of(others)
  for at, _ in sizes { stock.push(drive("spare{at}", 21_000)) }
  loads = plan(whole_files(sizes.map(size => size.bytes())), stock)
  expect loads.all(load => not load.pieces.is_empty())
}

test "a stock that has a plan has room in total" (
  sizes: List<SampleSize>,
  drives: List<SampleDrive>,
) {
  items = whole_files(sizes.map(size => size.bytes()))
  loads = plan(items, stock_of(drives)) catch _ { return }
  filled = loads.map(load => Drive { ..load.drive, capacity: max(load.used, 1) })
  expect has_room_in_total(items, filled)
}

expect not has_room_in_total(whole_files([1, 1, 1]), [drive("A", 1999), drive("B", 1999)])

test "earlier files, whole or split, leave the room that's reserved for a later one" {
  stock = [drive("A", 20_000), drive("B", 15_000), drive("C", 15_000)]
  items = whole_files([each(5000, 21_000), 16_000])
  guide = Job { items, stock }.guide(:by_folder)
  expect pack(guide, keeps_groups: true) fails :not_enough_drives

  reservations = [Reservation { drive: 0, start: 1, bytes: 16_000 }]
  last = pack(guide, keeps_groups: true, reservations).last() else panic("it has a drive")
  expect last.drive.serial == "A" and last.pieces == [Piece.whole(1, 16_000)]
}

// Describes a plan as in "A: a/1 a/2, B: b/1". A path that ends in "!" is needed first.
fn places(files: [(Str, Int)], stock: [Drive]) -> Text {
  items = List.filled_by(files.size, file => {
    (path, size) = files[file]
    Item { piece: Piece.whole(file, size), path, is_first: path.ends_with("!") }
  })

  plan(items, stock)
    .map(load => "{load.drive.serial}: {load.pieces.map(piece => files[piece.file].0).join(" ")}")
    .join(", ")
}

fn equal_drives(count: Int) -> List<Drive> {
  ["A", "B", "C"][..count].map(serial => drive(serial, 10_000))
}

test "a folder starts a new drive sooner than be divided" {
  expect places([("a/1", 6000), ("b/1", 3000), ("b/2", 3000)], equal_drives(3))
    == "A: a/1, B: b/1 b/2"
}

test "a folder that's too large keeps its own files together, and each subfolder" {
  files = [("p/1", 3000), ("p/x/1", 3000), ("p/x/y/1", 3000), ("p/z", 3000)]
  expect places(files, equal_drives(3)) == "A: p/1 p/z, B: p/x/1 p/x/y/1"
}

test "what's needed first goes on the first drive" {
  files = [("a/1", 8000), ("b/1!", 4000), ("c/1", 1000), ("c/2!", 4000)]
  expect places(files, equal_drives(3)) == "A: b/1! c/2!, B: a/1 c/1"
}

test "the last drive is the smallest that will do" {
  stock = [drive("S", 3000), drive("M", 5000), drive("L", 10_000), drive("K", 10_000)]
  expect places([("a/1", 9000), ("b/1", 4000)], stock) == "L: a/1, M: b/1"
}

test "a folder is divided when there's no drive left for it" {
  files = [("a/1", 7000), ("b/1", 7000), ("c/1", 3000), ("c/2", 3000)]
  expect places(files, equal_drives(2)) == "A: a/1 c/2, B: b/1 c/1"
}

test "small files don't take the only drive that a large one can go on" {
  stock = [drive("A", 10_000), drive("B", 9000, max_file_size: 4000)]
  files = [("a/1", 1000), ("a/2", 1000), ("b/1", 9000)]
  expect places(files, stock) == "A: b/1, B: a/1 a/2"
}

test "fitting at all matters more than what's needed first" {
  files = [("a!", 4000), ("b!", 4000), ("c", 6000), ("d", 6000)]
  expect places(files, equal_drives(2)) == "A: c a!, B: d b!"
}

type Folder = Int where 0 <= it < 6
const folders: List<Text> = ["", "a/", "a/b/", "a/b/c/", "a.b/", "ab/"]

test "with drives to spare, any folder that fits on one is on one" (
  files: List<(Folder, SampleSize)>,
) {
  items = List.filled_by(files.size, file => {
    Item {
      piece: Piece.whole(file, files[file].1.bytes()),
      path: folders[files[file].0],
      is_first: false,
    }
  })

  loads = plan(items, List.filled_by(items.size, at => drive("D{at}", 30_000, block_size: 1)))
  for folder in folders {
    inside = items.filter(item => item.path.starts_with(folder))
    if inside.sum(item => Int(item.piece.length())) <= 30_000 {
      expect loads.count(load => inside.any(item => load.pieces.has(item.piece))) <= 1
    }
  }
}
