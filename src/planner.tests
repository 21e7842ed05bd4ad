import ./samples { SampleDrive, SampleSize, drive, stock_of }

fn whole_files(sizes: [Int]) -> List<Piece> {
  List.filled_by(sizes.size, file => Piece.whole(file, sizes[file]))
}

// Describes a plan as in "A: 600 400, B: 500".
fn lengths(sizes: [Int], stock: [Drive]) -> Text {
  plan(whole_files(sizes), stock)
    .map(load => "{load.drive.serial}: {load.pieces.map(piece => "{piece.length()}").join(" ")}")
    .join(", ")
}

test "rounding decides how many drives it takes" {
  stock = [drive("A", 2000), drive("B", 2000)]
  expect lengths([1000, 1000], stock) == "A: 1000 1000"
  expect lengths([1001, 1], stock) == "A: 1001, B: 1"
}

test "a file is split if it's over every drive's limit or capacity" {
  expect lengths([9000], [drive("A", 50_000, max_file_size: 4000)]) == "A: 4000 4000 1000"
  expect lengths([12_000], [drive("A", 10_000), drive("B", 10_000)]) == "A: 7000, B: 5000"
}

test "a file that one drive could hold is never split, even to make a restore fit" {
  expect lengths([9000], [drive("A", 50_000, max_file_size: 4000), drive("B", 9000)]) == "B: 9000"
  expect lengths(
    [60_000, 60_000, 60_000],
    [drive("A", 100_000), drive("B", 100_000)],
  ) fails :not_enough_drives
}

expect lengths([0], []) fails :not_enough_drives
expect lengths([1 << 40], [drive("A", 1 << 50, max_file_size: 4000)]) fails :too_many_parts

test "a plan is found whenever there's a drive for each file" (
  sizes: List<SampleSize>,
  others: List<SampleDrive>,
) {
  var stock = stock_of(others)
  for at, _ in sizes { stock.push(drive("spare{at}", 21_000)) }
  loads = plan(whole_files(sizes.map(size => size.bytes())), stock)
  expect loads.all(load => not load.pieces.is_empty())
}
