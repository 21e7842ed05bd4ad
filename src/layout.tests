import random { Rng }
import ./contents { Content }
import ./paths { TreePath }
import ./samples { drive }
import ./selection { Selection, needed_first }

fn files_of(sizes: [Int]) -> List<BackupFile> {
  List.filled_by(sizes.size, at => BackupFile {
    path: "{at}",
    content: Content { id: "", size: sizes[at], sha256: "" },
  })
}

fn layout_of(files: [BackupFile], stock: [Drive], first: List<TreePath> = []) -> Layout {
  Layout(Selection { paths: none, first }.items(files), stock)
}

fn Layout.statuses(self) -> Text {
  @drives.map(each_drive => "{each_drive.load.drive.serial} {each_drive.status.name}").join(", ")
}

test "only the failed drive is planned again, even onto smaller drives" {
  files = files_of([7000, 4000, 1000])
  var layout = layout_of(files, [drive("A", 10_000), drive("B", 10_000)])
  layout.report(0, :passed)
  layout.report(1, :failed)
  expect layout.replace_failed(files, [false; 3], [drive("C", 4000)]) fails :not_enough_drives
  expect layout.progress() == :needs_drives

  layout.replace_failed(files, [false, false, true], [drive("C", 4000), drive("D", 4000)])
  expect layout.statuses() == "A verified, B replaced, C copying, D copying"
  expect layout.drives[2].is_needed_first and layout.drives[2].load.pieces == [Piece.whole(2, 1000)]

  layout.report(2, :passed)
  expect layout.progress() == :in_progress
  layout.report(3, :passed)
  expect layout.progress() == :ready
}

test "a verified drive may fail, and a failed one never passes" {
  files = files_of([1])
  var layout = layout_of(files, [drive("A", 1000)])
  layout.report(0, :passed)
  layout.report(0, :failed)
  expect layout.report(0, :passed) fails AlreadyFailed {}
  layout.replace_failed(files, [false], [drive("B", 1000)])
  layout.report(0, :failed)
  expect layout.report(0, :passed) fails AlreadyFailed {}
  expect layout.statuses() == "A replaced, B copying"
}

test "a split file is made whole again if the replacement can hold it" {
  files = files_of([9000])
  var layout = layout_of(files, [drive("A", 50_000, max_file_size: 4000)])
  expect layout.drives[0].load.pieces.size == 3
  layout.report(0, :failed)
  layout.replace_failed(files, [false], [drive("B", 50_000, max_file_size: 4000), drive("C", 9000)])
  expect layout.drives[1].load.pieces == [Piece.whole(0, 9000)]
}

test "a failed drive's part is replaced by drives that could only just hold its file" {
  files = files_of([20_000])
  var layout = layout_of(files, [drive("A", 23_000, max_file_size: 19_000), drive("B", 10_000)])
  layout.report(1, :passed)
  layout.report(0, :failed)

  // With its instructions, the part of 19,000 bytes takes more room than the file would.
  stock = List.filled_by(20, at => drive("N{at}", 20_000))
  expect layout.replace_failed(files, [false], stock) succeeds
  expect layout.statuses() == "A replaced, B verified, N0 copying, N1 copying"
}

fn named_files(files: [(Str, Int)], top: Str = "") -> List<BackupFile> {
  files.sorted().map(((path, size)) => {
    BackupFile { path: top + path, content: Content { id: "", size, sha256: "" } }
  })
}

const laptop: List<(Str, Int)> = [
  ("work/tax", 20_000),
  ("work/letter", 5000),
  ("photos/a", 30_000),
  ("photos/b", 10_000),
  ("music/a", 25_000),
  ("music/b", 8000),
]

fn small_drives_and_big() -> List<Drive> {
  List.filled_by(6, at => drive("S{at + 1}", 60_000)) + [drive("BIG", 100_000)]
}

// Lists the folders on each active drive, as in "1 A!: a/ b/, 2 B: c/". A "!" is `needed_first`.
fn Layout.folders(self, files: [BackupFile]) -> Text {
  var lines = List<Text>()
  for at, assigned in @drives {
    if assigned.status is :replaced { continue }
    held = Set.of(assigned.load.pieces.map(piece => paths.folder_of(files[piece.file].path)))
    mark = if assigned.is_needed_first { "!" } else { "" }
    lines.push("{at + 1} {assigned.load.drive.serial}{mark}: {held.keys().sorted().join(" ")}")
  }

  lines.join(", ")
}

test "a file that needs the one large drive scatters no folder, and delays nothing urgent" {
  top = each("", "home/")
  files = named_files(laptop + [("vm/disk", 90_000)], top)
  expect layout_of(files, small_drives_and_big(), first: ["{top}work"]).folders(files)
    == "1 S1!: {top}music/ {top}work/, 2 S2: {top}photos/, 3 BIG: {top}vm/"
}

test "a file that needs the one large drive scatters no folder when nothing is urgent" {
  files = named_files(laptop + [("vm/disk", 90_000)])
  expect layout_of(files, small_drives_and_big()).folders(files)
    == "1 S1: music/ work/, 2 S2: photos/, 3 BIG: vm/"
}

test "a file that needs the one drive with no file limit scatters no folder" {
  files = named_files(laptop + [("vm/disk", 50_000)])
  limited = List.filled_by(6, at => drive("F{at + 1}", 60_000, max_file_size: 40_000))
  expect layout_of(files, limited + [drive("EX", 61_000)], first: ["work"]).folders(files)
    == "1 F1!: music/ work/, 2 F2: photos/, 3 EX: vm/"
}

test "a failed drive's replacements keep folders together, with what's urgent first" {
  files = named_files(laptop + [("vm/disk", 90_000)])
  var layout = layout_of(files, [drive("ALL", 200_000)], first: ["work"])
  layout.report(0, :failed)
  layout.replace_failed(files, needed_first(files, ["work"]), small_drives_and_big())
  expect layout.folders(files) == "2 S1!: music/ work/, 3 S2: photos/, 4 BIG: vm/"
}

test "the urgent drive is first when there's none to spare" {
  files = named_files([("vm/disk", 90_000), ("work/tax", 20_000)])
  stock = [drive("BIG", 100_000), drive("S1", 60_000)]
  expect layout_of(files, stock, first: ["work"]).folders(files) == "1 S1!: work/, 2 BIG: vm/"
}

test "a folder that needs the large drive gets it, though there are more folders than drives" {
  small = ["a/1", "b/1", "c/1", "d/1", "e/1", "f/1", "g/1"].map(path => (path, 5000))
  files = named_files(small + [("photos/1", 49_000), ("photos/2", 49_000)])
  expect layout_of(files, small_drives_and_big()).folders(files)
    == "1 S1: a/ b/ c/ d/ e/ f/ g/, 2 BIG: photos/"
}

test "a folder gives up the large drive to a file, and is divided between its subfolders" {
  films = ["films/x/1", "films/x/2", "films/y/1", "films/y/2"].map(path => (path, 24_000))
  files = named_files(laptop + films + [("vm/disk", 90_000)])
  expect layout_of(files, small_drives_and_big(), first: ["work"]).folders(files)
    == "1 S1!: music/ work/, 2 S2: films/x/, 3 S3: films/y/, 4 S4: photos/, 5 BIG: vm/"
}

test "files that have to share the one drive that takes them divide only their own folders" {
  videos = [("u/raw", 45_000), ("u/notes", 30_000), ("v/raw", 45_000), ("v/notes", 30_000)]
  files = named_files(laptop + videos)
  limited = List.filled_by(4, at => drive("F{at + 1}", 60_000, max_file_size: 40_000))
  expect layout_of(files, limited + [drive("EX", 100_000)], first: ["work"]).folders(files)
    == "1 F1!: music/ work/, 2 F2: photos/, 3 F3: u/ v/, 4 EX: u/ v/"
}

test "an urgent file that's split goes on as few drives as it can" {
  files = named_files([("iso/all", 110_000), ("vm/disk", 90_000)])
  expect layout_of(files, small_drives_and_big(), first: ["iso"]).folders(files)
    == "1 S1!: iso/, 2 S2!: iso/, 3 BIG: vm/"
}

test "a folder takes a larger drive, to leave another the only one whose blocks suit it" {
  odd_sizes = ["c/1", "c/2", "c/3"].map(path => (path, 4100))
  files = named_files(odd_sizes + [("a/1", 5000), ("b/1", 8000), ("b/2", 8000)])
  stock = [drive("COARSE", 16_384, block_size: 4096), drive("FINE", 16_000), drive("S", 5000)]
  expect layout_of(files, stock).folders(files) == "1 S: a/, 2 COARSE: b/, 3 FINE: c/"
}

// A backup with folders up to three deep, and a mark for each file that's needed first.
data Sample { files: List<BackupFile>, is_first: List<Bool> }

// Most files are small, and a few have up to `largest` bytes.
fn Sample.draw(edit rng: Rng, most_files: Int, top_folders: Int, largest: Int) -> Sample {
  var sizes = List<(Text, Int)>()
  for file in 0..=rng.below(most_files) {
    var folder = ""
    for level in 0..rng.below(4) {
      folder.add("{rng.below(if level == 0 { top_folders } else { 2 })}/")
    }

    sizes.push(("{folder}f{file}", rng.below(if rng.below(8) == 0 { largest } else { 15_000 })))
  }

  files = named_files(sizes.map(((path, size)) => (path[..], size)))
  urgent_tenths = rng.below(4)
  Sample { files, is_first: files.map(_ => rng.below(10) < urgent_tenths) }
}

fn Sample.layout(self, stock: [Drive]) -> Layout {
  urgent = @files_where(file => @is_first[file])
  layout_of(@files, stock, first: urgent.filter_map(file => TreePath.of(@files[file].path)))
}

fn Sample.files_where(self, is_wanted: fn(Int) -> Bool) -> List<Int> {
  List.filled_by(@files.size, file => Int(file)).filter(is_wanted)
}

// The urgent files, and the remaining files of each folder that's `depth` levels down. The files
// that are directly in a folder above those are a group too.
fn Sample.groups(self, depth: Int) -> List<List<Int>> {
  @files_where(_ => true)
    .group_by(file => {
      if @is_first[file] { return "urgent" }
      names = @files[file].path.split('/').list()
      names.first_items(min(depth, names.size - 1)).join("/")
    })
    .values()
}

fn Sample.space_for(self, group: [Int], block_size: Int) -> Int {
  group.sum(file => @files[file].content.size.round_up(block_size))
}

fn Sample.largest_in(self, group: [Int]) -> Int {
  group.map(file => @files[file].content.size).max() else panic("a group has a file")
}

fn Layout.drives_with(self, group: [Int]) -> Int {
  @drives.count(assigned => assigned.load.pieces.any(piece => group.has(piece.file)))
}

test "groups that could each have a drive to themselves are never divided" (seed: u64) {
  var rng = random.new(seed)
  for round in 0..30 {
    depth = 1 + round % 3
    sample = Sample.draw(edit rng, most_files: 20, top_folders: 4, largest: 100_000)
    var stock = List.filled_by(rng.below(3), at => drive("other{at}", 1 + rng.below(200_000)))
    for at, group in sample.groups(depth) {
      block_size = [1, 1000, 4096][rng.below(3)]
      capacity = sample.space_for(group, block_size) + [0, 1, 30_000][rng.below(3)]
      limit = [max(sample.largest_in(group), 2048), 1 << 40][rng.below(2)]
      stock.push(drive("D{at}", max(capacity, 1), block_size, limit))
    }

    rng.shuffle(edit stock)
    layout = sample.layout(stock)
    for group in sample.groups(depth) { expect layout.drives_with(group) == 1 }
  }
}

test "with drives to spare, nothing is divided that one of them could hold" (seed: u64) {
  var rng = random.new(seed)
  sample = Sample.draw(edit rng, most_files: 60, top_folders: 30, largest: 130_000)

  // A file of over 40,000 bytes needs a large drive, and one of over 100,000 is split.
  sizes = sample.files.map(file => file.content.size)
  large =
    List.filled_by(sizes.count(size => 40_000 < size <= 100_000), at => drive("L{at}", 100_000))
  small =
    List.filled_by(sizes.sum() / 30_000 + 3, at => drive("S{at}", 60_000, max_file_size: 40_000))
  layout = sample.layout(large + small)
  expect small.any(spare => layout.drives.all(assigned => assigned.load.drive != spare))
  for group in [1, 2, 3].flat_map(depth => sample.groups(depth)) {
    if sample.largest_in(group) <= 40_000 and sample.space_for(group, 1000) <= 60_000 {
      expect layout.drives_with(group) == 1
    }
  }
}

// These fill two drives exactly when they're taken in order, but not when the largest go first.
fn tight_backup(names: [Str; 6]) -> List<BackupFile> {
  sizes = [5000, 3000, 2000, 4000, 3000, 3000]
  named_files(List.filled_by(6, at => (names[at], sizes[at])))
}

test "a restore that just fits isn't refused for its urgent files or its folders" {
  stock = [drive("A", 10_000), drive("B", 10_000)]
  flat = tight_backup(["a", "b", "c", "d", "e", "f"])
  expect layout_of(flat, stock).folders(flat) == "1 A: , 2 B: "
  expect layout_of(flat, stock, first: ["a", "d"]).folders(flat) == "1 A!: , 2 B!: "

  nested = tight_backup(["a", "b/1", "b/2", "d", "e/1", "e/2"])
  expect layout_of(nested, stock).folders(nested) == "1 A:  b/, 2 B:  e/"
}

test "files that only just fit the large drives scatter no other folder" {
  large = [("a/big", 34_000), ("c/b/big", 28_000), ("c/urgent", 38_000), ("top", 23_000)]
  small = [("a/b/1", 5000), ("b/1", 1000), ("b/2", 1000), ("c/a/1", 13_000), ("note", 6000)]
  files = named_files(large[..] + small)
  limited = List.filled_by(8, at => drive("F{at + 1}", 41_000, max_file_size: 20_000))
  stock = limited + [drive("M", 47_000), drive("L", 94_000, block_size: 4000)]
  layout = layout_of(files, stock, first: ["c/urgent"])
  expect layout.folders(files).count(" b/") == 1
}

// A drive for each few files of at least `smallest` bytes, with little or no room to spare.
fn Sample.tight_stock(self, edit rng: Rng, smallest: Int = 0) -> List<Drive> {
  var stock = List<Drive>()
  block_size = [1, 1000, 4096][rng.below(3)]
  for group in @files_where(file => @files[file].content.size >= smallest)
      .chunks(2 + rng.below(3)) {
    capacity = @space_for(group, block_size) + [0, 0, 2000][rng.below(3)]
    stock.push(drive("D{stock.size}", max(capacity, 1), block_size))
  }

  stock
}

fn Sample.without_folders(self) -> Sample {
  files = List.filled_by(@files.size, at => BackupFile { ..@files[at], path: at.zero_pad(3) })
  Sample { ..self, files }
}

fn Sample.is_planned(self, stock: [Drive]) -> Bool {
  _ = @layout(stock) catch _ { return false }
  true
}

test "what's planned with no folders or nothing urgent is planned with them too" (seed: u64) {
  var rng = random.new(seed)
  for _ in 0..30 {
    sample = Sample.draw(edit rng, most_files: 10, top_folders: 3, largest: 15_000)
    stock = sample.tight_stock(edit rng)
    unhurried = Sample { ..sample, is_first: sample.files.map(_ => false) }
    if unhurried.is_planned(stock) or sample.without_folders().is_planned(stock) {
      expect sample.is_planned(stock)

      var layout = sample.layout([drive("ALL", 1_000_000)])
      layout.report(0, :failed)
      expect layout.replace_failed(sample.files, sample.is_first, stock) succeeds
    }
  }
}

test "however tight the large drives, what a spare small one could hold isn't divided" (seed: u64) {
  var rng = random.new(seed)
  small = List.filled_by(30, at => drive("S{at}", 60_000, max_file_size: 15_000))
  for round in 0..30 {
    var sample = Sample.draw(edit rng, most_files: 60, top_folders: 12, largest: 100_000)
    if round % 2 == 0 {
      sample.files.append(named_files([("too large for any drive", 420_000)]))
      sample.is_first.push(rng.below(4) == 0)
    }

    layout = sample.layout(sample.tight_stock(edit rng, smallest: 15_001) + small) catch _ {
      continue
    }

    expect small.any(spare => layout.drives.all(assigned => assigned.load.drive != spare))
    for group in [1, 2, 3].flat_map(depth => sample.groups(depth)) {
      if sample.largest_in(group) <= 15_000 and sample.space_for(group, 1000) <= 60_000 {
        expect layout.drives_with(group) == 1
      }
    }
  }
}

test "a failed drive is replaced if the stock has one like it" (seed: u64) {
  var rng = random.new(seed)
  for _ in 0..30 {
    sample = Sample.draw(edit rng, most_files: 20, top_folders: 3, largest: 100_000)
    (block_size, limit) = ([1, 1000, 4096][rng.below(3)], [10_000, 1 << 40][rng.below(2)])
    var layout = sample.layout(List.filled_by(100, at => drive("D{at}", 50_000, block_size, limit)))
    layout.report(rng.below(layout.drives.size), :failed)

    var stock = List.filled_by(rng.below(3), at => {
      file = sample.files[rng.below(sample.files.size)]
      drive("other{at}", file.content.size + 1 + rng.below(3000))
    })

    // A file that can be made whole again has to be, so the like drive may not take it in parts.
    must_be_whole = joined(failed_pieces(layout.drives))
      .filter(piece => piece.is_whole() and stock.any(other => other.can_hold(piece.file_size)))
    if must_be_whole.any(piece => piece.file_size > limit) { continue }

    stock.push(drive("like", 50_000, block_size, limit))
    expect layout.replace_failed(sample.files, sample.is_first, stock) succeeds
  }
}
