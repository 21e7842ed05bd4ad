import ./contents { Content }
import ./samples { drive }
import ./selection { Selection }

fn files_of(sizes: [Int]) -> List<BackupFile> {
  List.filled_by(sizes.size, at => BackupFile {
    path: "{at}",
    content: Content { id: "", size: sizes[at], sha256: "" },
  })
}

fn layout_of(files: [BackupFile], stock: [Drive]) -> Layout {
  Layout(Selection { paths: none, first: [] }.items(files), stock)
}

fn Layout.statuses(self) -> Text {
  @drives.map(each_drive => "{each_drive.load.drive.serial} {each_drive.status.name}").join(", ")
}

test "only the failed drive is planned again, even onto smaller drives" {
  files = files_of([7000, 4000, 1000])
  var layout = layout_of(files, [drive("A", 10_000), drive("B", 10_000)])
  layout.report(0, :passed)
  layout.report(1, :failed)
  expect layout.replace_failed(files, [false; 3], [drive("C", 4000)]) fails :not_enough_drives
  expect layout.progress() == :needs_drives

  layout.replace_failed(files, [false, false, true], [drive("C", 4000), drive("D", 4000)])
  expect layout.statuses() == "A verified, B replaced, C copying, D copying"
  expect layout.drives[2].is_needed_first and layout.drives[2].load.pieces == [Piece.whole(2, 1000)]

  layout.report(2, :passed)
  expect layout.progress() == :in_progress
  layout.report(3, :passed)
  expect layout.progress() == :ready
}

test "a verified drive may fail, and a failed one never passes" {
  files = files_of([1])
  var layout = layout_of(files, [drive("A", 1000)])
  layout.report(0, :passed)
  layout.report(0, :failed)
  expect layout.report(0, :passed) fails AlreadyFailed {}
  layout.replace_failed(files, [false], [drive("B", 1000)])
  layout.report(0, :failed)
  expect layout.report(0, :passed) fails AlreadyFailed {}
  expect layout.statuses() == "A replaced, B copying"
}

test "a split file is made whole again if the replacement can hold it" {
  files = files_of([9000])
  var layout = layout_of(files, [drive("A", 50_000, max_file_size: 4000)])
  expect layout.drives[0].load.pieces.size == 3
  layout.report(0, :failed)
  layout.replace_failed(files, [false], [drive("B", 50_000, max_file_size: 4000), drive("C", 9000)])
  expect layout.drives[1].load.pieces == [Piece.whole(0, 9000)]
}
