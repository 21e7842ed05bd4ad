// Which of a backup's files a customer has asked for.
import ./contents { Content }
import ./paths { TreePath }
import ./piece { FileId, Piece, copies }
import ./planner { Item }

// A list of these is always a whole backup, in path order.
pub data BackupFile { path: Text, content: Content }

// Each path names a file or a folder. With no `paths`, the whole backup is wanted. Whatever is
// needed `first` is wanted too.
pub data Selection { paths: List<TreePath>?, first: List<TreePath> }

pub type BadSelection = unknown_path(field: Text, at: Size) | nothing_selected

pub spec fn is_in_path_order(files: [BackupFile]) -> Bool {
  every later in 0..files.size {
    every earlier in 0..later { files[earlier].path < files[later].path }
  }
}

spec fn is_inside(path: [u8], folder: [u8]) -> Bool { (folder + ['/']).is_prefix_of(path) }

// Whether one of the names is the file's path, or a folder above it.
pub spec fn is_named(file: BackupFile, names: [TreePath]) -> Bool {
  any name in names { file.path == name or is_inside(file.path, name) }
}

spec fn all_exist(files: [BackupFile], names: [TreePath]) -> Bool {
  every name in names {
    any file in files { is_named(file, [name]) }
  }
}

pub spec fn Selection.wants(self, file: BackupFile) -> Bool {
  is_named(file, @first) or if @paths is some(paths) { is_named(file, paths) } else { true }
}

// Whether this is a byte of one of the files that are wanted. An empty file has byte 0.
pub spec fn Selection.asks_for(self, files: [BackupFile], id: FileId, byte: Int) -> Bool {
  files.get(id.position) is some(file)
    and @wants(file)
    and file.content.size == id.size
    and 0 <= byte < max(id.size, 1)
}

pub fn Selection.items(self, files: [BackupFile]) -> List<Item> {
  proved require is_in_path_order(files)

  // Each item is all of one of the files, and is urgent just when `first` names that.
  claim if succeeds {
    every item in result {
      files.get(item.piece.file) is some(file)
        and item.piece.is_whole()
        and item.piece.file_size == file.content.size
        and item.path == file.path
        and item.is_first == is_named(file, @first)
    }
  }

  // The items have each byte that's asked for once, and no other.
  claim if succeeds {
    every file: FileId {
      every byte: Int {
        copies(result.map(item => item.piece), file, byte)
          == if @asks_for(files, file, byte) { 1 } else { 0 }
      }
    }
  }

  // It's refused just when a path names nothing, or no file is wanted.
  claim succeeds
    == (all_exist(files, @first)
      and (if @paths is some(paths) { all_exist(files, paths) })
      and any file in files { @wants(file) })

  is_wanted = if @paths is some(paths) {
    mark(files, paths, "paths")
  } else {
    List.filled(files.size, true)
  }

  is_first = needed_first(files, @first)

  var items = List<Item>()
  for at, file in files {
    invariant every other: FileId {
      every byte: Int {
        copies(items.map(item => item.piece), other, byte)
          == if other.position < at and @asks_for(files, other, byte) { 1 } else { 0 }
      }
    }

    invariant items.is_empty() == not any done in files[..at] { @wants(done) }

    if is_wanted[at] or is_first[at] {
      items.push(Item {
        piece: Piece.whole(at, file.content.size),
        path: file.path,
        is_first: is_first[at],
      })
    }
  }

  if items.is_empty() { fail BadSelection.nothing_selected }
  items
}

pub fn needed_first(files: [BackupFile], first: [TreePath]) -> List<Bool> {
  proved require is_in_path_order(files)

  mark(files, first, "first")
}

fn mark(files: [BackupFile], paths: [TreePath], field: Str) -> List<Bool> {
  proved require is_in_path_order(files)
  claim if succeeds {
    result.size == files.size and every at, file in files { result[at] == is_named(file, paths) }
  }

  claim succeeds == all_exist(files, paths)

  var marks = List.filled(files.size, false)
  for at, path in paths {
    invariant marks.size == files.size

    (start, end) = range_inside(files, path)
    if position_of(files, path) is some(file) {
      marks[file] = true
    } else if start == end {
      fail BadSelection.unknown_path(field, at)
    }

    marks[start..end].fill(true)
  }

  marks
}

fn position_of(files: [BackupFile], path: Str) -> Size? {
  proved require is_in_path_order(files)
  claim every at, file in files { (result == at) == (file.path == path) }

  at = files.partition_point(file => file.path < path)
  if at < files.size and files[at].path == path { at } else { none }
}

fn range_inside(files: [BackupFile], folder: Str) -> (Size, Size) {
  proved require is_in_path_order(files)
  claim result.0 <= result.1 <= files.size
  claim every at, file in files { (result.0 <= at < result.1) == is_inside(file.path, folder) }

  (low, high) = (folder + "/", folder + "0")
  prove every file in files { is_inside(file.path, folder) == (low <= file.path < high) } by {
    inside_is_a_range(file.path, folder)
  }

  (files.partition_point(file => file.path < low), files.partition_point(file => file.path < high))
}

// '0' is the byte after '/'.
proof fn inside_is_a_range(path: [u8], folder: [u8]) {
  claim is_inside(path, folder) == (not path.less(folder + ['/']) and path.less(folder + ['0']))

  // The path either differs from the folder within their shared length, or only after it.
  shared = min(path.size, folder.size)
  if path[..shared] == folder[..shared] {
    less_past(path, folder + ['0'], shared)
  } else {
    less_before(path, folder + ['0'], shared)
  }
}
