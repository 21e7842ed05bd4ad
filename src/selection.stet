// Which of a backup's files a customer has asked for.
import ./contents { Content }
import ./paths { TreePath }
import ./piece { FileId, Piece, copies }
import ./planner { Item }

// A list of these is always a whole backup, in path order.
pub data BackupFile { path: Text, content: Content }

// Each path names a file or a folder. With no `paths`, the whole backup is wanted. Whatever is
// needed `first` is wanted too.
pub data Selection { paths: List<TreePath>?, first: List<TreePath> }

pub type BadSelection = unknown_path(field: Text, at: Size) | nothing_selected

pub fn Selection.items(self, files: [BackupFile]) -> List<Item> {
  // Each item is all of one of the files, and no byte is asked for twice.
  claim if succeeds {
    every item in result {
      item.piece.is_whole() and files.get(item.piece.file)?.content.size == item.piece.file_size
    }
  }

  claim if succeeds {
    every file: FileId {
      every byte: Int { copies(result.map(item => item.piece), file, byte) <= 1 }
    }
  }

  is_wanted = if @paths is some(paths) {
    mark(files, paths, "paths")
  } else {
    List.filled(files.size, true)
  }

  is_first = needed_first(files, @first)

  var items = List<Item>()
  for at, file in files {
    invariant every other: FileId {
      every byte: Int {
        copies(items.map(item => item.piece), other, byte)
          <= if other.position < at { 1 } else { 0 }
      }
    }

    if is_wanted[at] or is_first[at] {
      items.push(Item {
        piece: Piece.whole(at, file.content.size),
        path: file.path,
        is_first: is_first[at],
      })
    }
  }

  if items.is_empty() { fail BadSelection.nothing_selected }
  items
}

pub fn needed_first(files: [BackupFile], first: [TreePath]) -> List<Bool> {
  mark(files, first, "first")
}

// Returns, for each file, whether one of the paths names it or a folder above it.
fn mark(files: [BackupFile], paths: [TreePath], field: Str) -> List<Bool> {
  var marks = List.filled(files.size, false)
  for at, path in paths {
    (start, end) = range_of(files, path)
    if start == end { fail BadSelection.unknown_path(field, at) }
    for file in start..end { marks[file] = true }
  }

  marks
}

fn range_of(files: [BackupFile], path: Str) -> (Size, Size) {
  at = files.partition_point(file => file.path < path)
  if at < files.size and files[at].path == path { return (at, at + 1) }

  folder = "{path}/"
  start = files.partition_point(file => file.path < folder)
  (start, start + files[start..].partition_point(file => file.path.starts_with(folder)))
}
