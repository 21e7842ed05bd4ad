// Returns the paths that are selected, with "!" after those that are needed first.
fn selected(paths: List<TreePath>?, first: List<TreePath> = []) -> Text {
  files = ["a b", "a.txt", "a/1", "a/b/2", "ab/3"].map(path => BackupFile {
    path,
    content: Content { id: "", size: 1, sha256: "" },
  })

  selection = Selection { paths, first }
  selection.items(files).map(item => item.path + if item.is_first { "!" } else { "" }).join(",")
}

expect selected(none, ["a/b"]) == "a b,a.txt,a/1,a/b/2!,ab/3"

test "a folder doesn't include names that only begin like it" {
  expect selected(some(["a"])) == "a/1,a/b/2"
}

test "a file is selected once, however often it's named" {
  expect selected(some(["a/1", "a", "a/1"]), ["ab/3", "ab"]) == "a/1,a/b/2,ab/3!"
}

test "a path that names nothing is refused" {
  expect selected(some(["a", "a/2"])) fails :unknown_path("paths", 1)
  expect selected(none, ["z"]) fails :unknown_path("first", 0)
  expect selected(some([])) fails :nothing_selected
}
