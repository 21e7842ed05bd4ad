// Paths inside a customer's folder tree. Technicians unpack these onto their own machines, so a
// path must never lead outside the folder that it's unpacked in.

pub const max_path_bytes = 1024
const max_name_bytes = 255

pub type TreePath = Text
  where it.size <= max_path_bytes and is_path(it),
    "must be a relative path of up to 1024 bytes, with no backslash or control character"

fn is_path(text: Str) -> Bool {
  text.bytes.all(byte => byte >= ' ' and byte != 127 and byte != '\\')
    and text.split('/')
      .all(name => 1 <= name.size <= max_name_bytes and name != "." and name != "..")
}

// The folder that a file is in, with its final slash. It's "" for the top of the tree.
pub fn folder_of(path: Str) -> Str {
  if path.find_last('/') is some(at) { path[..at + 1] } else { "" }
}

expect folder_of("a/b/c") == "a/b/" and folder_of("c") == ""
expect TreePath.of("photos/2026/Zoë's cat...jpg") is not none
expect TreePath.of("a".repeat(255)) is not none

test "a path that could escape its folder, or that a drive can't store, is refused" {
  expect TreePath.of(each("", "/a", "a/", "a//b", ".", "a/../b", "..\\a", "a\nb")) is none
  expect TreePath.of("a".repeat(256)) is none
  expect TreePath.of("a/".repeat(512) + "a") is none
}
