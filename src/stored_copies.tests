// Finds the server's copies of uploaded files on the simulated disk, and spoils or mends them.
import server/scenarios

// Where the server keeps its copies, in the order that they were uploaded.
pub fn stored_names() -> List<Text> {
  var names = List<Text>()
  scenarios.main_host().edit_disk(disk => {
    names = disk.files.keys().filter(name => name.contains("contents/")).sorted()
  })

  names
}

// Uploads count from 0.
pub fn stored_name(upload: Size) -> Text { stored_names()[upload] }

pub type Damage = changed(at: Size) | missing | unreadable | short | long

pub fn damage(name: Str, how: Damage) {
  scenarios.main_host().edit_disk(disk => {
    edit bytes = disk.files.get(name) else panic("it's stored")
    match how {
      // An empty file has no byte to change or lose, so it gains one.
      :changed(_) | :short if bytes.is_empty() => bytes.push(0)
      :changed(at) => bytes[at % bytes.size] ^= 1
      :missing => _ = disk.files.swap_remove(name)
      :unreadable => disk.denied.push(name)
      :short => _ = bytes.pop()
      :long => bytes.push(0)
    }
  })
}

pub fn mend(name: Str, bytes: [u8]) {
  scenarios.main_host().edit_disk(disk => disk.files[name] = bytes)
}
