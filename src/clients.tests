// The people and the requests that the scenes share.
import json
import server/scenarios { Reply, TestClient, anonymous, as_user }

fn enter(route: Str, name: Str) -> TestClient {
  as_user(name).with_login(anonymous().post(route, "name={name}&password={name}+password", :form))
}

pub fn sign_up(name: Str) -> TestClient { enter("/join", name) }
pub fn log_in(name: Str) -> TestClient { enter("/login", name) }

// Returns the new backup's id.
pub fn new_backup(customer: TestClient) -> Text {
  customer.post("/backups", "\{\"name\":\"{customer.name}'s laptop\"}").text_at("id")
}

pub fn put_file(customer: TestClient, backup: Str, path: Str, bytes: [u8]) -> Reply {
  customer.call_with_bytes("PUT", "/backups/{backup}/files/{path}", bytes)
}

pub fn add_drive(
  technician: TestClient,
  serial: Str,
  capacity: Int,
  block_size: Int = 1000,
  max_file_size: Int = 1 << 40,
) -> Reply {
  body = json.object()
    .put("serial", serial)
    .put("capacity", capacity)
    .put("block_size", block_size)
    .put("max_file_size", max_file_size)
  technician.post("/drives", body.finish())
}

// Where each drive in the inventory is: "stock", "used", "used ann" or "ann". A used one shows a
// `restore`, and the name is who it's `out_with`.
pub fn drive_places(technician: TestClient) -> Map<Text, Text> {
  page = json.parse(technician.get("/drives").body)
  var places = Map<Text, Text>()
  for drive in page.at("items").items() {
    serial = drive.at("serial").text()
    places[serial] = match (drive.at("restore").opt_text(), drive.at("out_with").opt_text()) {
      (none, none) => "stock"
      (some(_), none) => "used"
      (some(_), some(name)) => "used {name}"
      (none, some(name)) => name
    }
  }

  places
}

// Bytes that differ from file to file, and don't repeat within one.
pub fn sample_bytes(path: Str, size: Int) -> List<u8> {
  var bytes = List<u8>()
  while bytes.size < size { bytes.extend("{path}@{bytes.size} ") }
  bytes.truncate(size)
  bytes
}

// Uploads files with these paths and sizes, and returns the backup's id.
pub fn backup_of(customer: TestClient, files: [(Str, Int)]) -> Text {
  id = new_backup(customer)
  for (path, size) in files {
    expect put_file(customer, id, path, sample_bytes(path, size)).status() == 201
  }

  id
}

pub fn request_restore(customer: TestClient, backup: Str, first: List<Text> = []) -> Reply {
  customer.post("/restores", json.object().put("backup", backup).put("first", first).finish())
}

pub fn verify(technician: TestClient, restore: Str, number: Int, verdict: Str) -> Reply {
  technician.post(
    "/restores/{restore}/drives/{number}/verification",
    json.object().put("result", verdict).finish(),
  )
}

pub fn put_address(customer: TestClient, restore: Str, address: Str) -> Reply {
  customer.put("/restores/{restore}/address", json.object().put("address", address).finish())
}

pub fn post_parcel(
  technician: TestClient,
  restore: Str,
  drives: List<Int>,
  tracking: Str,
  address: Str,
) -> Reply {
  body = json.object().put("drives", drives).put("tracking", tracking).put("address", address)
  technician.post("/restores/{restore}/shipments", body.finish())
}

pub fn fetch_list(client: TestClient, restore: Str, number: Int) -> Reply {
  client.get("/restores/{restore}/drives/{number}/checksums")
}

// Describes a reply as "200", or as "409 wrong_address".
pub fn outcome(reply: Reply) -> Text {
  if reply.status() == 409 { "409 {reply.text_at("error")}" } else { "{reply.status()}" }
}

pub fn post_receipt(client: TestClient, restore: Str, number: Int, result: Str) -> Reply {
  client.post(
    "/restores/{restore}/drives/{number}/receipt",
    json.object().put("result", result).finish(),
  )
}
