import server/scenarios { Reply }
import ./clients { add_drive, backup_of, log_in, request_restore, sign_up, verify }
import ./main { with_server }
import ./scenes { with_two_files }

with scenarios

// Describes a page as in "a/1 on A, b on A B".
fn summary(page: Reply) -> Text {
  files = json.decode<Page<FileView>>(page.body) catch _ { panic("it isn't a page") }
  files.items
    .map(file => "{file.path} on {file.places.map(place => place.serial).join(" ")}")
    .join(", ")
}

test "the customer sees which drive holds each file that they asked for" {
  with_server(() => {
    (admin, ann) = (log_in("admin"), sign_up("ann"))
    for serial in ["A", "B", "C"] { _ = add_drive(admin, serial, 10_000) }
    backup = backup_of(ann, [("0-unwanted", 1), ("a/1", 4000), ("a/2", 4000), ("ab", 9000)])
    body = `{"backup":"ID","paths":["a","ab"]}`.replace("ID", backup)
    id = ann.post("/restores", body).text_at("id")

    files = "/restores/{id}/files"
    expect summary(ann.get(files)) == "a/1 on B, a/2 on B, ab on A"
    expect summary(ann.get("{files}?path=a")) == "a/1 on B, a/2 on B"
    expect summary(admin.get("{files}?drive=1")) == "ab on A"
    next = ann.get("{files}?limit=2").text_at("next")
    expect summary(ann.get("{files}?from={next}")) == "ab on A"

    _ = verify(admin, id, 1, "failed")
    expect summary(ann.get("{files}?path=ab")) == "ab on C"
  })
}

test "a split file shows its parts in order, and where its instructions are" {
  with_server(() => {
    (admin, ann) = (log_in("admin"), sign_up("ann"))
    for serial in ["A", "B", "C"] { _ = add_drive(admin, serial, 10_000) }
    id = request_restore(ann, backup_of(ann, [("film", 12_000)])).text_at("id")
    _ = verify(admin, id, 1, "failed")

    page = ann.get("/restores/{id}/files")
    expect summary(page) == "film on C B"
    expect page.text_at("items.0.rejoin") == "parts/0/REJOIN.txt"
    expect page.json_at("items.0.places.1")
      == `{"drive":2,"serial":"B","name":"parts/0/0000000000007000.part","offset":7000,"length":5000}`
  })
}

test "an unknown drive has no files, and a page has room for 1 to 1,000" {
  with_two_files(scene => {
    files = "/restores/{scene.id}/files"
    page = scene.ann.get("{files}?drive=9")
    expect page.status() == 200 and page.body == `{"items":[],"next":null}`
    expect [0, 1000, 1001].map(limit => scene.ann.get("{files}?limit={limit}").status())
      == [400, 200, 400]
  })
}
