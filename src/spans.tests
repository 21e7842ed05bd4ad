import server/scenarios { start, stored_rows, wait }
import ./clients { add_drive, log_in, new_backup, put_file, request_restore, sign_up }
import ./copying { copy_drive }
import ./main { with_server, with_upgraded_server }
import ./stored_copies { damage, stored_name }

with scenarios

fn two_spans() -> List<u8> { List.filled(usual_span_bytes + 5000, u8('x')) }

test "a large file's part is checked against just its own spans, even after an upgrade" {
  set_time_limit(120s)
  is_older = each(false, true)
  with_upgraded_server(() => {
    (admin, ann) = (log_in("admin"), sign_up("ann"))
    backup = new_backup(ann)
    expect put_file(ann, backup, "film", two_spans()).status() == 201
    _ = add_drive(admin, "A", usual_span_bytes + 4000)
    _ = add_drive(admin, "B", 10_000)
    id = request_restore(ann, backup).text_at("id")
    if is_older {
      start([])
      wait(1m)
    }

    damage(stored_name(0), :changed(usual_span_bytes - 1))
    expect copy_drive(admin, id, 2).damaged.is_empty()
    damage(stored_name(0), :changed(usual_span_bytes + 4999))
    expect copy_drive(admin, id, 2).damaged.size == 1
  })
}

test "a file's spans are erased with it" {
  set_time_limit(120s)
  is_replaced = each(false, true)
  with_server(() => {
    ann = sign_up("ann")
    backup = new_backup(ann)
    _ = put_file(ann, backup, "film", two_spans())
    expect stored_rows().count(row => row.table == "spans") == 1
    _ = if is_replaced {
      put_file(ann, backup, "film", "")
    } else {
      ann.delete("/backups/{backup}")
    }

    wait(1m)
    expect stored_rows().count(row => row.table == "spans") == 0
  })
}
