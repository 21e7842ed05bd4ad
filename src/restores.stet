// The routes by which customers request restores, and technicians carry them out.
import error
import json { Json }
import server/http { Created, Reply, Request, Response, SignedIn, Staff }
import server/verbs { Verbs }
import ./access
import ./layout { DriveStatus, Layout, Progress, Verdict }
import ./packing { NoPlan }
import ./pages
import ./paths { TreePath }
import ./refusals
import ./restore_rules { is_valid_edit, is_valid_new }
import ./route_limits
import ./selection { BadSelection, Selection, needed_first }
import ./shipment { Shipment }
import ./state { database, Restore, State }

pub fn add_routes(edit router: http.Router<Text>) {
  router.read("GET /restores", list)
  router.read("GET /restores/:id", show)
  router.write("DELETE /restores/:id", close)
  router.with(route_limits.whole_restore, group => {
    group.write("POST /restores", create)
    group.write("POST /restores/:id/drives/:number/verification", report)
    group.write("POST /restores/:id/replan", replan)
  })
}

pub data DriveView {
  number: Int,
  serial: Text,
  status: DriveStatus,
  needed_first: Bool,
  pieces: Int,
  used: Int,
  capacity: Int,
  damaged: Int,
}

pub data ShipmentView {
  number: Int,
  drives: List<Int>,
  tracking: Text,
  address: Text,
  shipped_at: Moment,
}

pub data RestoreView is Json {
  id: Text,
  customer: Text,
  backup: Text,
  requested_at: Moment,
  status: Progress,
  drives: List<DriveView>,
  address: Text?,
  shipments: List<ShipmentView>,
}

pub fn view(id: Str, restore: Restore) -> RestoreView {
  Restore { customer_name, backup, requested_at, layout, address, shipments, .. } = restore
  drives = List.filled_by(layout.drives.size, at => {
    assigned = layout.drives[at]
    DriveView {
      number: at + 1,
      serial: assigned.load.drive.serial,
      status: assigned.status,
      needed_first: assigned.is_needed_first,
      pieces: assigned.load.pieces.size,
      used: assigned.load.used,
      capacity: assigned.load.drive.capacity,
      damaged: assigned.damaged.size,
    }
  })

  RestoreView {
    id,
    customer: customer_name,
    backup,
    requested_at,
    status: layout.progress(),
    drives,
    address,
    shipments: List.filled_by(shipments.size, at => shipment_view(at + 1, shipments[at])),
  }
}

fn shipment_view(number: Int, shipment: Shipment) -> ShipmentView {
  Shipment { drives, tracking, address, shipped_at } = shipment
  ShipmentView { number, drives, tracking, address, shipped_at }
}

data NewRestore is Json { backup: Text, paths: List<TreePath>?, first: List<TreePath> = [] }

// The plan is made in the change that takes its drives, so no other restore can take them too.
fn create(caller: SignedIn<Text>, request: Request, new: NewRestore) -> Response {
  database.write(request, caller, (state, tx) => {
    backup = access.backup(state, tx.user_id, new.backup)
    name = error.found(tx.members.get(backup.customer)).name
    restore = plan_restore(state, backup, new, name, tx.now)
    id = tx.new_id()
    state.add_restore(id, restore)
    Created(view(id, restore)).respond()
  })
}

fn plan_restore(
  state: State,
  backup: access.OwnBackup,
  new: NewRestore,
  customer_name: Str,
  now: Moment,
) -> Restore {
  claim if succeeds {
    result.customer == backup.customer and result.backup == backup.id
  }

  claim if succeeds { result.paths == new.paths and result.first == new.first }
  claim if succeeds { is_valid_new(result, state) }
  claim if fails { Selection.items failed _ or Layout.new failed _ }

  files = state.files_in(backup.customer, backup.id)
  selection = Selection { paths: new.paths, first: new.first }
  items = selection.items(files) catch e { fail selection_error(e) }
  stock = state.stock()
  restore = Restore {
    customer: backup.customer,
    customer_name,
    backup: backup.id,
    paths: new.paths,
    first: new.first,
    requested_at: now,
    layout: Layout(items, stock) catch e { fail plan_error(e) },
  }

  proof layout.holds_only_items(restore.layout.drives, items, stock)
  prove restore_rules.holds_request(restore, files)
  prove layout.splits_only_oversized(restore.layout.drives, stock)
  restore
}

fn selection_error(failure: BadSelection) -> error.Error {
  match failure {
    :nothing_selected =>
      error.bad_request("There are no files to restore.", code: "nothing_to_restore")
    :unknown_path(field, at) => {
      refusal = error.bad_request("The backup has no such file or folder.", code: "unknown_path")
      error.with_field(refusal, "{field}[{at}]")
    }
  }
}

fn plan_error(failure: NoPlan) -> error.Error {
  match failure {
    :not_enough_drives =>
      error.conflict("There aren't enough suitable drives in stock.", code: "not_enough_drives")
    :too_many_parts => error.conflict(
      "The drives in stock would cut the files into too many parts.",
      code: "too_many_parts",
    )
  }
}

fn show(caller: SignedIn<Text>, request: Request, id: Str) -> RestoreView {
  database.read(request, state => view(id, access.restore(state, caller, id)))
}

fn list(caller: SignedIn<Text>, request: Request, wanted: pages.Wanted) -> pages.Page<RestoreView> {
  database.read(request, state => access.restores(state, caller, wanted, view))
}

data Report is Json { result: Verdict }

fn report(
  technician: Staff<Text>,
  request: Request,
  id: Str,
  number: Int,
  sent: Report,
) -> Response {
  database.write(request, technician, (state, _) => {
    var restore = access.any_restore(state, technician, id)
    at = error.found(restore.layout.position_of(number))
    record_verdict(state, edit restore, at, sent.result)
    state.put_restore(id, restore)
    http.json_of(200, view(id, restore))
  })
}

pub fn record_verdict(state: State, edit restore: Restore, at: Size, verdict: Verdict) {
  claim restore.continues(old restore)
  claim is_valid_edit(old restore, restore, state)
  claim restore == Restore { ..old restore, layout: restore.layout }
  claim every kept, was in (old restore).layout.drives {
    restore.layout.drives[kept].damaged == was.damaged
  }

  claim every other, was in (old restore).layout.drives {
    other == at or was.status is :failed or restore.layout.drives[other] == was
  }

  claim if succeeds {
    match verdict {
      :passed => if (old restore).layout.drives[at].was_shipped {
        restore == old restore
      } else {
        restore.layout.drives[at].status is :verified
      }
      :failed => restore.layout.drives[at].status is :failed | :replaced
    }
  }

  restore.layout.report(at, verdict) catch _ { fail refusals.already_failed() }

  // The failure is saved even if the stock can't make it good. The restore's status then says so.
  if restore.layout.drives[at].status is :failed {
    replace_failed(state, edit restore) catch NoPlan(_) {}
  }
}

fn replan(technician: Staff<Text>, request: Request, id: Str) -> Response {
  database.write(request, technician, (state, _) => {
    var restore = access.any_restore(state, technician, id)
    replace_failed(state, edit restore) catch e { fail plan_error(e) }
    state.put_restore(id, restore)
    http.json_of(200, view(id, restore))
  })
}

fn replace_failed(state: State, edit restore: Restore) {
  claim restore.continues(old restore)
  claim is_valid_edit(old restore, restore, state)
  claim restore == Restore { ..old restore, layout: restore.layout }
  claim every at, was in (old restore).layout.drives {
    restore.layout.drives[at].damaged == was.damaged
  }

  claim every at, was in (old restore).layout.drives {
    was.status is :failed or restore.layout.drives[at] == was
  }

  files = state.files_in(restore.customer, restore.backup)
  is_first = needed_first(files, restore.first) catch _ {
    panic("a restore's backup doesn't change")
  }

  restore.layout.replace_failed(files, is_first, state.stock())
}

fn close(technician: Staff<Text>, request: Request, id: Str) -> Response {
  database.write(request, technician, (state, _) => {
    restore = access.any_restore(state, technician, id)
    if restore.layout.drives.any(drive => drive.status is :shipped) {
      fail error.conflict("A drive is still on its way.", code: "in_transit")
    }

    state.remove_restore(id)
    http.empty(204)
  })
}
