// The routes by which a restore's drives get to its customer.
import error
import json { Json }
import server/http { Request, Response, SignedIn, Staff }
import server/verbs { Verbs }
import ./access
import ./restores { view }
import ./shipment { Address, Shipment, Tracking }
import ./state { database, Restore, State }

pub fn add_routes(edit router: http.Router<Text>) {
  router.with(restores.whole_backup, group => {
    group.write("PUT /restores/:id/address", set_address)
    group.write("POST /restores/:id/shipments", ship)
    group.write("POST /restores/:id/drives/:number/receipt", report_arrival)
  })
}

data NewAddress is Json { address: Address }

fn set_address(caller: SignedIn<Text>, request: Request, id: Str, new: NewAddress) -> Response {
  database.write(request, caller, (state, tx) => {
    var restore = access.restore(state, caller, id)
    if restore.customer != tx.user_id { fail error.forbidden() }
    restore.address = new.address
    state.put_restore(id, restore)
    http.json_of(200, view(id, restore))
  })
}

type DriveNumbers = List<Int>
  where not it.is_empty() and Set.of(it).size == it.size, "must list one or more different drives"

data Parcel is Json { drives: DriveNumbers, tracking: Tracking, address: Address }

fn ship(technician: Staff<Text>, request: Request, id: Str, parcel: Parcel) -> Response {
  Parcel { drives, tracking, address } = parcel
  database.write(request, technician, (state, tx) => {
    var restore = access.any_restore(state, technician, id)
    shipment = Shipment { drives: drives.sorted(), tracking, address, shipped_at: tx.now }
    if restore.shipments.any(earlier => shipment.repeats(earlier)) {
      return http.json_of(200, view(id, restore))
    }

    add_shipment(edit restore, shipment)
    state.put_restore(id, restore)
    http.json_of(201, view(id, restore))
  })
}

fn add_shipment(edit restore: Restore, shipment: Shipment) {
  if shipment.drives.any(number => restore.layout.position_of(number) is none) {
    fail error.not_found()
  }

  if restore.address != shipment.address {
    fail error.conflict("That isn't the restore's address.", code: "wrong_address")
  }

  restore.layout.ship(shipment.drives) catch _ {
    fail error.conflict("Only a drive that's verified can be shipped.", code: "not_shippable")
  }

  restore.shipments.push(shipment)
}

type Arrival = received | failed
data Receipt is Json { result: Arrival }

fn report_arrival(
  caller: SignedIn<Text>,
  request: Request,
  id: Str,
  number: Int,
  receipt: Receipt,
) -> Response {
  database.write(request, caller, (state, _) => {
    var restore = access.restore(state, caller, id)
    at = error.found(restore.layout.position_of(number))
    record_arrival(state, edit restore, at, receipt.result)
    state.put_restore(id, restore)
    http.json_of(200, view(id, restore))
  })
}

fn record_arrival(state: State, edit restore: Restore, at: Size, arrival: Arrival) {
  if not restore.layout.drives[at].was_shipped {
    fail error.conflict("That drive hasn't been shipped.", code: "not_shipped")
  }

  match arrival {
    :received => restore.layout.deliver(at) catch _ { fail restores.already_failed() }
    :failed => restores.record_verdict(state, edit restore, at, :failed)
  }
}
