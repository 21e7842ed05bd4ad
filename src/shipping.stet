// The routes by which a restore's drives get to its customer.
import error
import json { Json }
import server/http { Request, Response, SignedIn, Staff }
import server/verbs { Verbs }
import ./access
import ./refusals
import ./restore_rules { is_valid_edit, ships_parcel }
import ./restores { view }
import ./route_limits
import ./shipment { Address, Shipment, Tracking }
import ./state { database, Restore, State }

pub fn add_routes(edit router: http.Router<Text>) {
  router.with(route_limits.whole_restore, group => {
    group.write("PUT /restores/:id/address", set_address)
    group.write("POST /restores/:id/shipments", ship)
    group.write("POST /restores/:id/drives/:number/receipt", report_arrival)
  })
}

data NewAddress is Json { address: Address }

fn set_address(caller: SignedIn<Text>, request: Request, id: Str, new: NewAddress) -> Response {
  database.write(request, caller, (state, tx) => {
    var restore = access.restore_to_change(state, tx, id)
    if restore.customer != tx.user_id { fail error.forbidden() }
    restore.address = new.address
    state.put_restore(id, restore)
    http.json_of(200, view(id, restore))
  })
}

type DriveNumbers = List<Int>
  where not it.is_empty() and Set.of(it).size == it.size, "must list one or more different drives"

data Parcel is Json { drives: DriveNumbers, tracking: Tracking, address: Address }

fn ship(technician: Staff<Text>, request: Request, id: Str, parcel: Parcel) -> Response {
  Parcel { drives, tracking, address } = parcel
  database.write(request, technician, (state, tx) => {
    var restore = access.any_restore(state, technician, id)
    shipment = Shipment { drives: drives.sorted(), tracking, address, shipped_at: tx.now }
    if restore.shipments.any(earlier => shipment.repeats(earlier)) {
      return http.json_of(200, view(id, restore))
    }

    add_shipment(edit restore, shipment)
    state.put_restore(id, restore)
    http.json_of(201, view(id, restore))
  })
}

fn add_shipment(edit restore: Restore, shipment: Shipment) {
  claim succeeds
    == ((old restore).address == shipment.address and every number in shipment.drives {
      number >= 1 and (old restore).layout.drives.get(number - 1)?.status == :verified
    })

  claim if succeeds {
    ships_parcel(old restore, restore) and restore.shipments.last() == shipment
  }

  if shipment.drives.any(number => restore.layout.position_of(number) is none) {
    fail error.not_found()
  }

  if restore.address != shipment.address {
    fail error.conflict("That isn't the restore's address.", code: "wrong_address")
  }

  restore.layout.ship(shipment.drives) catch _ {
    fail error.conflict("Only a drive that's verified can be shipped.", code: "not_shippable")
  }

  restore.shipments.push(shipment)
}

type Arrival = received | failed
data Receipt is Json { result: Arrival }

fn report_arrival(
  caller: SignedIn<Text>,
  request: Request,
  id: Str,
  number: Int,
  receipt: Receipt,
) -> Response {
  database.write(request, caller, (state, tx) => {
    var restore = access.restore_to_change(state, tx, id)
    at = error.found(restore.layout.position_of(number))
    record_arrival(state, edit restore, at, receipt.result)
    state.put_restore(id, restore)
    http.json_of(200, view(id, restore))
  })
}

fn record_arrival(state: State, edit restore: Restore, at: Size, arrival: Arrival) {
  require at < restore.layout.drives.size
  spec drive = (old restore).layout.drives[at]
  claim restore.continues(old restore) and restore.is_customers_edit(old restore)
  claim is_valid_edit(old restore, restore, state)
  claim restore == Restore { ..old restore, layout: restore.layout }
  claim every other, was in (old restore).layout.drives {
    other == at or was.status is :failed or restore.layout.drives[other] == was
  }

  claim if not drive.was_shipped or (arrival is :received and drive.status is :failed | :replaced) {
    fails
  } else if arrival is :received {
    succeeds and restore.layout.drives[at].status is :delivered
  } else {
    succeeds and restore.layout.drives[at].status is :failed | :replaced
  }

  if not restore.layout.drives[at].was_shipped {
    fail error.conflict("That drive hasn't been shipped.", code: "not_shipped")
  }

  match arrival {
    :received => restore.layout.deliver(at) catch _ { fail refusals.already_failed() }
    :failed => restores.record_verdict(state, edit restore, at, :failed)
  }
}
