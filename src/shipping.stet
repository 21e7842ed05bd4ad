// The routes by which a restore's drives get to its customer.
import error
import json { Json }
import server/http { Request, Response, SignedIn }
import server/verbs { Verbs }
import ./access
import ./restores { view }
import ./shipment { Address }
import ./state { database }

pub fn add_routes(edit router: http.Router<Text>) {
  router.with(restores.whole_backup, group => {
    group.write("PUT /restores/:id/address", set_address)
  })
}

data NewAddress is Json { address: Address }

fn set_address(caller: SignedIn<Text>, request: Request, id: Str, new: NewAddress) -> Response {
  database.write(request, caller, (state, tx) => {
    var restore = access.restore(state, caller, id)
    if restore.customer != tx.user_id { fail error.forbidden() }
    restore.address = new.address
    state.put_restore(id, restore)
    http.json_of(200, view(id, restore))
  })
}
