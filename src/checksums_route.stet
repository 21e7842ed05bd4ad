// The route by which a customer fetches a drive's checksum list.
import error
import server/http { Request, Response, SignedIn }
import server/verbs { Verbs }
import ./access
import ./refusals
import ./route_limits
import ./state { database }

pub fn add_routes(edit router: http.Router<Text>) {
  router.with(route_limits.whole_restore, group => {
    group.read("GET /restores/:id/drives/:number/checksums", show)
  })
}

// The reply gives its length, so a client can tell if it's cut off.
fn show(caller: SignedIn<Text>, request: Request, id: Str, number: Int) -> Response {
  database.read(request, state => {
    restore = access.restore(state, caller, id)
    at = error.found(restore.layout.position_of(number))
    if restore.layout.drives[at].has_failed() { fail refusals.already_failed() }
    lines = state.checksums.get((id, at))
      else fail error.conflict("No checksum list has been saved for that drive.", code: "no_list")
    files = state.files_in(restore.customer, restore.backup)
    var text = ""
    for line in lines { text.add(line.text(files[line.file()].path)) }
    http.text(200, text)
  })
}
