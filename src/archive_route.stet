// The route by which a technician downloads a drive's contents.
import error
import server/http { Request, Staff }
import server/verbs { Verbs }
import ./access
import ./archive { Archive }
import ./refusals
import ./route_limits
import ./state { database }

pub fn add_routes(edit router: http.Router<Text>) {
  // An older file with no spans is read in full before a part is sent, and a damaged one never gets
  // any. A limit on CPU time would stop its archive for good. The reading gives others their turns.
  router.any_cpu(unlimited => {
    unlimited.with(http.Options { memory: route_limits.whole_restore.memory }, group => {
      group.write_stream("GET /restores/:id/drives/:number/archive", download)
    })
  })
}

fn download(
  technician: Staff<Text>,
  edit out: http.Stream,
  request: Request,
  id: Str,
  number: Int,
) {
  archive = database.read(request, state => {
    restore = access.any_restore(state, technician, id)
    at = error.found(restore.layout.position_of(number))
    if restore.layout.drives[at].has_failed() { fail refusals.already_failed() }
    if restore.layout.drives[at].was_shipped {
      fail error.conflict("That drive has already been shipped.", code: "already_shipped")
    }

    Archive(state, id, restore, at)
  })

  // The checksums come last, so a drive can't be verified until all of it has been sent and its
  // marks and list are saved.
  out.send_with(http.download("{archive.drive.serial}.tar", []), to => {
    found = archive.write_drive(edit to)
    found.save(technician, id, number - 1)
    archive.write_lists(edit to, found)
  })
}
