// The routes by which technicians keep the list of drives.
import error
import format
import json { Json }
import server/http { Created, Reply, Request, Response, Staff }
import server/verbs { Verbs }
import ./drive { BlockSize, Capacity, Drive, FileLimit, Serial, max_capacity }
import ./pages
import ./state { database, ListedDrive, State }

pub fn add_routes(edit router: http.Router<Text>) {
  router.write("POST /drives", register)
  router.read("GET /drives", list)
  router.write("DELETE /drives/:serial", remove)
  router.write("POST /drives/:serial/wiped", restock)
}

data NewDrive is Json {
  serial: Serial,
  capacity: Capacity,
  block_size: BlockSize,
  max_file_size: FileLimit = max_capacity,
}

data ListedDriveView is Json { drive: format.Flat<Drive>, restore: Text?, out_with: Text? }

fn view(listed: ListedDrive) -> ListedDriveView {
  ListedDrive { drive, restore, out_with } = listed
  ListedDriveView { drive: format.Flat { value: drive }, restore, out_with }
}

fn register(technician: Staff<Text>, request: Request, new: NewDrive) -> Response {
  NewDrive { serial, capacity, block_size, max_file_size } = new
  listed = ListedDrive { drive: Drive { serial, capacity, block_size, max_file_size } }
  database.write(request, technician, (state, _) => {
    if state.drives.has(serial) {
      fail error.conflict("That drive is already registered.", code: "serial_taken")
    }

    state.drives.insert(serial, listed)
    Created(view(listed)).respond()
  })
}

fn list(_: Staff<Text>, request: Request, wanted: pages.Wanted) -> pages.Page<ListedDriveView> {
  database.read(request, state => {
    pages.of(state.drives.all().page(wanted.from, wanted.limit, (_, listed) => view(listed)))
  })
}

fn unused_drive(state: State, serial: Str) -> Drive {
  listed = error.found(state.drives.get(serial))
  if listed.restore is not none {
    fail error.conflict("That drive belongs to a restore.", code: "drive_in_use")
  }

  listed.drive
}

fn restock(technician: Staff<Text>, request: Request, serial: Str) -> Response {
  database.write(request, technician, (state, _) => {
    listed = ListedDrive { drive: unused_drive(state, serial) }
    state.drives.put(serial, listed)
    http.json_of(200, view(listed))
  })
}

fn remove(technician: Staff<Text>, request: Request, serial: Str) -> Response {
  database.write(request, technician, (state, _) => {
    _ = unused_drive(state, serial)
    state.drives.remove(serial)
    http.empty(204)
  })
}
