// The route that shows which drive holds what.
import json { Json }
import server/http { Request, SignedIn }
import server/verbs { Verbs }
import ./access
import ./layout { Layout }
import ./on_drive
import ./pages { Page, PageSize }
import ./paths { TreePath }
import ./piece { Piece }
import ./state { database }

pub fn add_routes(edit router: http.Router<Text>) { router.read("GET /restores/:id/files", list) }

// `path` narrows the list to a file or a folder, `drive` to what's on the drive of that number, and
// `damaged` to the files that have a mark on any active drive, or on none.
data Wanted is http.Query {
  path: TreePath?,
  drive: Int?,
  damaged: Bool?,
  from: Text = "",
  limit: PageSize = 100,
}

data PlaceView { drive: Int, serial: Text, name: Text, offset: Int, length: Int }

data FileView is Json {
  path: Text,
  size: Int,
  sha256: Text,
  places: List<PlaceView>,
  rejoin: Text?,
  damaged: Bool,
}

data Place { number: Int, piece: Piece }

fn list(caller: SignedIn<Text>, request: Request, id: Str, wanted: Wanted) -> Page<FileView> {
  database.read(request, state => {
    restore = access.restore(state, caller, id)
    backup = (restore.customer, restore.backup)
    by_file = places_by_file(restore.layout)
    rows = state.files.all().with_prefix((restore.customer, restore.backup, wanted.path else ""))
    pages.of(rows.page(wanted.from, wanted.limit, (key, content) => {
      path = key.2
      if wanted.path is some(top) and path != top and path[top.size] != '/' { return none }
      file = state.files.all().under(backup).before(key).count()
      places = try by_file.get(file)
      if wanted.drive is some(number) and not places.any(place => place.number == number) {
        return none
      }

      damaged = places.any(place => restore.layout.drives[place.number - 1].damaged.has(file))
      if wanted.damaged is some(asked) and asked != damaged { return none }
      FileView {
        path,
        size: content.size,
        sha256: content.sha256,
        places: places
          .sorted_by(place => place.piece.start)
          .map(place => view(place, path, restore.layout)),
        rejoin: if places[0].piece.is_whole() { none } else { on_drive.instructions_name(file) },
        damaged,
      }
    }))
  })
}

fn places_by_file(layout: Layout) -> Map<Size, List<Place>> {
  var by_file = Map<Size, List<Place>>()
  for at, drive in layout.drives {
    if drive.status is :replaced { continue }
    for piece in drive.load.pieces {
      by_file.get_or_insert(piece.file, []).push(Place { number: at + 1, piece })
    }
  }

  by_file
}

fn view(place: Place, path: Str, layout: Layout) -> PlaceView {
  Place { number, piece } = place
  PlaceView {
    drive: number,
    serial: layout.drives[number - 1].load.drive.serial,
    name: on_drive.piece_name(piece, path),
    offset: piece.start,
    length: piece.length(),
  }
}
