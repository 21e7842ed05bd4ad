// Room that's kept on particular drives for entries whose turn hasn't come.

// Keeps `bytes` for the entries that begin at `start`. `drive` is a position in the stock.
pub data Reservation { drive: Size, start: Size, bytes: Size }

// `by_drive` adds up the reservations from position `released` on.
pub type Reservations {
  in_order: List<Reservation>,
  released: Size = 0,
  pub readonly by_drive: List<Size>,
}

pub fn Reservations.new(reservations: [Reservation], drives: Size) -> Reservations {
  var by_drive: List<Size> = List.filled(drives, 0)
  for reservation in reservations { by_drive[reservation.drive] += reservation.bytes }

  Reservations { in_order: reservations.sorted_by(reservation => reservation.start), by_drive }
}

// Keeps room for just the entries from `start` on. It may move back, to try a narrower group.
pub fn Reservations.keep_from(edit self, start: Size) {
  released = @in_order.partition_point(reservation => reservation.start < start)
  for at in @released..released { @by_drive[@in_order[at].drive] -= @in_order[at].bytes }
  for at in released..@released { @by_drive[@in_order[at].drive] += @in_order[at].bytes }
  @released = released
}

test "a reservation lasts until its entries' turn" {
  made = [(0, 4, 1), (0, 2, 10), (1, 3, 500)]
  var reservations =
    Reservations(made.map(((drive, start, bytes)) => Reservation { drive, start, bytes }), 2)
  for (start, by_drive) in [(2, [11, 500]), (5, [0, 0]), (3, [1, 500]), (4, [1, 0])] {
    reservations.keep_from(start)
    expect reservations.by_drive == by_drive
  }
}
