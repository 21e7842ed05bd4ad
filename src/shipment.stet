// A parcel of a restore's drives, and where it was sent.

pub type Address = Text where 1 <= it.size <= 500
pub type Tracking = Text where 1 <= it.size <= 100

// `drives` has their numbers, in ascending order.
pub data Shipment { drives: List<Int>, tracking: Tracking, address: Address, shipped_at: Moment }

pub fn Shipment.repeats(self, earlier: Shipment) -> Bool {
  @drives == earlier.drives and @tracking == earlier.tracking and @address == earlier.address
}
