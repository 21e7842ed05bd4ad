// A restore's drives, what each one holds, and how far it has got.
import server/store
import ./drive { Drive }
import ./load { Load }
import ./planner { Item }

pub type DriveStatus = copying

// `is_needed_first` says that the drive holds something that the customer needs first.
pub data AssignedDrive { load: Load, is_needed_first: Bool, status: DriveStatus = :copying }

// A drive's number is its position here, counting from 1.
pub type Layout { pub readonly drives: List<AssignedDrive> }

pub Layout is store.Row
pub Layout is Equal

pub spec fn Layout.loads(self) -> [Load] { @drives.map(drive => drive.load) }

pub fn Layout.new(items: [Item], stock: [Drive]) -> Layout {
  claim if succeeds {
    planner.is_plan_for(result.loads(), items.map(item => item.piece), stock)
  }

  claim if succeeds {
    every drive in result.drives { drive.status is :copying }
  }

  Layout { drives: assign(items, stock) }
}

fn assign(items: [Item], stock: [Drive]) -> List<AssignedDrive> {
  first_files = Set.of(items.filter(item => item.is_first).map(item => item.piece.file))
  planner.plan(items, stock).map(load => {
    AssignedDrive { load, is_needed_first: load.pieces.any(piece => first_files.has(piece.file)) }
  })
}
