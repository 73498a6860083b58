// A history's limits, and what changes once it's full.
//
// From then on its floor may lose approvals, but never gain one. `State.rules` only lets in a
// change that takes back an aisle's pass, and the two methods here see that such a change gives
// nothing. A move never gives anything, so it's the same either way.
import ./drive { Drive, max_drive_aisles }
import ./plan { Place, Plan }

const max_entries = 20_000

// A history is also full once it names places this often, as the longest drives would. That bounds
// its memory, and keeps it small enough to delete in one change.
const max_names = max_entries * (max_drive_aisles + 1)

pub type Capacity = has_room | full

// For the entry of this revision, if the entries before it name places this often.
pub fn Capacity.of(revision: Int, name_count: Int) -> Capacity {
  if revision > max_entries or name_count >= max_names { :full } else { :has_room }
}

// A stop gets into a full history by its failure, so its clean piece mustn't count. A clean drive
// takes nothing back, so the store refuses it whole.
pub fn Capacity.counts_clean_piece(self, driven: Drive) -> Bool {
  self is :has_room or driven.reached is none
}

// Whether a new plan touches every aisle at this place. A place that changes its kind can give or
// end an approval with no change to any pass, and a full history would keep the one that it ends.
pub fn Capacity.touches_place(self, before: Plan, after: Plan, name: Place) -> Bool {
  self is :full and before.kind_of(name) != after.kind_of(name)
}
