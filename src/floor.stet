// All that's known about one restaurant's floor, and the three things that change it: a drive, a
// move of furniture and a new plan. Each has a part in floor/, as do staleness, blame and the
// specs.
part floor/blame, floor/drives, floor/moves, floor/plans, floor/specs, floor/staleness

import json { Json }
import server/store
import ./capacity { Capacity }
import ./drive { crosses, Drive, Load, Part, parts_of }
import ./hunts { Hunt }
import ./plan { Ends, Place, Plan }
import ./results { Results }

pub type Floor {
  pub readonly plan: Plan,
  pub readonly revision: Int,  // The number of changes so far.
  pub readonly results: Results,
  // The failed drives whose trouble hasn't been located yet, oldest first.
  pub readonly open_hunts: List<Hunt>,
  // For each aisle of the plan, in both directions, the revision that last added or touched it.
  unchanged_since: Map<Ends, Int>,
  // The revision of the last plan that removed an aisle. An older drive may have used that aisle.
  last_removal: Int = 0,
  // For an aisle in one direction, the last revision that recalled it (floor/blame.stet). An older
  // clean drive this way is stale. It isn't a change, since an older failure still counts.
  recalled_at: Map<Ends, Int> = Map(),
}

pub Floor is store.Row { recalled_at as "blocked_opposite" }

// Each position is in the list that was sent.
pub type Refusal =
  | no_aisle_after(Int)
  | changed_after(Int)
  | failed_since
  | future_revision
  | unknown_aisle(Int)
  | unknown_place(Int)
  | nothing_touched

pub fn Floor.new(take first: Plan) -> Floor {
  claim if succeeds { result.is_consistent() }
  claim fails == (first.validate() fails _)
  claim if succeeds {
    identical(result.plan, first) and result.revision == 1 and result.open_hunts.is_empty()
  }

  claim every load: Load, part: Part {
    if succeeds { result.results.standing(load, part) is :untested }
  }

  claim every from: Place, to: Place, seen: Int {
    if succeeds {
      result.is_unchanged(from, to, seen) == (first.has_aisle(from, to) and seen >= 1)
    }
  }

  var fresh = Floor {
    plan: Plan { ..first, aisles: [] },
    revision: 0,
    results: Results(),
    open_hunts: [],
    unchanged_since: Map(),
  }

  fresh.replan(first, :has_room)
  fresh
}
