// What's asked of the trial drives that are proposed, and how a table's way is cut down to one.
import ./drive { crosses, Load, max_drive_aisles, Part, parts_of, Path }
import ./floor { Floor }
import ./plan { Place }

pub spec fn tests_something(current: Floor, load: Load, path: [Place]) -> Bool {
  any part: Part {
    crosses(path, part) and not current.results.has_passed(load, part)
  }
}

// The path crosses nothing that's blamed for its load or for an empty tray.
pub spec fn avoids_blame(current: Floor, load: Load, path: [Place]) -> Bool {
  every part: Part {
    if crosses(path, part) {
      current.results.standing(load, part) is not :failed(..)
        and current.results.standing(:empty, part) is not :failed(..)
    }
  }
}

// The piece of a table's way from its first unproven part to the last that fits in one drive.
pub fn along(current: Floor, load: Load, path: [Place]) -> Path {
  claim tests_something(current, load, result)

  parts = parts_of(path)
  first = parts.find_where(part => not current.results.has_passed(load, part))
    else panic("a way that has all passed is approved")

  // A drive of n aisles has 2n - 1 parts, and begins with an aisle.
  in_reach = parts.first_items(first - first % 2 + 2 * max_drive_aisles - 1)
  last = in_reach.find_last_where(part => not current.results.has_passed(load, part))
    else panic("the first unproven part is in reach")
  drive.stretch(path, first, last)
}
