// How a saved floor may change, given the event that its history records. `State.rules` holds every
// route to these. They call none of the methods that make the changes.
import ./drive { crosses, Drive, Load, Part }
import ./floor { Floor }
import ./state { Event }

// `was` is none for a restaurant's first plan.
pub fn has_only_earned_passes(was: read Floor?, now: Floor, event: Event) -> Bool {
  claim result == every load: Load, part: Part {
    if now.results.has_passed(load, part)
        and not (was is some(earlier) and earlier.results.has_passed(load, part)) {
      event is :drive(driven) and driven.speaks_for(load) and crosses(driven.path, part)
    }
  }

  now.results.standings.all(((load, part), standing) => {
    standing is not :passed(_)
      or (was is some(earlier) and earlier.results.has_passed(load, part))
      or (event is :drive(driven) and earns(driven, load, part))
  })
}

fn earns(driven: Drive, load: Load, part: Part) -> Bool {
  claim result == (driven.speaks_for(load) and crosses(driven.path, part))

  path = driven.path
  driven.outcome is :clean and (load is :empty or driven.load is :soup) and match part {
    :aisle(from, to) => any i in 1..path.size { path[i - 1] == from and path[i] == to }
    :turn(from, at, to) => any i in 2..path.size {
      path[i - 2] == from and path[i - 1] == at and path[i] == to
    }
  }
}
