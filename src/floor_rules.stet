// How a saved floor may change, given the event that its history records. `State.rules` holds every
// route to these. They call none of the methods that make the changes.
import ./capacity { Capacity }
import ./drive { crosses, Drive, Load, Part }
import ./floor { is_due_for_recall, Floor, redraws, redraws_aisle, touches_aisle }
import ./plan { Place }
import ./state { Event }
import ./trips { is_way }

// Whether the event is a drive that got through this part, with a load that counts for this one.
pub spec fn is_earned(event: Event, load: Load, part: Part) -> Bool {
  event is :drive(driven) and driven.speaks_for(load) and driven.got_through(part)
}

// `was` is none for a restaurant's first plan.
pub fn has_only_earned_passes(was: read Floor?, now: Floor, event: Event) -> Bool {
  claim result == every load: Load, part: Part {
    if now.results.has_passed(load, part)
        and not (was is some(earlier) and earlier.results.has_passed(load, part)) {
      is_earned(event, load, part)
    }
  }

  now.results.standings.all(((load, part), standing) => {
    standing is not :passed(_)
      or (was is some(earlier) and earlier.results.has_passed(load, part))
      or (event is :drive(driven) and earns(driven, load, part))
  })
}

fn earns(driven: Drive, load: Load, part: Part) -> Bool {
  claim result == (driven.speaks_for(load) and driven.got_through(part))

  path = match driven.reached {
    some(stop) => driven.path[..stop + 1]
    none if driven.outcome is :clean => driven.path[..]
    none => return false
  }

  (load is :empty or driven.load is :soup) and match part {
    :aisle(from, to) => any i in 1..path.size { path[i - 1] == from and path[i] == to }
    :turn(from, at, to) => any i in 2..path.size {
      path[i - 2] == from and path[i - 1] == at and path[i] == to
    }
  }
}

// The floor is just what this event makes of it. Only proofs use this.
pub spec fn is_effect(event: Event, was: Floor, now: Floor, history: Capacity) -> Bool {
  (event is :plan or identical(now.plan, was.plan))
    and (every load: Load, part: Part {
      now.results.has_passed(load, part)
        == if touches(event, was, now, history, part) {
          false
        } else if event is :drive(driven) {
          was.passes_after(driven, history, load, part)
            and not is_due_for_recall(was.results, now.results, part)
        } else {
          was.results.has_passed(load, part)
        }
    })
    // A recall shuts older drives out of that direction for good.
    and (every from: Place, to: Place, seen: Int {
      part: Part = :aisle(from, to)
      if seen <= was.revision and now.is_unchanged(from, to, seen) {
        now.was_recalled_after(part, seen)
          == (was.was_recalled_after(part, seen)
            or is_due_for_recall(was.results, now.results, part))
      }
    })
    // Once an aisle is touched, it's never again unchanged since an earlier revision.
    and every from: Place, to: Place, seen: Int {
      if seen <= was.revision {
        now.is_unchanged(from, to, seen)
          == (was.is_unchanged(from, to, seen)
            and not touches(event, was, now, history, :aisle(from, to)))
      }
    }
}

spec fn touches(event: Event, was: Floor, now: Floor, history: Capacity, part: Part) -> Bool {
  match (event, part) {
    (:drive(_), _) => false
    (:plan, _) => redraws(was.plan, now.plan, history, part)
    (:move(moved), :aisle(from, to)) => touches_aisle(moved, from, to)
    (:move(moved), :turn(from, at, to)) =>
      touches_aisle(moved, from, at) or touches_aisle(moved, at, to)
  }
}

// The path is a proven way from the kitchen to one of the floor's tables and back, which is what
// gets that table approved.
spec fn approves(current: Floor, name: Place, load: Load, path: [Place]) -> Bool {
  current.plan.tables.has(name)
    and name != current.plan.kitchen
    and is_way(current.plan, name, path)
    and every part: Part {
      if crosses(path, part) { current.results.has_passed(load, part) }
    }
}

// Once the history is full, a plan gives no table a proven way that it didn't have.
pub proof fn full_history_gains_no_way(
  was: Floor,
  now: Floor,
  name: Place,
  load: Load,
  path: [Place],
) {
  require is_effect(:plan, was, now, :full), approves(now, name, load, path)
  claim approves(was, name, load, path)

  prove every i in 1..path.size { crosses(path, :aisle(path[i - 1], path[i])) }
  prove every i in 1..path.size {
    not redraws_aisle(was.plan, now.plan, :full, path[i - 1], path[i])
  }
}

// And a plan that ends one takes back an aisle's pass, which is what gets it into a full history.
pub proof fn ending_a_way_takes_a_pass(
  was: Floor,
  now: Floor,
  name: Place,
  load: Load,
  path: [Place],
) {
  require is_effect(:plan, was, now, :full), approves(was, name, load, path)
  claim approves(now, name, load, path) or any i in 1..path.size {
    not now.results.has_passed(load, :aisle(path[i - 1], path[i]))
  }

  if every i in 1..path.size { now.results.has_passed(load, :aisle(path[i - 1], path[i])) } {
    prove every i in 1..path.size {
      not redraws_aisle(was.plan, now.plan, :full, path[i - 1], path[i])
    }
  }
}
