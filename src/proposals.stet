// Chooses the trial drive that the installer should do next.
import json { Json }
import ./approval { Candidate, has_no_way, is_proven, Route }
import ./drive { Load, Part, Path }
import ./floor { Floor }
import ./hunts { Hunt }
import ./plan { Place }
import ./rounds
import ./shortening
import ./trials { avoids_blame, tests_something }

pub type Purpose = prove_route | locate_trouble | shorten_route

// `tests` is the parts of the path that haven't passed for the load. `approach` is left out unless
// the robot's place was given.
pub data Proposal is Json {
  path: Path,
  load: Load,
  purpose: Purpose,
  tests: List<Part>,
  approach: List<Place>?? = none,
}

// Returns none when no trouble is left to locate, no table is waiting and, with `shorten`, no route
// is a detour. `at` is where the robot stands, if that's known.
pub fn next(current: Floor, at: Place? = none, shorten: Bool = false) -> Proposal? {
  // While a failure's trouble is being located, the next drive is its repeat if it needs one, and
  // otherwise a shorter piece of it.
  claim if current.is_consistent()
      and current.open_hunts.last() is some(Hunt { failure, needs_repeat }) {
    result is some(proposal)
      and proposal.load == failure.load
      and proposal.purpose is :locate_trouble
      and if needs_repeat {
        proposal.path == failure.path
      } else {
        proposal.path.size < failure.path.size and hunts.is_piece_of(proposal.path, failure.path)
      }
  }

  // The proposals don't stop, or turn to shortening routes, while a table has neither a proven
  // route nor been shown to have no way.
  claim every name in current.plan.tables {
    every load: Load {
      if result is none | some(Proposal { purpose: :shorten_route, .. }) {
        has_no_way(current, name, load) or any route: Route {
          route.table == name and route.load == load and is_proven(current, route)
        }
      }
    }
  }

  // A robot whose place is known is kept off what's blamed, on its approach and on a round.
  claim if result is some(proposal) {
    (proposal.approach is none) == (at is none)
      and if at is some(place) and proposal.approach is some(some(way)) {
        rounds.is_approach(current, place, proposal.path[0], way)
      }
  }

  claim if at is some(place)
      and result is some(Proposal { path, load, purpose: :prove_route, .. }) {
    rounds.is_round(current, load, place, path)
      or rounds.round(current, load, place, approval.survey(current, load)) is none
  }

  // A route is only shortened on request, once no trouble is being located, and by a drive that's
  // worth doing.
  claim if result is some(Proposal { path, load, purpose: :shorten_route, tests, .. }) {
    shorten
      and current.open_hunts.is_empty()
      and not tests.is_empty()
      and tests_something(current, load, path)
      and avoids_blame(current, load, path)
  }

  if current.open_hunts.last() is some(Hunt { failure, needs_repeat }) {
    path = if needs_repeat { failure.path } else { hunts.shorter_drive(failure, current.results) }
    return propose(current, at, path, failure.load, :locate_trouble)
  }

  // Soup goes last, since a blocked aisle is better found without it.
  var shortcut: Proposal? = none
  for load in [Load.empty, Load.soup] {
    tables = approval.survey(current, load)
    if not tables.waiting.is_empty() {
      round = if at is some(place) { rounds.round(current, load, place, tables) } else { none }
      path = round else most_useful(current, load, tables.waiting)
      return propose(current, at, path, load, :prove_route)
    }

    if shorten and shortcut is none {
      path = shortening.trial(current, load, tables.approved) else continue
      shortcut = propose(current, at, path, load, :shorten_route)
    }
  }

  shortcut
}

fn propose(current: Floor, at: Place?, path: Path, load: Load, purpose: Purpose) -> Proposal {
  approach = at.map(place => rounds.approach(current, place, path[0]))
  Proposal { path, load, purpose, tests: current.results.unproven(load, path), approach }
}

// A part is worth one point for each table that's waiting for it. The drive with the most points
// wins, then the one with the fewest aisles, and then the one for the earliest table.
fn most_useful(current: Floor, load: Load, waiting: [Candidate]) -> Path {
  var points = Map<Part, Int>()
  for candidate in waiting {
    for part in current.results.unproven(load, candidate.trip.path()) { points.increment(part) }
  }

  paths = waiting.map(candidate => trials.along(current, load, candidate.trip.path()))
  paths.min_by(path => {
    (-current.results.unproven(load, path).sum(part => points[part]), path.size)
  }) else panic("a table is waiting")
}
