// The manager's report on a floor.
import json { Json }
import ./approval { has_no_way, has_proven_way, is_proven, Route }
import ./drive { crosses, Load, Outcome, Part }
import ./floor { Floor }
import ./plan { Place }

pub data Report is Json {
  revision: Int,
  is_finished: Bool,  // No drive is left to propose.
  approved_routes: List<Route>,
  waiting: List<Waiting>,
  unreachable: List<Place>,
  unsuitable_for_soup: List<Place>,  // This includes the unreachable tables.
  trouble: List<Trouble>,
  retests: List<Retest>,
  other_tests: List<OtherTest>,
}

// A table that may yet be approved for a load.
pub data Waiting { table: Place, load: Load, tests_left: Int }

pub data Trouble { part: Part, load: Load, outcome: Outcome, revision: Int }

// A part whose result was withdrawn at `revision`, and that a waiting table's way needs.
pub data Retest { part: Part, load: Load, revision: Int, tables_waiting: Int }

// Any other part that a waiting table's way needs.
pub data OtherTest { part: Part, load: Load, tables_waiting: Int }

spec fn Report.approves(self, name: Place, load: Load) -> Bool {
  any route in @approved_routes { route.table == name and route.load == load }
}

pub fn of(current: Floor) -> Report {
  claim every route in result.approved_routes { is_proven(current, route) }

  // No route runs through an aisle that has left the plan.
  claim every route in result.approved_routes {
    every part: Part {
      if current.is_consistent() and (crosses(route.out, part) or crosses(route.back, part)) {
        part.is_in(current.plan)
      }
    }
  }

  claim every name in current.plan.tables {
    every load: Load {
      if has_proven_way(current, name, load) { result.approves(name, load) }
    }
  }

  claim every name in result.unreachable { has_no_way(current, name, :empty) }
  claim every name in result.unsuitable_for_soup { has_no_way(current, name, :soup) }

  // A finished report leaves no table out.
  claim every name in current.plan.tables {
    if result.is_finished {
      (result.approves(name, :empty) or result.unreachable.has(name))
        and (result.approves(name, :soup) or result.unsuitable_for_soup.has(name))
    }
  }

  // The two lists account for every test that a table is waiting for.
  claim every load: Load {
    result.retests.sum(it => if it.load == load { it.tables_waiting } else { 0 })
      + result.other_tests.sum(it => if it.load == load { it.tables_waiting } else { 0 })
      == result.waiting.sum(it => if it.load == load { it.tests_left } else { 0 })
  }

  (empty, soup) = (approval.survey(current, :empty), approval.survey(current, :soup))
  var waiting = List<Waiting>(), retests = Map<(Load, Part), Retest>()
  for (load, candidates) in [(Load.empty, empty.waiting[..]), (Load.soup, soup.waiting[..])] {
    for candidate in candidates {
      unproven = current.results.unproven(load, candidate.trip.path())
      waiting.push(Waiting { table: candidate.table, load, tests_left: unproven.size })
      for part in unproven {
        :withdrawn(revision) = current.results.standing(load, part) else continue
        edit retest =
          retests.get_or_insert((load, part), Retest { part, load, revision, tables_waiting: 0 })
        retest.tables_waiting += 1
      }
    }
  }

  Report {
    revision: current.revision,
    is_finished: waiting.is_empty() and current.open_hunts.is_empty(),
    approved_routes: empty.approved + soup.approved,
    waiting,
    unreachable: empty.no_way,
    unsuitable_for_soup: soup.no_way,
    trouble: trouble_on(current),
    retests: retests.values(),
    other_tests: [],
  }
}

// The trouble that was met most recently comes last.
fn trouble_on(current: Floor) -> List<Trouble> {
  found = current.results.standings.filter_map(((load, part), standing) => {
    :failed(revision, outcome) = standing else return none
    Trouble { part, load, outcome, revision }
  })

  found.sorted_by(trouble => trouble.revision)
}
