// The manager's report on a floor.
import json { Json }
import ./approval { Candidate, has_no_way, has_proven_way, is_proven, Route }
import ./drive { crosses, Load, Outcome, Part }
import ./floor { Floor }
import ./plan { Place }

pub data Report is Json {
  revision: Int,
  is_finished: Bool,  // No drive is left to propose, unless it's to shorten a route.
  approved_routes: List<Route>,
  waiting: List<Waiting>,
  unreachable: List<Place>,
  unsuitable_for_soup: List<Place>,  // This includes the unreachable tables.
  trouble: List<Trouble>,
  retests: List<Retest>,
  other_tests: List<OtherTest>,
}

// A table that may yet be approved for a load.
pub data Waiting { table: Place, load: Load, tests_left: Int }

pub data Trouble { part: Part, load: Load, outcome: Outcome, revision: Int }

// A part whose result was withdrawn at `revision`, and that a waiting table's way needs.
pub data Retest { part: Part, load: Load, revision: Int, tables_waiting: Int }

// Any other part that a waiting table's way needs.
pub data OtherTest { part: Part, load: Load, tables_waiting: Int }

spec fn Report.approves(self, name: Place, load: Load) -> Bool {
  any route in @approved_routes { route.table == name and route.load == load }
}

// How many more tests the tables are waiting for than the two lists say.
spec fn unlisted_count(
  load: Load,
  waiting: [Waiting],
  retests: [Retest],
  others: [OtherTest],
) -> Int {
  waiting.sum(it => if it.load == load { it.tests_left } else { 0 })
    - retests.sum(it => if it.load == load { it.tables_waiting } else { 0 })
    - others.sum(it => if it.load == load { it.tables_waiting } else { 0 })
}

pub fn of(current: Floor) -> Report {
  claim every route in result.approved_routes { is_proven(current, route) }

  // No route runs through an aisle that has left the plan.
  claim every route in result.approved_routes {
    every part: Part {
      if current.is_consistent() and (crosses(route.out, part) or crosses(route.back, part)) {
        part.is_in(current.plan)
      }
    }
  }

  claim every name in current.plan.tables {
    every load: Load {
      if has_proven_way(current, name, load) { result.approves(name, load) }
    }
  }

  claim every name in result.unreachable { has_no_way(current, name, :empty) }
  claim every name in result.unsuitable_for_soup { has_no_way(current, name, :soup) }

  // A finished report leaves no table out.
  claim every name in current.plan.tables {
    if result.is_finished {
      (result.approves(name, :empty) or result.unreachable.has(name))
        and (result.approves(name, :soup) or result.unsuitable_for_soup.has(name))
    }
  }

  // The two lists account for every test that a table is waiting for.
  claim every load: Load {
    unlisted_count(load, result.waiting, result.retests, result.other_tests) == 0
  }

  (empty, soup) = (approval.survey(current, :empty), approval.survey(current, :soup))
  var needs = Needs {}
  needs.add(current, :empty, empty.waiting)
  needs.add(current, :soup, soup.waiting)

  Report {
    revision: current.revision,
    is_finished: needs.waiting.is_empty() and current.open_hunts.is_empty(),
    approved_routes: empty.approved + soup.approved,
    waiting: needs.waiting,
    unreachable: empty.no_way,
    unsuitable_for_soup: soup.no_way,
    trouble: trouble_on(current),
    retests: needs.retests,
    other_tests: needs.other_tests,
  }
}

// The waiting tables, and the tests that their ways need.
data Needs {
  waiting: List<Waiting> = [],
  retests: List<Retest> = [],
  other_tests: List<OtherTest> = [],
}

spec fn Needs.unlisted(self, load: Load) -> Int {
  unlisted_count(load, @waiting, @retests, @other_tests)
}

fn Needs.add(edit self, current: Floor, load: Load, candidates: [Candidate]) {
  claim @waiting.size == old @waiting.size + candidates.size
  claim every any_load: Load { @unlisted(any_load) == (old self).unlisted(any_load) }

  var table_counts = Map<Part, Int>()
  for candidate in candidates {
    invariant every any_load: Load {
      @unlisted(any_load) - (old self).unlisted(any_load)
        == if any_load == load { table_counts.values().sum() } else { 0 }
    }

    unproven = current.results.unproven(load, candidate.trip.path())
    @waiting.push(Waiting { table: candidate.table, load, tests_left: unproven.size })
    spec earlier = table_counts.values().sum()
    for done, part in unproven {
      invariant table_counts.values().sum() == earlier + done

      table_counts.get_or_insert(part, 0) += 1
    }
  }

  for part, tables_waiting in table_counts {
    invariant every any_load: Load {
      @unlisted(any_load) - (old self).unlisted(any_load)
        == if any_load == load { _rest.entry_list().sum(it => it.value) } else { 0 }
    }

    match current.results.standing(load, part) {
      :withdrawn(revision) => @retests.push(Retest { part, load, revision, tables_waiting })
      else => @other_tests.push(OtherTest { part, load, tables_waiting })
    }
  }
}

// The trouble that was met most recently comes last.
fn trouble_on(current: Floor) -> List<Trouble> {
  found = current.results.standings.filter_map(((load, part), standing) => {
    :failed(revision, outcome) = standing else return none
    Trouble { part, load, outcome, revision }
  })

  found.sorted_by(trouble => trouble.revision)
}
