// After any steps, the passes, the report and the next drive follow from the model's log.
import ../drive { Drive, Load, Outcome }
import ../model/choices { usefulness }
import ../model/layout { Layout }
import ../model/log { has_passed }
import ../model/names { aisles_along, all_parts, parts_along, places_in }
import ../overview
import ../proposals
import ../samples { path }
import ./checks {
  expect_approach, expect_approved, expect_deserved, expect_hunt, expect_outlook,
  expect_round_if_any, passes_in,
}
import ./generators {
  Choice, Opening, pick, possible, rearrange, set_up, Step, take_step, Upheaval, walk,
}
import ./harness { Setup }
import ./told { name_of }

test "a table is approved just when the log shows a way that has passed" (
  opening: Opening,
  steps: List<Step>,
) {
  var setup = set_up(opening)
  for step in steps.first_items(30) {
    take_step(edit setup, step)
    expect setup.cafe.revision == setup.revision()
    for load in Load.all {
      passed = setup.passed(load)
      expect passes_in(setup.cafe, load).sorted() == passed.sorted()
      expect_approved(setup, load, passed)
    }
  }
}

// Generated steps seldom prove two ways to one table, so here nearly every turn is driven.
test "the shortest of many proven ways is approved" (opening: Opening, skipped: List<Choice>) {
  var setup = set_up(opening)
  turns = all_parts(setup.aisles()).filter(part => places_in(part).size == 3)
  left_out = skipped.first_items(20).map(choice => pick(turns, choice))
  for turn in turns {
    if not left_out.has(turn) { setup.drive(turn, :empty, :clean) }
  }

  expect_approved(setup, :empty, setup.passed(:empty))
}

test "a failure takes back the same passes, whether it's reported before a move or after" (
  opening: Opening,
  start: Choice,
  turns: List<Choice>,
  upheavals: List<Upheaval>,
  is_spill: Bool,
) {
  var early = set_up(opening)
  for part in all_parts(early.aisles()) { early.drive(part, :soup, :clean) }
  var late = copy early
  (places, seen) = (walk(early, start, turns), early.revision())
  outcome: Outcome = if is_spill { :spilled } else { :blocked }

  early.drive(places, :soup, outcome)
  rearrange(edit early, upheavals.first_items(3))

  // It may be refused, so long as that loses nothing.
  rearrange(edit late, upheavals.first_items(3))
  late.cafe.record(Drive { path: path(places), load: :soup, outcome, seen }, :has_room) catch _ {}
  for load in Load.all {
    expect passes_in(late.cafe, load) == passes_in(early.cafe, load)
  }
}

test "while tables wait, the report and the next drive follow from the log" (
  opening: Opening,
  head_start: Choice,
  steps: List<Step>,
) {
  var setup = set_up(opening)

  // So there's more to withdraw.
  for _ in 0..head_start % 7 { take_step(edit setup, :follow_cleanly) }
  for step in steps.first_items(20) {
    take_step(edit setup, step)
    (shown, next) = (overview.of(setup.cafe), proposals.next(setup.cafe))
    expect_deserved(setup, shown)
    expect_hunt(setup)
    (empty, soup) = (expect_outlook(setup, shown, :empty), expect_outlook(setup, shown, :soup))
    expect shown.is_finished == (next is none)
    if shown.is_finished { expect shown.waiting.is_empty() }

    proposal = next else continue
    tests = Set.of(
      parts_along(proposal.path.join("-"))
        .filter(part => not has_passed(setup.log, proposal.load, part))
    )
    expect proposal.tests.map(part => name_of(part)).sorted() == tests.keys().sorted()
    if proposal.purpose is :prove_route {
      (load, needs) = if empty.is_empty() { (Load.soup, soup) } else { (Load.empty, empty) }
      expect proposal.load == load
      expect usefulness(tests, needs) == needs.map(parts => usefulness(parts, needs)).max()
    }
  }
}

test "wherever the robot stands, its drive and its approach follow from the log" (
  opening: Opening,
  blocked: List<Choice>,
  steps: List<Step>,
) {
  var setup = set_up(opening)
  for choice in blocked.first_items(12) {  // So there's more to avoid.
    part = pick(all_parts(setup.aisles()), choice)
    for _ in 0..2 { setup.drive(part, :empty, :blocked) }
    for aisle in aisles_along(part).filter(it => it != part) { setup.drive(aisle, :empty, :clean) }
  }

  for step in steps.first_items(20) { take_step(edit setup, step) }
  usual = proposals.next(setup.cafe)
  for at in setup.cafe.plan.place_set() {
    next = proposals.next(setup.cafe, at)
    expect next?.load == usual?.load and next?.purpose == usual?.purpose
    proposal = next else continue
    expect_approach(setup, at, proposal)
    if proposal.purpose is :locate_trouble or not expect_round_if_any(setup, at, proposal) {
      expect proposal.path == usual?.path
    }
  }
}

// Generated steps seldom fail twice in one place, so here short drives crowd onto two aisles.
test "a lone failure is repeated, and only a second one gets anything blamed" (
  drives: List<(Choice, Choice, Load, Outcome, Choice?, Step?)>,
) {
  layout = Layout { kitchen: "K", lengths: Map.of_pairs([("K-a", 100), ("a-T1", 100)]) }
  var setup = Setup.on(layout)
  for (start, choice, load, outcome, stop, after) in drives.first_items(20) {
    var steps: List<Step> = [:wander(start, List.filled(choice % 3, choice), load, outcome)]
    if stop is some(reached) {
      steps.push(
        :stop(start, List.filled(choice % 5, choice), reached, none, load, outcome is :spilled)
      )
    }

    for step in steps + [after else :follow(outcome)] {
      take_step(edit setup, step)
      expect_deserved(setup, overview.of(setup.cafe))
      expect_hunt(setup)
    }
  }
}

// Generated steps seldom get an aisle blamed and then drive it the other way, so here late reports
// of one or two aisles crowd onto a floor that had all passed.
test "around a blamed aisle, the passes, retests and stale drives follow from the log" (
  drives: List<(Choice, Choice, Load, Outcome, Step?)>,
) {
  layout = Layout { kitchen: "K", lengths: Map.of_pairs([("K-T1", 100), ("T1-T2", 100)]) }
  var setup = Setup.on(layout)
  setup.drive("K-T1-K-T1-T2-T1-K", :soup, :clean)
  paths = all_parts(setup.aisles()).filter(part => part.contains("K"))
  for (choice, delay, load, outcome, after) in drives.first_items(12) {
    for _ in 0..2 {
      seen = max(setup.revision() - delay % 4, 1)
      setup.drive_late(pick(paths, choice % 9), load, possible(load, outcome), seen)
    }

    if after is some(step) { take_step(edit setup, step) }
    for each_load in Load.all {
      expect passes_in(setup.cafe, each_load).sorted() == setup.passed(each_load).sorted()
      _ = expect_outlook(setup, overview.of(setup.cafe), each_load)
    }
  }
}
