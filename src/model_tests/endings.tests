// Whole setups, which follow the proposals to their end on floors with hidden hazards.
import ../drive { Load, Outcome }
import ../model/hazards { Hazard, true_outcome }
import ../model/layout { tables }
import ../model/log { is_lone_failure }
import ../model/names { all_parts, contains, is_on_any, places_in, reverse_of }
import ../overview
import ../proposals
import ../samples { path }
import ./checks { expect_approved, expect_shortening }
import ./generators {
  Choice, hazards_on, Opening, pick, rearrange, set_up, Step, take_step, Upheaval, walk,
}
import ./harness { Setup }
import ./told { name_of }

// Follows the proposals to their end on a floor with these hazards.
fn finish(edit setup: Setup, hazards: [(Text, Hazard)]) {
  for _ in 0..500 {
    if setup.shortens { expect_shortening(setup) }
    next = proposals.next(setup.cafe, setup.robot, setup.shortens) else return
    places = next.path.join("-")
    expect not next.tests.is_empty()
    if next.purpose is :locate_trouble {
      last_try = setup.log.find_last_where(it => it.drive() == (places, next.load))
      expect (last_try is some(at) and is_lone_failure(setup.log, at)) or setup.log.any(entry => {
        entry.hunted() is some((longer, _)) and longer != places and contains(longer, places)
      })
    }

    setup.try_drive(hazards, places, next.load)

    // She may leave the robot anywhere along the drive.
    if setup.robot is not none { setup.robot = next.path[setup.revision() % next.path.size] }
    log = setup.log
    (failed, _) = log[log.size - 1].hunted() else continue
    if next.purpose is not :locate_trouble and path(failed).size > 2 {
      expect proposals.next(setup.cafe) is some(after)
        and after.purpose is :locate_trouble
        and if is_lone_failure(log, log.size - 1) {
          after.path == path(failed)
        } else {
          after.path.size < path(failed).size
        }
    }
  }

  panic("the proposals don't end")
}

// Expects that the report says what's really true of the floor.
fn expect_truth(setup: Setup, hazards: [(Text, Hazard)]) {
  shown = overview.of(setup.cafe)
  expect shown.is_finished and shown.retests.is_empty()
  for (load, no_way) in [
    (Load.empty, shown.unreachable[..]),
    (Load.soup, shown.unsuitable_for_soup[..]),
  ] {
    usable = all_parts(setup.aisles()).filter(part => true_outcome(hazards, part, load) is :clean)
    passed = setup.passed(load)
    expect passed.all(part => usable.has(part))
    expect tables.all(
      name => setup.layout.has_way(name, passed) == setup.layout.has_way(name, usable)
    )
    expect_approved(setup, load, passed)
    expect no_way == setup.cafe.plan.tables.filter(name => not setup.layout.has_way(name, usable))
  }

  for trouble in shown.trouble {
    expect hazards.any(((part, _)) => part == name_of(trouble.part))
  }
}

test "the proposals end at the truth about a floor, and again after a move" (
  opening: Opening,
  drawn: List<(Choice, Hazard)>,
  moved: Choice,
  added: List<(Choice, Hazard)>,
) {
  var setup = set_up(opening)
  parts = all_parts(setup.aisles())
  var hazards = hazards_on(parts, drawn.first_items(12))
  finish(edit setup, hazards)
  expect_truth(setup, hazards)

  // The move clears the hazards in one aisle, and brings others.
  aisle = pick(setup.aisles(), moved)
  touched = parts.filter(part => is_on_any(part, [aisle]))
  hazards.retain(((part, _)) => not touched.has(part))
  hazards += hazards_on(touched, added.first_items(2))
  take_step(edit setup, :move_aisle(moved))
  finish(edit setup, hazards)
  expect_truth(setup, hazards)
}

test "a cart that turns up after the setup is on no route, once it's been blamed" (
  opening: Opening,
  strolls: [(Choice, [Choice; 8]); 4],
  choice: Choice,
  load: Load,
) {
  var setup = set_up(opening)
  for (start, turns) in strolls { setup.drive(walk(setup, start, turns), :soup, :clean) }
  finish(edit setup, [])

  met = pick(all_parts(setup.aisles()).filter(part => places_in(part).size == 2), choice)
  cart: List<(Text, Hazard)> = [(met, :blocks), (reverse_of(met), :blocks)]
  for _ in 0..2 { setup.try_drive(cart, met, load) }
  for is_finished in [false, true] {
    if is_finished { finish(edit setup, cart) }
    for route in overview.of(setup.cafe).approved_routes {
      expect true_outcome(cart, (route.out + route.back[1..]).join("-"), route.load) is :clean
    }
  }
}

test "a guest who gets in the way of any one drive closes nothing" (
  opening: Opening,
  head_start: Choice,
  upheavals: List<Upheaval>,
  unasked: (Choice, List<Choice>, Load)?,
  outcome: Outcome,
) {
  var setup = set_up(opening)
  for _ in 0..head_start % 7 { take_step(edit setup, :follow_cleanly) }
  rearrange(edit setup, upheavals.first_items(2))
  take_step(edit setup, match unasked {
    some((start, turns, load)) => :wander(start, turns, load, outcome)
    none => :follow(outcome)
  })

  finish(edit setup, [])
  expect_truth(setup, [])
}

test "whatever was reported before, the proposals end" (
  opening: Opening,
  steps: List<Step>,
  drawn: List<(Choice, Hazard)>,
) {
  var setup = set_up(opening)
  for step in steps.first_items(30) { take_step(edit setup, step) }
  parts = all_parts(setup.aisles())
  finish(edit setup, hazards_on(parts, drawn.first_items(12)))
  expect overview.of(setup.cafe).is_finished
}

test "shortening ends with no route over a quarter longer than the floor's hazards allow" (
  opening: Opening,
  drawn: List<(Choice, Hazard)>,
  strolls: [(Choice, [Choice; 8], Load); 4],
  upheavals: List<Upheaval>,
) {
  var setup = Setup { ..set_up(opening), shortens: true }
  rearrange(edit setup, upheavals.first_items(1))
  parts = all_parts(setup.aisles())
  hazards = hazards_on(parts, drawn.first_items(8))

  // These leave long ways that need few tests, and so make detours.
  for (start, turns, load) in strolls { setup.try_drive(hazards, walk(setup, start, turns), load) }
  finish(edit setup, hazards)
  expect_truth(setup, hazards)
  for route in overview.of(setup.cafe).approved_routes {
    sound = parts.filter(part => true_outcome(hazards, part, route.load) is :clean)
    expect setup.layout.least_cost(setup.layout.lengths_of(sound), route.table) is some(least_cm)
      and 4 * route.length_cm <= 5 * least_cm
  }
}

test "whatever was reported before, the drives that shorten follow from the log, and end" (
  opening: Opening,
  steps: List<Step>,
  drawn: List<(Choice, Hazard)>,
) {
  var setup = set_up(opening)
  finish(edit setup, [])
  for step in steps.first_items(20) { take_step(edit setup, step) }
  parts = all_parts(setup.aisles())
  setup.shortens = true
  finish(edit setup, hazards_on(parts, drawn.first_items(12)))
  expect overview.of(setup.cafe).is_finished
}
