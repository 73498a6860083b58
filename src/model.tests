// Whole setups on generated floors, compared with a slow model that's written from the spec's
// words. The model names a part by its places, as in "K-a" or "K-a-b", and calls nothing of the
// program's.
import ./drive { Drive, Load, Outcome, Part }
import ./floor { Floor, Move }
import ./overview
import ./plan { Plan }
import ./proposals
import ./samples { move_in, path, sketch }

const possible_aisles: List<Text> = [
  "K-a", "a-T1", "T1-T2", "a-b", "b-T2", "K-b", "b-T3", "K-T1", "a-T3",
]

type Choice = Int where 0 <= it < 360

fn pick(options: [Text], choice: Choice) -> Text { options[choice % options.size] }

fn reverse_of(part: Str) -> Text { part.split('-').list().reversed().join("-") }

fn contains(places: Str, part: Str) -> Bool { "-{places}-".contains("-{part}-") }

fn ends_of(part: Str) -> List<Text> { part.split('-').map(name => "{name}") }

// Each way to drive one more aisle after these places.
fn onward(aisles: [Text], from: Str) -> List<Text> {
  aisles
    .flat_map(aisle => [aisle, reverse_of(aisle)])
    .filter(leg => ends_of(leg)[0] == from)
    .map(leg => ends_of(leg)[1])
}

fn all_parts(aisles: [Text]) -> List<Text> {
  legs = aisles.flat_map(aisle => [aisle, reverse_of(aisle)])
  legs + legs.flat_map(leg => onward(aisles, ends_of(leg)[1]).map(to => "{leg}-{to}"))
}

// Whether a robot can leave the kitchen, visit the table and come back, on usable parts alone.
fn has_way(aisles: [Text], name: Str, usable: [Text]) -> Bool {
  var reached =
    onward(aisles, "K").filter(to => usable.has("K-{to}")).map(to => ("K-{to}", to == name))
  var at = 0
  while at < reached.size {
    (leg, has_served) = copy reached[at]
    here = ends_of(leg)[1]
    if here == "K" and has_served { return true }
    for to in onward(aisles, here) {
      if usable.has("{leg}-{to}") and usable.has("{here}-{to}") {
        reached.push_unique(("{here}-{to}", has_served or to == name))
      }
    }

    at += 1
  }

  false
}

type Happening = drove(Text, Load, Outcome) | changed(Text)

// The latest thing that bears on the part decides.
fn has_passed(log: [Happening], load: Load, part: Str) -> Bool {
  for happening in reverse log {
    match happening {
      :changed(aisle) => if contains(part, aisle) or contains(part, reverse_of(aisle)) {
        return false
      }
      :drove(places, carried, outcome) => if contains(places, part) {
        if outcome is :blocked or (outcome is :spilled and load is :soup) { return false }
        if outcome is :clean and (carried is :soup or load is :empty) { return true }
      }
    }
  }

  false
}

// The program's floor, and the model's account of the same.
type Setup { cafe: Floor, aisles: List<Text>, log: List<Happening> = [] }

fn plan_of(aisles: [Text]) -> Plan {
  Plan { ..sketch(aisles.join(" ")), tables: ["T1", "T2", "T3"], waiting_spots: ["a", "b"] }
}

fn Setup.new(missing: [Choice]) -> Setup {
  left_out = missing.first_items(5).map(choice => pick(possible_aisles, choice))
  aisles = possible_aisles.filter(aisle => not left_out.has(aisle))
  Setup { cafe: Floor(plan_of(aisles)), aisles }
}

fn Setup.drive(edit self, places: Str, load: Load, outcome: Outcome) {
  @cafe.record(Drive { path: path(places), load, outcome }, @cafe.revision)
  @log.push(:drove(places, load, outcome))
}

type Step =
  | follow(Outcome)
  | follow_cleanly
  | wander(Choice, List<Choice>, Load, Outcome)
  | move_aisle(Choice)
  | move_place(Choice)
  | add_or_remove_aisle(Choice)

fn possible(load: Load, outcome: Outcome) -> Outcome {
  if load is :empty and outcome is :spilled { :clean } else { outcome }
}

fn Setup.take_step(edit self, step: Step) {
  match step {
    :follow(outcome) => if proposals.next(@cafe) is some(next) {
      @drive(next.path.join("-"), next.load, possible(next.load, outcome))
    }
    :follow_cleanly => @take_step(:follow(:clean))
    :wander(start, turns, load, outcome) => {
      var places = ends_of(pick(@aisles, start))
      for choice in turns.first_items(8) {
        places.push(pick(onward(@aisles, places[places.size - 1]), choice))
      }

      @drive(places.join("-"), load, possible(load, outcome))
    }
    :move_aisle(choice) => {
      @cafe.move_furniture(move_in(pick(@aisles, choice)))
      @log.push(:changed(pick(@aisles, choice)))
    }
    :move_place(choice) => {
      name = pick(["K", "a", "b", "T1", "T2", "T3"], choice)
      @cafe.move_furniture(Move { places: [name] })
      for to in onward(@aisles, name) { @log.push(:changed("{name}-{to}")) }
    }
    :add_or_remove_aisle(choice) => {
      aisle = pick(possible_aisles, choice)
      if @aisles == [aisle] { return }
      if @aisles.find(aisle) is some(at) { _ = @aisles.remove(at) } else { @aisles.push(aisle) }
      @cafe.replan(plan_of(@aisles))
      @log.push(:changed(aisle))
    }
  }
}

fn name_of(part: Part) -> Text {
  match part {
    :aisle(from, to) => "{from}-{to}"
    :turn(from, at, to) => "{from}-{at}-{to}"
  }
}

// Expects that the tables with a way over the usable parts are approved, by such a way, and no
// others.
fn Setup.expect_approved(self, load: Load, usable: [Text]) {
  routes = overview.of(@cafe).approved_routes.filter(route => route.load == load)
  expect routes.map(route => route.table)
    == @cafe.plan.tables.filter(name => has_way(@aisles, name, usable))
  for route in routes {
    places = route.out + route.back[1..]
    expect route.length_cm == 100 * (places.size - 1)
    for i in 1..places.size {
      expect usable.has(places[i - 1..i + 1].join("-"))
        and usable.has(places[max(i - 2, 0)..i + 1].join("-"))
    }
  }
}

test "a table is approved just when the log shows a way that has passed" (
  missing: List<Choice>,
  steps: List<Step>,
) {
  var setup = Setup(missing)
  for step in steps.first_items(30) {
    setup.take_step(step)
    for load in Load.all {
      passed = all_parts(setup.aisles).filter(part => has_passed(setup.log, load, part))
      setup.expect_approved(load, passed)
    }
  }
}

// A heavy tray may get stuck where an empty one gets through.
type Hazard = blocks | blocks_soup | spills

fn true_outcome(hazards: [(Text, Hazard)], places: Str, load: Load) -> Outcome {
  met = hazards.filter(((part, _)) => contains(places, part)).map(((_, hazard)) => hazard)
  if met.has(:blocks) or (load is :soup and met.has(:blocks_soup)) { return :blocked }
  if load is :soup and met.has(:spills) { :spilled } else { :clean }
}

// Follows the proposals to their end on a floor with these hazards.
fn Setup.finish(edit self, hazards: [(Text, Hazard)]) {
  for _ in 0..500 {
    next = proposals.next(@cafe) else return
    places = next.path.join("-")
    expect not next.tests.is_empty()
    if next.purpose is :locate_trouble {
      expect @log.any(happening => {
        happening is :drove(longer, _, :blocked | :spilled)
          and longer != places
          and contains(longer, places)
      })
    }

    outcome = true_outcome(hazards, places, next.load)
    @drive(places, next.load, outcome)
    if next.purpose is :prove_route and outcome is not :clean and next.path.size > 2 {
      expect proposals.next(@cafe) is some(shorter)
        and shorter.purpose is :locate_trouble
        and shorter.path.size < next.path.size
    }
  }

  panic("the proposals don't end")
}

// Expects that the report says what's really true of the floor.
fn Setup.expect_truth(self, hazards: [(Text, Hazard)]) {
  shown = overview.of(@cafe)
  expect shown.is_finished and shown.retests.is_empty()
  for (load, no_way) in [
    (Load.empty, shown.unreachable[..]),
    (Load.soup, shown.unsuitable_for_soup[..]),
  ] {
    usable = all_parts(@aisles).filter(part => true_outcome(hazards, part, load) is :clean)
    @expect_approved(load, usable)
    expect no_way == @cafe.plan.tables.filter(name => not has_way(@aisles, name, usable))
  }

  for trouble in shown.trouble {
    expect hazards.any(((part, _)) => part == name_of(trouble.part))
  }
}

test "the proposals end at the truth about a floor, and again after a move" (
  missing: List<Choice>,
  drawn: List<(Choice, Hazard)>,
  moved: Choice,
  added: List<(Choice, Hazard)>,
) {
  var setup = Setup(missing)
  parts = all_parts(setup.aisles)
  var hazards = drawn.first_items(12).map(((choice, hazard)) => (pick(parts, choice), hazard))
  setup.finish(hazards)
  setup.expect_truth(hazards)

  // The move clears the hazards in one aisle, and brings others.
  aisle = pick(setup.aisles, moved)
  touched = parts.filter(part => contains(part, aisle) or contains(part, reverse_of(aisle)))
  hazards.retain(((part, _)) => not touched.has(part))
  hazards += added.first_items(2).map(((choice, hazard)) => (pick(touched, choice), hazard))
  setup.take_step(:move_aisle(moved))
  setup.finish(hazards)
  setup.expect_truth(hazards)
}

test "whatever was reported before, the proposals end" (
  missing: List<Choice>,
  steps: List<Step>,
  drawn: List<(Choice, Hazard)>,
) {
  var setup = Setup(missing)
  for step in steps.first_items(30) { setup.take_step(step) }
  parts = all_parts(setup.aisles)
  setup.finish(drawn.first_items(12).map(((choice, hazard)) => (pick(parts, choice), hazard)))
  expect overview.of(setup.cafe).is_finished
}
