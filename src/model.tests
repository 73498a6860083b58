// Whole setups on generated floors, compared with a slow model that's written from the spec's
// words. The model names a part by its places, as in "K-a" or "K-a-b", and calls nothing of the
// program's.
import ./approval
import ./drive { Drive, Load, Outcome, Part }
import ./floor { Floor, Move }
import ./overview { Report, Trouble }
import ./plan { Aisle, Length, Place, Plan }
import ./proposals { Proposal }
import ./samples { move_in, path }
import ./shortening

const possible_aisles: List<Text> = [
  "K-a", "a-T1", "T1-T2", "a-b", "b-T2", "K-b", "b-T3", "K-T1", "a-T3",
]

const tables: List<Text> = ["T1", "T2", "T3"]
const other_places: List<Text> = ["K", "a", "b"]

// Few enough for ties, and far enough apart that the way with the fewest aisles often isn't the
// shortest.
const possible_lengths: List<Length> = [100, 100, 1, 250, 400, 900, 100_000]

type Choice = Int where 0 <= it < 360

fn pick(options: [Text], choice: Choice) -> Text { options[choice % options.size] }

fn reverse_of(part: Str) -> Text { part.split('-').list().reversed().join("-") }

fn contains(places: Str, part: Str) -> Bool { "-{places}-".contains("-{part}-") }

fn places_in(part: Str) -> List<Text> { part.split('-').map(name => "{name}") }

// Each way to drive one more aisle after these places.
fn onward(aisles: [Text], from: Str) -> List<Text> {
  aisles
    .flat_map(aisle => [aisle, reverse_of(aisle)])
    .filter(leg => places_in(leg)[0] == from)
    .map(leg => places_in(leg)[1])
}

fn all_parts(aisles: [Text]) -> List<Text> {
  legs = aisles.flat_map(aisle => [aisle, reverse_of(aisle)])
  legs + legs.flat_map(leg => onward(aisles, places_in(leg)[1]).map(to => "{leg}-{to}"))
}

// The aisles and turns of a drive such as "K-a-b", in order, and as often as it drives them.
fn parts_along(places: Str) -> List<Text> {
  names = places_in(places)
  List.filled_by(2 * names.size - 3, i => names[i / 2..].first_items(2 + i % 2).join("-"))
}

fn aisles_along(places: Str) -> List<Text> {
  parts_along(places).filter(part => places_in(part).size == 2)
}

fn is_on_any(part: Str, aisles: [Text]) -> Bool {
  aisles.any(aisle => contains(part, aisle) or contains(part, reverse_of(aisle)))
}

// The least that it costs to leave the kitchen, visit the table and come back, if the only parts
// that can be used are those that have a cost.
fn least_cost(costs: Map<Text, Int>, kitchen: Text, name: Str) -> Int? {
  places = other_places + tables
  var best = Map<(Text, Text, Bool), Int>(), queue = Deque<(Text, Text, Bool, Int)>()
  for to in places {
    queue.push_back((kitchen, to, to == name, costs.get("{kitchen}-{to}") else continue))
  }

  while queue.pop_front() is some((from, here, has_served, cost)) {
    if best.get((from, here, has_served)) is some(known) and known <= cost { continue }
    best[(from, here, has_served)] = cost
    for to in places {
      aisle = costs.get("{here}-{to}") else continue
      turn = costs.get("{from}-{here}-{to}") else continue
      queue.push_back((here, to, has_served or to == name, cost + turn + aisle))
    }
  }

  places.filter_map(from => best.get((from, kitchen, true))).min()
}

// `parts` is what the failure counts against. `hunted` is the drive in which its trouble is to be
// located, or none if some of that had changed before it was reported.
data Failure { parts: List<Text>, load: Load, outcome: Outcome, hunted: Text? }

// A change lists the aisles that it touched, and then those of them that left the plan.
type Happening =
  | passed(Text, Load)
  | failed(Failure)
  | recalled(Text)
  | changed(List<Text>, List<Text>)

// Each revision has at least one entry, and a failure is the last of its revision.
data Entry { revision: Int, happening: Happening }

// The places and the load of a failed drive whose trouble is to be located.
fn Entry.hunted(self) -> (Text, Load)? {
  :failed(failure) = @happening else return none
  (try failure.hunted, failure.load)
}

// The same, or those of a clean drive.
fn Entry.drive(self) -> (Text, Load)? {
  if @happening is :passed(places, load) { (places, load) } else { @hunted() }
}

fn latest_revision(log: [Entry]) -> Int { log.last()?.revision else 0 }

fn has_since(log: [Entry], seen: Int, is_wanted: fn(Happening) -> Bool) -> Bool {
  log.any(entry => entry.revision > seen and is_wanted(entry.happening))
}

// What the log says about a part, with the revision that decided it.
type Verdict = unknown | passed | failed(Int) | changed(Int)

// The latest thing that bears on the part decides.
fn verdict(log: [Entry], load: Load, part: Str) -> Verdict {
  for at, entry in reverse log {
    match entry.happening {
      :passed(places, carried) => if contains(places, part)
          and (carried is :soup or load is :empty) {
        return :passed
      }
      :failed(failure) => if failure.parts.has(part)
          and (failure.outcome is :blocked or load is :soup) {
        return :failed(entry.revision)
      }
      :recalled(aisle) => if part == aisle
          and verdict(log[..at], load, part) is :passed | :changed(_) {
        return :changed(entry.revision)
      }
      :changed(aisles, _) => if is_on_any(part, aisles) { return :changed(entry.revision) }
    }
  }

  :unknown
}

fn has_passed(log: [Entry], load: Load, part: Str) -> Bool { verdict(log, load, part) is :passed }

// Whether this entry is a failed drive of just one aisle or one turn, and no earlier failure
// counted against that.
fn is_lone_failure(log: [Entry], at: Int) -> Bool {
  log[at].hunted() is some((places, load))
    and places_in(places).size <= 3
    and verdict(log[..at], load, places) is not :failed(_)
}

// Whether the aisle's own drive has failed with this load after an earlier failure, and that still
// stands. Soup isn't blamed where an empty tray already is.
fn is_blamed(log: [Entry], load: Load, aisle: Str) -> Bool {
  for at, entry in reverse log {
    if verdict(log[..at + 1], load, aisle) is not :failed(_) { return false }
    if entry.hunted() is some((places, carried))
        and places == aisle
        and carried == load
        and not is_lone_failure(log, at)
        and (load is :empty or not is_blamed(log[..at], :empty, aisle)) {
      return true
    }
  }

  false
}

// What happens when a drive counts in full, and comes after these entries.
fn whole_drive(log: [Entry], places: Str, load: Load, outcome: Outcome) -> List<Happening> {
  if outcome is :clean { return [:passed(places, load)] }
  failed: Happening = :failed(Failure { parts: parts_along(places), load, outcome, hunted: places })
  is_new_blame = outcome is :blocked
    and places_in(places).size == 2
    and verdict(log, load, places) is :failed(_)
    and not is_blamed(log, load, places)
    and not is_blamed(log, :empty, places)
  if is_new_blame { [:recalled(reverse_of(places)), failed] } else { [failed] }
}

// Whether a drive has said anything about the part since its aisles were put in the plan.
fn has_had_result(log: [Entry], load: Load, part: Str) -> Bool {
  removal =
    log.find_last_where(it => it.happening is :changed(_, removed) and is_on_any(part, removed))
  drives = log[removal else 0..].filter(it => it.happening is not :changed(..))
  verdict(drives, load, part) is not :unknown
}

type Layout { kitchen: Text, lengths: Map<Text, Length> }

fn Layout.aisles(self) -> List<Text> { @lengths.keys() }

// A turn has no length.
fn Layout.length_of(self, part: Str) -> Int {
  @lengths.get(part) else @lengths.get(reverse_of(part)) else 0
}

// The same plan can be written in either direction.
fn Layout.plan(self, is_backward: Bool = false) -> Plan {
  aisles = @lengths.map((aisle, length_cm) => {
    ends = path(if is_backward { reverse_of(aisle) } else { aisle })
    Aisle { from: ends[0], to: ends[1], length_cm }
  })

  Plan {
    kitchen: @kitchen,
    tables: tables.map(name => name),
    waiting_spots: other_places.filter(name => name != @kitchen).map(name => name),
    aisles: if is_backward { aisles.reversed() } else { aisles },
  }
}

type Edit = remove_aisle(Choice) | set_length(Choice, Choice) | move_kitchen(Choice)

// Giving a length to an aisle that's missing adds it.
fn Layout.apply(edit self, change: Edit) {
  match change {
    :remove_aisle(choice) => if @lengths.size > 1 {
      _ = @lengths.swap_remove(pick(@aisles(), choice))
    }
    :set_length(choice, length) =>
      @lengths[pick(possible_aisles, choice)] = possible_lengths[length % possible_lengths.size]
    :move_kitchen(choice) => @kitchen = pick(other_places, choice)
  }
}

// What the first plan is drawn from, whether the installer says where a proposed drive stopped, and
// where the robot first stands, if she asks for rounds.
data Opening {
  lengths: [Choice; 9],
  missing: List<Choice>,
  kitchen: Choice,
  says_where: Bool,
  robot: Choice?,
}

// The program's floor, and the model's account of the same.
type Setup {
  cafe: Floor,
  layout: Layout,
  log: List<Entry>,
  says_where: Bool = false,
  robot: Place? = none,
  shortens: Bool = false,
}

fn Setup.new(opening: Opening) -> Setup {
  var layout = Layout { kitchen: pick(other_places, opening.kitchen), lengths: Map() }
  for at, length in opening.lengths { layout.apply(:set_length(at, length)) }
  for choice in opening.missing.first_items(5) { layout.apply(:remove_aisle(choice)) }
  robot = opening.robot.map(choice => copy path(pick(other_places + tables, choice))[0])
  Setup { ..Setup.on(layout), says_where: opening.says_where, robot }
}

fn Setup.on(layout: Layout) -> Setup {
  first = Entry { revision: 1, happening: :changed(layout.aisles(), []) }
  Setup { cafe: Floor(layout.plan()), layout, log: [first] }
}

fn Setup.revision(self) -> Int { latest_revision(@log) }

// Adds a revision to the log.
fn Setup.note(edit self, happenings: [Happening]) {
  revision = @revision() + 1
  for happening in happenings { @log.push(Entry { revision, happening }) }
}

fn Setup.aisles(self) -> List<Text> { @layout.aisles() }

fn Setup.drive(edit self, places: Str, load: Load, outcome: Outcome) {
  @cafe.record(Drive { path: path(places), load, outcome, seen: @cafe.revision }, :has_room)
  @note(whole_drive(@log, places, load, outcome))
}

fn Setup.stale_aisles(self, places: Str, seen: Int) -> List<Text> {
  possible_parts = all_parts(@aisles())
  aisles_along(places).filter(leg => {
    not possible_parts.has(leg)
      or has_since(@log, seen, it => it is :changed(aisles, _) and is_on_any(leg, aisles))
  })
}

fn Setup.has_failed_since(self, places: Str, load: Load, seen: Int) -> Bool {
  parts = parts_along(places)
  parts.any(part => verdict(@log, load, part) is :failed(at) and at > seen)
    or has_since(@log, seen, it => it is :recalled(aisle) and parts.has(aisle))
    or overview.of(@cafe).trouble.any(found => {
      found.load == load and parts.has(name_of(found.part)) and found.revision > seen
    })
}

// Reports a drive that began at revision `seen`. A clean one has to be refused if one of its aisles
// has changed since, another has failed or been blamed there, or a block has been blamed on one of
// its aisles the other way. A failed one has to be taken unless all of its aisles have changed. An
// aisle that's missing counts as changed if any has been removed.
fn Setup.drive_late(edit self, places: Str, load: Load, outcome: Outcome, seen: Int) {
  (legs, possible_parts) = (aisles_along(places), all_parts(@aisles()))
  is_off_plan = legs.any(leg => not possible_parts.has(leg))
    and not has_since(@log, seen, it => it is :changed(_, removed) and not removed.is_empty())
  (stale, has_failed) = (@stale_aisles(places, seen), @has_failed_since(places, load, seen))
  late = Drive { path: path(places), load, outcome, seen }
  if is_off_plan and outcome is :clean {
    expect @cafe.record(late, :has_room) fails :changed_after(_) | :no_aisle_after(_)
  } else if is_off_plan {
    expect @cafe.record(late, :has_room) fails :no_aisle_after(_)
  } else if stale == legs or (outcome is :clean and not stale.is_empty()) {
    expect @cafe.record(late, :has_room) fails :changed_after(_)
  } else if has_failed and outcome is :clean {
    expect @cafe.record(late, :has_room) fails :failed_since
  } else {
    @cafe.record(late, :has_room)
    if stale.is_empty() { return @note(whole_drive(@log, places, load, outcome)) }
    parts = parts_along(places).filter(part => not is_on_any(part, stale))
    @note([:failed(Failure { parts, load, outcome, hunted: none })])
  }
}

// Reports a drive that stopped. Its two pieces are judged apart, and it has to be taken if either
// counts.
fn Setup.stop(edit self, places: Str, load: Load, outcome: Outcome, reached: Size, seen: Int) {
  (names, parts) = (places_in(places), parts_along(places))
  (before, next_aisle) = (names[..reached + 1].join("-"), parts[2 * reached])
  var pieces = List<Happening>()
  if reached > 0
      and @stale_aisles(before, seen).is_empty()
      and not @has_failed_since(before, load, seen) {
    pieces.push(:passed(before, load))
  }

  if @stale_aisles(next_aisle, seen).is_empty() {
    match parts.get(2 * reached - 1) {
      none => pieces += whole_drive(@log, next_aisle, load, outcome)
      some(turn) if @stale_aisles(turn, seen).is_empty() =>
        pieces.push(:failed(Failure { parts: [turn, next_aisle], load, outcome, hunted: turn }))
      else => pieces.push(:failed(Failure { parts: [next_aisle], load, outcome, hunted: none }))
    }
  }

  stopped = Drive { path: path(places), load, outcome, seen, reached }
  if pieces.is_empty() {
    expect @cafe.record(stopped, :has_room) fails :changed_after(_)
  } else {
    @cafe.record(stopped, :has_room)
    @note(pieces)
  }
}

type Step =
  | follow(Outcome)
  | follow_cleanly
  | wander(Choice, List<Choice>, Load, Outcome)
  | drive_again_late(Choice, Choice, Load, Outcome)
  | stop(Choice, List<Choice>, Choice, Choice?, Load, Bool)
  | move_aisle(Choice)
  | move_place(Choice)
  | redraw(List<Edit>, Bool)

fn possible(load: Load, outcome: Outcome) -> Outcome {
  if load is :empty and outcome is :spilled { :clean } else { outcome }
}

fn Setup.walk(self, start: Choice, turns: [Choice]) -> Text {
  var places = places_in(pick(@aisles(), start))
  for choice in turns.first_items(8) {
    places.push(pick(onward(@aisles(), places[places.size - 1]), choice))
  }

  places.join("-")
}

fn Setup.take_step(edit self, step: Step) {
  match step {
    :follow(outcome) => if proposals.next(@cafe, @robot) is some(next) {
      @drive(next.path.join("-"), next.load, possible(next.load, outcome))
    }
    :follow_cleanly => @take_step(:follow(:clean))
    :wander(start, turns, load, outcome) =>
      @drive(@walk(start, turns), load, possible(load, outcome))
    :drive_again_late(choice, delay, load, outcome) => {
      driven = @log.filter_map(it => it.drive()?.0)
      places = pick(driven.last_items(4) + [pick(@aisles(), choice)], choice)
      @drive_late(places, load, possible(load, outcome), max(@revision() - delay % 6, 0))
    }
    :stop(start, turns, choice, delay, load, is_spill) => {
      places = @walk(start, turns)
      outcome: Outcome = if is_spill and load is :soup { :spilled } else { :blocked }
      seen = max(@revision() - (delay else 0) % 6, 0)
      @stop(places, load, outcome, choice % places.count("-"), seen)
    }
    :move_aisle(choice) => {
      @cafe.move_furniture(move_in(pick(@aisles(), choice)))
      @note([:changed([pick(@aisles(), choice)], [])])
    }
    :move_place(choice) => {
      name = pick(other_places + tables, choice)
      @cafe.move_furniture(Move { places: [name] })
      @note([:changed(onward(@aisles(), name).map(to => "{name}-{to}"), [])])
    }
    :redraw(edits, is_backward) => {
      before = copy @layout.lengths
      for change in edits.first_items(3) { @layout.apply(change) }
      @cafe.replan(@layout.plan(is_backward), :has_room)
      touched = possible_aisles.filter(aisle => before.get(aisle) != @layout.lengths.get(aisle))
      @note([:changed(touched, touched.filter(aisle => not @layout.lengths.has(aisle)))])
    }
  }
}

fn name_of(part: Part) -> Text {
  match part {
    :aisle(from, to) => "{from}-{to}"
    :turn(from, at, to) => "{from}-{at}-{to}"
  }
}

fn Setup.lengths_of(self, usable: [Text]) -> Map<Text, Int> {
  Map.of(usable, part => (part, @layout.length_of(part)))
}

fn Setup.has_way(self, name: Str, usable: [Text]) -> Bool {
  least_cost(@lengths_of(usable), @layout.kitchen, name) is not none
}

// Expects that this leads to the table and back, as cheaply as can be, and returns its parts.
fn Setup.expect_cheapest(
  self,
  costs: Map<Text, Int>,
  name: Str,
  out: [Place],
  back: [Place],
) -> List<Text> {
  expect out.first() == @layout.kitchen and out.last() == name
  expect out.count(place => place == name) == 1
  expect back.first() == name and back.last() == @layout.kitchen
  parts = parts_along((out + back[1..]).join("-"))
  expect parts.all(part => costs.has(part))
  expect parts.sum(part => costs[part]) == least_cost(costs, @layout.kitchen, name)
  parts
}

// Expects that the tables with a way over the usable parts are approved, by the shortest such way,
// and no others.
fn Setup.expect_approved(self, load: Load, usable: [Text]) {
  routes = overview.of(@cafe).approved_routes.filter(route => route.load == load)
  expect routes.map(route => "{route.table}") == tables.filter(name => @has_way(name, usable))
  for route in routes {
    parts = @expect_cheapest(@lengths_of(usable), route.table, route.out, route.back)
    expect route.length_cm == parts.sum(part => @layout.length_of(part))
  }
}

fn Setup.passed(self, load: Load) -> List<Text> {
  all_parts(@aisles()).filter(part => has_passed(@log, load, part))
}

fn passes_in(cafe: Floor, load: Load) -> List<Text> {
  cafe.results.standings.filter_map(((its_load, part), standing) => {
    if its_load == load and standing is :passed(_) { name_of(part) } else { none }
  })
}

test "a table is approved just when the log shows a way that has passed" (
  opening: Opening,
  steps: List<Step>,
) {
  var setup = Setup(opening)
  for step in steps.first_items(30) {
    setup.take_step(step)
    expect setup.cafe.revision == setup.revision()
    for load in Load.all {
      passed = setup.passed(load)
      expect passes_in(setup.cafe, load).sorted() == passed.sorted()
      setup.expect_approved(load, passed)
    }
  }
}

type Upheaval = aisle(Choice) | place(Choice) | plan(List<Edit>)

fn Setup.rearrange(edit self, upheavals: [Upheaval]) {
  for upheaval in upheavals {
    @take_step(match upheaval {
      :aisle(choice) => :move_aisle(choice)
      :place(choice) => :move_place(choice)
      :plan(edits) => :redraw(edits, false)
    })
  }
}

test "a failure takes back the same passes, whether it's reported before a move or after" (
  opening: Opening,
  start: Choice,
  turns: List<Choice>,
  upheavals: List<Upheaval>,
  is_spill: Bool,
) {
  var early = Setup(opening)
  for part in all_parts(early.aisles()) { early.drive(part, :soup, :clean) }
  var late = copy early
  (places, seen) = (early.walk(start, turns), early.revision())
  outcome: Outcome = if is_spill { :spilled } else { :blocked }

  early.drive(places, :soup, outcome)
  early.rearrange(upheavals.first_items(3))

  // It may be refused, so long as that loses nothing.
  late.rearrange(upheavals.first_items(3))
  late.cafe.record(Drive { path: path(places), load: :soup, outcome, seen }, :has_room) catch _ {}
  for load in Load.all {
    expect passes_in(late.cafe, load) == passes_in(early.cafe, load)
  }
}

// What it costs to prove each part that isn't ruled out: its length, and 3 m for each test.
fn Setup.costs_to_prove(self, load: Load, trouble: [Trouble]) -> Map<Text, Int> {
  avoided = trouble.filter(it => it.load == load or it.load is :empty).map(it => name_of(it.part))
  loads: List<Load> = if load is :soup { [:empty, :soup] } else { [:empty] }
  Map.of(all_parts(@aisles()).filter(part => not avoided.has(part)), part => {
    (part, @layout.length_of(part) + 300 * loads.count(it => not has_passed(@log, it, part)))
  })
}

// Expects that the report's waiting tables, tables with no way and lists of tests follow from the
// log and the trouble. Returns the unproven parts of each waiting table's way.
fn Setup.expect_outlook(self, shown: Report, load: Load) -> List<Set<Text>> {
  (passed, costs) = (@passed(load), @costs_to_prove(load, shown.trouble))
  no_way = tables.filter(name => least_cost(costs, @layout.kitchen, name) is none)
  listed = if load is :soup { shown.unsuitable_for_soup } else { shown.unreachable }
  expect listed.map(name => "{name}") == no_way

  // Several ways may tie, so the program says which it chose.
  chosen = approval.survey(@cafe, load).waiting
  waiting = tables.filter(name => not no_way.has(name) and not @has_way(name, passed))
  expect chosen.map(candidate => "{candidate.table}") == waiting
  needs = chosen.map(candidate => {
    parts = @expect_cheapest(costs, candidate.table, candidate.trip.out, candidate.trip.back)
    Set.of(parts.filter(part => not passed.has(part)))
  })

  expect shown.waiting.filter(it => it.load == load).map(it => ("{it.table}", it.tests_left))
    == List.filled_by(waiting.size, i => (waiting[i], Int(needs[i].size)))

  retests = all_parts(@aisles()).filter_map(part => {
    :changed(revision) = verdict(@log, load, part) else return none
    table_count: Int = needs.count(parts => parts.has(part))
    if table_count > 0 and has_had_result(@log, load, part) {
      (part, revision, table_count)
    } else {
      none
    }
  })

  expect shown.retests
      .filter(it => it.load == load)
      .map(it => (name_of(it.part), it.revision, it.tables_waiting))
      .sorted()
    == retests.sorted()

  others = Set.of(needs.flat_map(parts => parts.keys()))
    .filter(part => not retests.any(retest => retest.0 == part))
  expect shown.other_tests
      .filter(it => it.load == load)
      .map(it => (name_of(it.part), it.tables_waiting))
    == others.map(part => (part, Int(needs.count(parts => parts.has(part)))))
  expect shown.other_tests.map(it => it.load is :soup).is_sorted()
  needs
}

// Expects that the part failed a drive of its own with that load, after an earlier failure, and
// hasn't passed or changed since. For a turn, both of its aisles have to have passed in the
// meantime.
fn Setup.expect_deserved(self, trouble: Trouble) {
  (part, load) = (name_of(trouble.part), trouble.load)
  aisles = parts_along(part).filter(other => other != part)
  var has_failed_again = false, is_deserved = false
  log = @log
  for at, entry in log {
    so_far = log[..at + 1]
    if verdict(so_far, load, part) is not :failed(_) {
      (has_failed_again, is_deserved) = (false, false)
    } else if entry.hunted() == (part, load) {
      has_failed_again = not is_lone_failure(log, at)
    }

    if has_failed_again and aisles.all(aisle => has_passed(so_far, load, aisle)) {
      is_deserved = true
    }
  }

  expect is_deserved
}

// A part counts once for each table that needs it.
fn usefulness(parts: Set<Text>, needs: [Set<Text>]) -> Int {
  needs.sum(needed => needed.count(part => parts.has(part)))
}

test "while tables wait, the report and the next drive follow from the log" (
  opening: Opening,
  head_start: Choice,
  steps: List<Step>,
) {
  var setup = Setup(opening)
  for _ in 0..head_start % 7 { setup.take_step(:follow_cleanly) }  // So there's more to withdraw.
  for step in steps.first_items(20) {
    setup.take_step(step)
    (shown, next) = (overview.of(setup.cafe), proposals.next(setup.cafe))
    for trouble in shown.trouble { setup.expect_deserved(trouble) }
    setup.expect_hunt()
    (empty, soup) = (setup.expect_outlook(shown, :empty), setup.expect_outlook(shown, :soup))
    expect shown.is_finished == (next is none)
    if shown.is_finished { expect shown.waiting.is_empty() }

    proposal = next else continue
    tests = Set.of(
      parts_along(proposal.path.join("-"))
        .filter(part => not has_passed(setup.log, proposal.load, part))
    )
    expect proposal.tests.map(part => name_of(part)).sorted() == tests.keys().sorted()
    if proposal.purpose is :prove_route {
      (load, needs) = if empty.is_empty() { (Load.soup, soup) } else { (Load.empty, empty) }
      expect proposal.load == load
      expect usefulness(tests, needs) == needs.map(parts => usefulness(parts, needs)).max()
    }
  }
}

// The length of the shortest drive over usable parts that sets off from this place, for each aisle
// that it can end with.
fn Setup.distances(self, from: Str, usable: [Text]) -> Map<Text, Int> {
  var best = Map<Text, Int>(), queue = Deque<(Text, Int)>()
  for to in onward(@aisles(), from) { queue.push_back(("{from}-{to}", 0)) }
  while queue.pop_front() is some((leg, before)) {
    length = before + @layout.length_of(leg)
    if not usable.has(leg) or (best.get(leg) is some(known) and known <= length) { continue }
    best[leg] = length
    here = copy places_in(leg)[1]
    for to in onward(@aisles(), here) {
      if usable.has("{leg}-{to}") { queue.push_back(("{here}-{to}", length)) }
    }
  }

  best
}

fn Setup.expect_approach(self, at: Place, proposal: Proposal) {
  usable = all_parts(@aisles()).filter(part => verdict(@log, :empty, part) is not :failed(_))
  (start, approach) = (proposal.path[0], proposal.approach else panic("it was left out"))
  if at == start {
    expect approach == path(at)
    return
  }

  least = @distances(at, usable)
    .filter_map((leg, length) => if places_in(leg)[1] == start { length } else { none })
    .min()
  expect (approach is none) == (least is none)
  way = approach else return
  parts = parts_along(way.join("-"))
  expect way.first() == at and way.last() == start and parts.all(part => usable.has(part))
  expect parts.sum(part => @layout.length_of(part)) == least
}

// Returns whether some drive from this place reaches a listed test, and expects one if so.
fn Setup.expect_round_if_any(self, at: Place, proposal: Proposal) -> Bool {
  (shown, load) = (overview.of(@cafe), proposal.load)
  listed = shown.retests.filter(it => it.load == load).map(it => name_of(it.part))
    + shown.other_tests.filter(it => it.load == load).map(it => name_of(it.part))
  usable = @costs_to_prove(load, shown.trouble).keys()
  in_reach = @distances(at, usable)
  if not listed.any(part => in_reach.has(aisles_along(part)[0])) { return false }

  parts = parts_along(proposal.path.join("-"))
  expect proposal.path[0] == at
  expect parts.all(part => usable.has(part)) and parts.any(part => listed.has(part))
  expect proposal.tests.map(part => name_of(part))
    == Set.of(parts.filter(part => not has_passed(@log, load, part))).keys()
  true
}

test "wherever the robot stands, its drive and its approach follow from the log" (
  opening: Opening,
  blocked: List<Choice>,
  steps: List<Step>,
) {
  var setup = Setup(opening)
  for choice in blocked.first_items(12) {  // So there's more to avoid.
    part = pick(all_parts(setup.aisles()), choice)
    for _ in 0..2 { setup.drive(part, :empty, :blocked) }
    for aisle in aisles_along(part).filter(it => it != part) { setup.drive(aisle, :empty, :clean) }
  }

  for step in steps.first_items(20) { setup.take_step(step) }
  usual = proposals.next(setup.cafe)
  for at in setup.cafe.plan.place_set() {
    next = proposals.next(setup.cafe, at)
    expect next?.load == usual?.load and next?.purpose == usual?.purpose
    proposal = next else continue
    setup.expect_approach(at, proposal)
    if proposal.purpose is :locate_trouble or not setup.expect_round_if_any(at, proposal) {
      expect proposal.path == usual?.path
    }
  }
}

// Expects that the failure that was just reported leads to a repeat if it stands alone, and
// otherwise to a shorter drive, unless trouble on its path explains it.
fn Setup.expect_hunt(self) {
  log = @log
  (places, load) = log[log.size - 1].hunted() else return
  is_explained = overview.of(@cafe).trouble.any(it => {
    (it.load == load or it.load is :empty) and contains(places, name_of(it.part))
  })

  if is_explained { return }
  next = proposals.next(@cafe) else panic("the failure started no hunt")
  piece = next.path.join("-")
  expect next.purpose is :locate_trouble and next.load == load and contains(places, piece)
  expect (piece == places) == is_lone_failure(log, log.size - 1)
}

// Generated steps seldom fail twice in one place, so here short drives crowd onto two aisles.
test "a lone failure is repeated, and only a second one gets anything blamed" (
  drives: List<(Choice, Choice, Load, Outcome, Choice?, Step?)>,
) {
  layout = Layout { kitchen: "K", lengths: Map.of_pairs([("K-a", 100), ("a-T1", 100)]) }
  var setup = Setup.on(layout)
  for (start, choice, load, outcome, stop, after) in drives.first_items(20) {
    var steps: List<Step> = [:wander(start, List.filled(choice % 3, choice), load, outcome)]
    if stop is some(reached) {
      steps.push(
        :stop(start, List.filled(choice % 5, choice), reached, none, load, outcome is :spilled)
      )
    }

    for step in steps + [after else :follow(outcome)] {
      setup.take_step(step)
      for trouble in overview.of(setup.cafe).trouble { setup.expect_deserved(trouble) }
      setup.expect_hunt()
    }
  }
}

// Generated steps seldom get an aisle blamed and then drive it the other way, so here late reports
// of one or two aisles crowd onto a floor that had all passed.
test "around a blamed aisle, the passes, retests and stale drives follow from the log" (
  drives: List<(Choice, Choice, Load, Outcome, Step?)>,
) {
  layout = Layout { kitchen: "K", lengths: Map.of_pairs([("K-T1", 100), ("T1-T2", 100)]) }
  var setup = Setup.on(layout)
  setup.drive("K-T1-K-T1-T2-T1-K", :soup, :clean)
  paths = all_parts(setup.aisles()).filter(part => part.contains("K"))
  for (choice, delay, load, outcome, after) in drives.first_items(12) {
    for _ in 0..2 {
      seen = max(setup.revision() - delay % 4, 1)
      setup.drive_late(pick(paths, choice % 9), load, possible(load, outcome), seen)
    }

    if after is some(step) { setup.take_step(step) }
    for each_load in Load.all {
      expect passes_in(setup.cafe, each_load).sorted() == setup.passed(each_load).sorted()
      _ = setup.expect_outlook(overview.of(setup.cafe), each_load)
    }
  }
}

// Generated steps seldom prove two ways to one table, so here nearly every turn is driven.
test "the shortest of many proven ways is approved" (opening: Opening, skipped: List<Choice>) {
  var setup = Setup(opening)
  turns = all_parts(setup.aisles()).filter(part => places_in(part).size == 3)
  left_out = skipped.first_items(20).map(choice => pick(turns, choice))
  for turn in turns {
    if not left_out.has(turn) { setup.drive(turn, :empty, :clean) }
  }

  setup.expect_approved(:empty, setup.passed(:empty))
}

// A heavy tray may get stuck where an empty one gets through.
type Hazard = blocks | blocks_soup | spills

fn true_outcome(hazards: [(Text, Hazard)], places: Str, load: Load) -> Outcome {
  met = hazards.filter(((part, _)) => contains(places, part)).map(((_, hazard)) => hazard)
  if met.has(:blocks) or (load is :soup and met.has(:blocks_soup)) { return :blocked }
  if load is :soup and met.has(:spills) { :spilled } else { :clean }
}

// Does a drive on a floor with these hazards, and reports it as this installer does.
fn Setup.try_drive(edit self, hazards: [(Text, Hazard)], places: Str, load: Load) {
  if @says_where {
    for reached in 0..places.count("-") {
      outcome = true_outcome(hazards, places_in(places)[..reached + 2].join("-"), load)
      if outcome is not :clean { return @stop(places, load, outcome, reached, @revision()) }
    }
  }

  @drive(places, load, true_outcome(hazards, places, load))
}

// Follows the proposals to their end on a floor with these hazards.
fn Setup.finish(edit self, hazards: [(Text, Hazard)]) {
  for _ in 0..500 {
    if @shortens { @expect_shortening() }
    next = proposals.next(@cafe, @robot, @shortens) else return
    places = next.path.join("-")
    expect not next.tests.is_empty()
    if next.purpose is :locate_trouble {
      last_try = @log.find_last_where(it => it.drive() == (places, next.load))
      expect (last_try is some(at) and is_lone_failure(@log, at)) or @log.any(entry => {
        entry.hunted() is some((longer, _)) and longer != places and contains(longer, places)
      })
    }

    @try_drive(hazards, places, next.load)

    // She may leave the robot anywhere along the drive.
    if @robot is not none { @robot = next.path[@revision() % next.path.size] }
    log = @log
    (failed, _) = log[log.size - 1].hunted() else continue
    if next.purpose is not :locate_trouble and path(failed).size > 2 {
      expect proposals.next(@cafe) is some(after)
        and after.purpose is :locate_trouble
        and if is_lone_failure(log, log.size - 1) {
          after.path == path(failed)
        } else {
          after.path.size < path(failed).size
        }
    }
  }

  panic("the proposals don't end")
}

// Expects that the report says what's really true of the floor.
fn Setup.expect_truth(self, hazards: [(Text, Hazard)]) {
  shown = overview.of(@cafe)
  expect shown.is_finished and shown.retests.is_empty()
  for (load, no_way) in [
    (Load.empty, shown.unreachable[..]),
    (Load.soup, shown.unsuitable_for_soup[..]),
  ] {
    usable = all_parts(@aisles()).filter(part => true_outcome(hazards, part, load) is :clean)
    passed = @passed(load)
    expect passed.all(part => usable.has(part))
    expect tables.all(name => @has_way(name, passed) == @has_way(name, usable))
    @expect_approved(load, passed)
    expect no_way == @cafe.plan.tables.filter(name => not @has_way(name, usable))
  }

  for trouble in shown.trouble {
    expect hazards.any(((part, _)) => part == name_of(trouble.part))
  }
}

test "the proposals end at the truth about a floor, and again after a move" (
  opening: Opening,
  drawn: List<(Choice, Hazard)>,
  moved: Choice,
  added: List<(Choice, Hazard)>,
) {
  var setup = Setup(opening)
  parts = all_parts(setup.aisles())
  var hazards = drawn.first_items(12).map(((choice, hazard)) => (pick(parts, choice), hazard))
  setup.finish(hazards)
  setup.expect_truth(hazards)

  // The move clears the hazards in one aisle, and brings others.
  aisle = pick(setup.aisles(), moved)
  touched = parts.filter(part => is_on_any(part, [aisle]))
  hazards.retain(((part, _)) => not touched.has(part))
  hazards += added.first_items(2).map(((choice, hazard)) => (pick(touched, choice), hazard))
  setup.take_step(:move_aisle(moved))
  setup.finish(hazards)
  setup.expect_truth(hazards)
}

test "a cart that turns up after the setup is on no route, once it's been blamed" (
  opening: Opening,
  strolls: [(Choice, [Choice; 8]); 4],
  choice: Choice,
  load: Load,
) {
  var setup = Setup(opening)
  for (start, turns) in strolls { setup.drive(setup.walk(start, turns), :soup, :clean) }
  setup.finish([])

  met = pick(all_parts(setup.aisles()).filter(part => places_in(part).size == 2), choice)
  cart: List<(Text, Hazard)> = [(met, :blocks), (reverse_of(met), :blocks)]
  for _ in 0..2 { setup.try_drive(cart, met, load) }
  for is_finished in [false, true] {
    if is_finished { setup.finish(cart) }
    for route in overview.of(setup.cafe).approved_routes {
      expect true_outcome(cart, (route.out + route.back[1..]).join("-"), route.load) is :clean
    }
  }
}

test "a guest who gets in the way of any one drive closes nothing" (
  opening: Opening,
  head_start: Choice,
  upheavals: List<Upheaval>,
  unasked: (Choice, List<Choice>, Load)?,
  outcome: Outcome,
) {
  var setup = Setup(opening)
  for _ in 0..head_start % 7 { setup.take_step(:follow_cleanly) }
  setup.rearrange(upheavals.first_items(2))
  setup.take_step(match unasked {
    some((start, turns, load)) => :wander(start, turns, load, outcome)
    none => :follow(outcome)
  })

  setup.finish([])
  setup.expect_truth([])
}

test "whatever was reported before, the proposals end" (
  opening: Opening,
  steps: List<Step>,
  drawn: List<(Choice, Hazard)>,
) {
  var setup = Setup(opening)
  for step in steps.first_items(30) { setup.take_step(step) }
  parts = all_parts(setup.aisles())
  setup.finish(drawn.first_items(12).map(((choice, hazard)) => (pick(parts, choice), hazard)))
  expect overview.of(setup.cafe).is_finished
}

// The shortest piece of the way that has all of its unproven parts, found by trying each.
fn Setup.shortest_piece(self, way: [Place], load: Load) -> Text {
  unproven = parts_along(way.join("-")).filter(part => not has_passed(@log, load, part))
  for size in 2..=way.size {
    for from in 0..=way.size - size {
      piece = way[from..from + size].join("-")
      if unproven.all(part => contains(piece, part)) { return piece }
    }
  }

  panic("the whole way has them all")
}

// Expects that asking for shorter routes changes nothing while there's another drive, and otherwise
// gives the drive for the worst detour, if there is one.
fn Setup.expect_shortening(self) {
  (usual, next) = (proposals.next(@cafe, @robot), proposals.next(@cafe, @robot, shorten: true))
  if usual is not none {
    expect next == usual and usual?.purpose != :shorten_route
    return
  }

  shown = overview.of(@cafe)
  for load in [Load.empty, Load.soup] {
    open = @lengths_of(@costs_to_prove(load, shown.trouble).keys())
    savings = tables.filter_map(name => {
      route_cm = try least_cost(@lengths_of(@passed(load)), @layout.kitchen, name)
      least_cm = try least_cost(open, @layout.kitchen, name)
      if route_cm - least_cm > least_cm / 4 { (name, route_cm - least_cm) } else { none }
    })

    (name, _) = savings.max_by(saving => saving.1) else continue
    proposal = next else panic("a route is a detour")
    expect proposal.purpose is :shorten_route and proposal.load == load

    // Several ways may tie, so the program says which it chose.
    way = shortening.best_shortcut(@cafe, load, approval.survey(@cafe, load).approved)
      else panic("a route is a detour")
    stop = way.find_where(place => place == name) else panic("the way misses its table")
    parts = @expect_cheapest(open, name, way[..stop + 1], way[stop..])
    expect proposal.path.join("-") == @shortest_piece(way, load)
    expect proposal.tests.map(part => name_of(part)).sorted()
      == Set.of(parts.filter(part => not has_passed(@log, load, part))).keys().sorted()
    expect proposal.path == proposals.next(@cafe, shorten: true)?.path
    if @robot is some(at) { @expect_approach(at, proposal) }
    return
  }

  expect next is none
}

test "shortening ends with no route over a quarter longer than the floor's hazards allow" (
  opening: Opening,
  drawn: List<(Choice, Hazard)>,
  strolls: [(Choice, [Choice; 8], Load); 4],
  upheavals: List<Upheaval>,
) {
  var setup = Setup { ..Setup(opening), shortens: true }
  setup.rearrange(upheavals.first_items(1))
  parts = all_parts(setup.aisles())
  hazards = drawn.first_items(8).map(((choice, hazard)) => (pick(parts, choice), hazard))

  // These leave long ways that need few tests, and so make detours.
  for (start, turns, load) in strolls { setup.try_drive(hazards, setup.walk(start, turns), load) }
  setup.finish(hazards)
  setup.expect_truth(hazards)
  for route in overview.of(setup.cafe).approved_routes {
    sound = parts.filter(part => true_outcome(hazards, part, route.load) is :clean)
    expect least_cost(setup.lengths_of(sound), setup.layout.kitchen, route.table) is some(least_cm)
      and 4 * route.length_cm <= 5 * least_cm
  }
}

test "whatever was reported before, the drives that shorten follow from the log, and end" (
  opening: Opening,
  steps: List<Step>,
  drawn: List<(Choice, Hazard)>,
) {
  var setup = Setup(opening)
  setup.finish([])
  for step in steps.first_items(20) { setup.take_step(step) }
  parts = all_parts(setup.aisles())
  setup.shortens = true
  setup.finish(drawn.first_items(12).map(((choice, hazard)) => (pick(parts, choice), hazard)))
  expect overview.of(setup.cafe).is_finished
}
