// The program's floor and the model side by side. Each change goes to both, and the program has to
// refuse just what the model does.
import ../drive { Drive, Load, Outcome }
import ../floor { Floor, Move }
import ../model/hazards { Hazard, true_outcome }
import ../model/layout { Layout, other_places, tables }
import ../model/log {
  Entry, Failure, Happening, has_failed_since, has_passed, has_since, latest_revision, stale_aisles,
  whole_drive,
}
import ../model/names {
  aisles_along, all_parts, contains, is_on_any, onward, parts_along, places_in, reverse_of,
}
import ../plan { Aisle, Place, Plan }
import ../samples { move_in, path }
import ./told

// `says_where` is whether the installer says where a proposed drive stopped. `robot` is where the
// robot stands, if she asks for rounds, and `shortens` is whether she asks for shorter routes.
pub data Setup {
  cafe: Floor,
  layout: Layout,
  log: List<Entry>,
  says_where: Bool = false,
  robot: Place? = none,
  shortens: Bool = false,
}

// The same plan can be written in either direction.
fn plan_of(drawn: Layout, is_backward: Bool = false) -> Plan {
  aisles = drawn.lengths.map((aisle, length_cm) => {
    ends = path(if is_backward { reverse_of(aisle) } else { aisle })
    Aisle { from: ends[0], to: ends[1], length_cm }
  })

  Plan {
    kitchen: drawn.kitchen,
    tables: tables.map(name => name),
    waiting_spots: other_places.filter(name => name != drawn.kitchen).map(name => name),
    aisles: if is_backward { aisles.reversed() } else { aisles },
  }
}

pub fn Setup.on(drawn: Layout) -> Setup {
  first = Entry { revision: 1, happening: :changed(drawn.aisles(), []) }
  Setup { cafe: Floor(plan_of(drawn)), layout: drawn, log: [first] }
}

pub fn Setup.revision(self) -> Int { latest_revision(@log) }

pub fn Setup.aisles(self) -> List<Text> { @layout.aisles() }

pub fn Setup.passed(self, load: Load) -> List<Text> {
  all_parts(@aisles()).filter(part => has_passed(@log, load, part))
}

// Adds a revision to the log.
fn Setup.note(edit self, happenings: [Happening]) {
  revision = @revision() + 1
  for happening in happenings { @log.push(Entry { revision, happening }) }
}

pub fn Setup.drive(edit self, places: Str, load: Load, outcome: Outcome) {
  @cafe.record(Drive { path: path(places), load, outcome, seen: @cafe.revision }, :has_room)
  @note(whole_drive(@log, places, load, outcome))
}

// Whether something that came after this revision keeps a clean drive from counting.
fn Setup.is_overruled(self, places: Str, load: Load, seen: Int) -> Bool {
  has_failed_since(@log, places, load, seen)
    or told.blamed_after(@cafe, load, seen).any(part => contains(places, part))
}

// Reports a drive that began at revision `seen`. A clean one has to be refused if one of its aisles
// has changed since, another has failed or been blamed there, or a block has been blamed on one of
// its aisles the other way. A failed one has to be taken unless all of its aisles have changed. An
// aisle that's missing counts as changed if any has been removed.
pub fn Setup.drive_late(edit self, places: Str, load: Load, outcome: Outcome, seen: Int) {
  (legs, possible_parts) = (aisles_along(places), all_parts(@aisles()))
  is_off_plan = legs.any(leg => not possible_parts.has(leg))
    and not has_since(@log, seen, it => it is :changed(_, removed) and not removed.is_empty())
  (stale, has_failed) =
    (stale_aisles(@log, @layout, places, seen), @is_overruled(places, load, seen))
  late = Drive { path: path(places), load, outcome, seen }
  if is_off_plan and outcome is :clean {
    expect @cafe.record(late, :has_room) fails :changed_after(_) | :no_aisle_after(_)
  } else if is_off_plan {
    expect @cafe.record(late, :has_room) fails :no_aisle_after(_)
  } else if stale == legs or (outcome is :clean and not stale.is_empty()) {
    expect @cafe.record(late, :has_room) fails :changed_after(_)
  } else if has_failed and outcome is :clean {
    expect @cafe.record(late, :has_room) fails :failed_since
  } else {
    @cafe.record(late, :has_room)
    if stale.is_empty() { return @note(whole_drive(@log, places, load, outcome)) }
    parts = parts_along(places).filter(part => not is_on_any(part, stale))
    @note([:failed(Failure { parts, load, outcome, hunted: none })])
  }
}

// Reports a drive that stopped. Its two pieces are judged apart, and it has to be taken if either
// counts.
pub fn Setup.stop(edit self, places: Str, load: Load, outcome: Outcome, reached: Size, seen: Int) {
  (names, parts) = (places_in(places), parts_along(places))
  (before, next_aisle) = (names[..reached + 1].join("-"), parts[2 * reached])
  var pieces = List<Happening>()
  if reached > 0
      and stale_aisles(@log, @layout, before, seen).is_empty()
      and not @is_overruled(before, load, seen) {
    pieces.push(:passed(before, load))
  }

  if stale_aisles(@log, @layout, next_aisle, seen).is_empty() {
    match parts.get(2 * reached - 1) {
      none => pieces += whole_drive(@log, next_aisle, load, outcome)
      some(turn) if stale_aisles(@log, @layout, turn, seen).is_empty() =>
        pieces.push(:failed(Failure { parts: [turn, next_aisle], load, outcome, hunted: turn }))
      else => pieces.push(:failed(Failure { parts: [next_aisle], load, outcome, hunted: none }))
    }
  }

  stopped = Drive { path: path(places), load, outcome, seen, reached }
  if pieces.is_empty() {
    expect @cafe.record(stopped, :has_room) fails :changed_after(_)
  } else {
    @cafe.record(stopped, :has_room)
    @note(pieces)
  }
}

// Does a drive on a floor with these hazards, and reports it as this installer does.
pub fn Setup.try_drive(edit self, hazards: [(Text, Hazard)], places: Str, load: Load) {
  if @says_where {
    for reached in 0..places.count("-") {
      outcome = true_outcome(hazards, places_in(places)[..reached + 2].join("-"), load)
      if outcome is not :clean { return @stop(places, load, outcome, reached, @revision()) }
    }
  }

  @drive(places, load, true_outcome(hazards, places, load))
}

pub fn Setup.move_aisle(edit self, aisle: Str) {
  @cafe.move_furniture(move_in(aisle))
  @note([:changed([aisle], [])])
}

pub fn Setup.move_place(edit self, name: Text) {
  @cafe.move_furniture(Move { places: [name] })
  @note([:changed(onward(@aisles(), name).map(to => "{name}-{to}"), [])])
}

pub fn Setup.redraw(edit self, take next: Layout, is_backward: Bool) {
  @cafe.replan(plan_of(next, is_backward), :has_room)
  touched = Set.of(@aisles() + next.aisles())
    .keys()
    .filter(aisle => @layout.lengths.get(aisle) != next.lengths.get(aisle))
  @note([:changed(touched, touched.filter(aisle => not next.lengths.has(aisle)))])
  @layout = next
}
