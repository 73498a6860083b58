import random
import ./drive { Outcome }
import ./overview
import ./plan { Aisle, Plan }
import ./proposals { Proposal }
import ./samples { move_in, record, record_stop, row, sketch }

// Four rows of five crossings, with two tables at each but the first two.
fn dining_room() -> Plan {
  var aisles: List<Text> = ["K-c00"]
  for at in 0..20 {
    (row, column) = (at / 5, at % 5)
    crossing = "c{row}{column}"
    if column < 4 { aisles.push("{crossing}-c{row}{column + 1}") }
    if row < 3 and column % 2 == 0 { aisles.push("{crossing}-c{row + 1}{column}") }
    if at >= 2 {
      aisles.push("{crossing}-T{2 * at - 3} {crossing}-T{2 * at - 2}")
    }
  }

  var drawn = sketch(aisles.join(" "))
  for edit aisle in drawn.aisles {
    if aisle.to.starts_with("c") {
      aisle.length_cm = if aisle.from == "K" { 400 } else { 300 }
    }
  }

  drawn
}

// The aisles that block, and those that spill soup, each in both directions.
data Hazards { blocks: List<Text> = [], spills: List<Text> = [] }

fn Hazards.outcome(self, load: Load, part: Part) -> Outcome {
  :aisle(from, to) = part else return :clean
  names = ["{from}-{to}", "{to}-{from}"]
  if names.any(name => @blocks.has(name)) { return :blocked }
  if load is :soup and names.any(name => @spills.has(name)) { :spilled } else { :clean }
}

data Tally { drives: Int = 0, length_cm: Int = 0, approaches: Int = 0 }

// Does each proposed drive as far as it goes, and asks again from there.
fn do_rounds(edit cafe: Floor, take start: Place, hazards: Hazards = Hazards {}) -> Tally {
  lengths = cafe.plan.lengths()
  var tally = Tally {}, at = start
  while proposals.next(cafe, at) is some(Proposal { path, load, .. }) {
    tally.drives += 1
    if path[0] != at { tally.approaches += 1 }
    outcomes =
      List.filled_by(path.size - 1, i => hazards.outcome(load, :aisle(path[i], path[i + 1])))
    stop = outcomes.find_where(outcome => outcome is not :clean)
    match stop {
      some(reached) => record_stop(edit cafe, path.join("-"), load, outcomes[reached], reached)
      none => record(edit cafe, path.join("-"), load, :clean)
    }

    end = stop else outcomes.size
    for i in 0..end {
      tally.length_cm += lengths[plan.Ends { from: path[i], to: path[i + 1] }]
    }

    at = path[end]
  }

  tally
}

// Expects that each table that has a sound way is approved, by a route that's at most 1.5 times as
// long. Returns the number of routes.
fn expect_short_routes(cafe: Floor, hazards: Hazards = Hazards {}) -> Int {
  routes = overview.of(cafe).approved_routes
  for load in Load.all {
    sound = trips.cheapest(cafe.plan, part => if hazards.outcome(load, part) is :clean {
      0
    } else {
      none
    })

    for at, name in cafe.plan.tables {
      shortest = sound[at] else continue
      route = routes.first_where(it => it.table == name and it.load == load)
        else panic("a route is missing")
      expect 2 * route.length_cm <= 3 * shortest.length_cm
    }
  }

  routes.size
}

// Ties go by the plan's order, and the limits on drives and lengths below have to hold in any
// order.
fn shuffled(take drawn: Plan, seed: Int) -> Plan {
  if seed == 0 { return drawn }
  var rng = random.new(u64(seed))
  rng.shuffle(edit drawn.aisles)
  rng.shuffle(edit drawn.tables)
  drawn
}

test "a sound room of 36 tables takes at most 12 rounds" {
  var cafe = Floor(shuffled(dining_room(), each(0..20)))
  tally = do_rounds(edit cafe, "K")
  expect tally.drives <= 12 and tally.length_cm <= 110_000 and tally.approaches == 0
  expect expect_short_routes(cafe) == 72
}

test "with three bad aisles, it takes at most 28 drives" {
  hazards = Hazards { blocks: ["c02-c12"], spills: ["c22-c32", "c33-c34"] }
  var cafe = Floor(shuffled(dining_room(), each(0..20)))
  expect do_rounds(edit cafe, "K", hazards).drives <= 28
  expect expect_short_routes(cafe, hazards) == 72
  expect overview.of(cafe).trouble.all(it => hazards.outcome(it.load, it.part) == it.outcome)
}

test "tables that rounds drive past aren't left with detours" {
  rungs = List.filled_by(14, i => "T{i + 1}-T{30 - i}").join(" ")
  var cafe = Floor(sketch("K-{row("T", 30)} {each("", "T30-K", rungs)}"))
  expect do_rounds(edit cafe, each("K", "T12", "T30")).approaches == 0
  expect expect_short_routes(cafe) == 60
}

test "a way that's too long for one round is proven in pieces" {
  var cafe = Floor(sketch("K-{row("a", 59)}-T1"))
  expect do_rounds(edit cafe, "K") == Tally { drives: 6, length_cm: 24_800 }
}

test "a test is in reach at 50 aisles, and not at 51" {
  var cafe = Floor(sketch("K-T1 K-{row("a", 50)}"))
  near = proposals.next(cafe, "a49") else panic("a table is waiting")
  expect near.path.size == 51 and near.path[0] == "a49" and near.path[50] == "T1"

  far = proposals.next(cafe, "a50") else panic("a table is waiting")
  expect far.path == samples.path("K-T1-K")
}

test "an approach may have over 50 aisles, and a round takes a longer way with fewer" {
  var drawn = sketch("a60-K K-T1 K-{row("a", 60)}")
  drawn.aisles[0].length_cm = 100_000
  var cafe = Floor(drawn)
  expect proposals.next(cafe, "a60")?.path == samples.path("a60-K-T1-K")

  record(edit cafe, "K-T1", :empty, :blocked)
  expect proposals.next(cafe, "a60") is some(next)
    and next.approach is some(some(way))
    and way.size == 61
}

test "a round drives a listed test, even if the shortest way has none" {
  var cafe = Floor(sketch("K-T1 K-a a-T1"))
  for places in ["K-a-T1", "T1-a-K"] { record(edit cafe, places, :empty, :clean) }
  expect proposals.next(cafe, "K")?.path == samples.path("K-a-T1-a-K-T1-K")
}

test "after a move, a round leaves the other tables alone" {
  var cafe = Floor(dining_room())
  _ = do_rounds(edit cafe, "K")
  cafe.move_furniture(move_in("c03-T3"))
  expect proposals.next(cafe, "c01")?.path == samples.path("c01-c02-c03-T3-c03-c02")
}

// Tables in two columns, 150 cm apart, with 200 cm between the rows.
fn two_columns(place_count: Size) -> Plan {
  names = List.filled_by(place_count, i => if i == 0 { "K" } else { "T{i}" })
  var drawn = Plan { kitchen: "K", tables: names[1..].map(name => name), aisles: [] }
  for i in 1..place_count by 2 {
    drawn.aisles.push(Aisle { from: names[i - 1], to: names[i], length_cm: 150 })
  }

  for i in 2..place_count {
    drawn.aisles.push(Aisle { from: names[i - 2], to: names[i], length_cm: 200 })
  }

  drawn
}

test "a full round doesn't approve the last tables by driving past them" {
  var cafe = Floor(two_columns(17))
  _ = do_rounds(edit cafe, "T15")
  expect expect_short_routes(cafe) == 32
}
