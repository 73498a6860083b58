import ./overview
import ./plan { Length }
import ./proposals
import ./samples { after_soup, describe, follow, move_in, path, record, record_stop, row, sketch }

// Does each drive that shortens a route cleanly, on a floor that has no other drive left.
fn shorten_all(edit cafe: Floor) -> List<Text> {
  expect proposals.next(cafe) is none
  done = follow(edit cafe, shorten: true, _ => :clean)
  expect done.all(it => it.purpose is :shorten_route and not it.tests.is_empty())
  done.map(it => describe(it))
}

fn route_lengths(cafe: Floor) -> List<Int> {
  overview.of(cafe).approved_routes.map(route => route.length_cm)
}

test "a row's detours are shortened for an empty tray, and then for soup" {
  var cafe = after_soup(sketch("K-T1 T1-T2 T2-T3"), "K-T1-T2-T3-T2-T1-K")
  expect route_lengths(cafe) == List.filled(6, 600) and overview.of(cafe).is_finished
  expect proposals.next(cafe, shorten: true)?.tests == [:turn("K", "T1", "K")]
  expect shorten_all(edit cafe)
    == ["empty K-T1-K", "empty T1-T2-T1", "soup K-T1-K", "soup T1-T2-T1"]
  expect route_lengths(cafe) == [200, 400, 600, 200, 400, 600]
}

test "a route that's just a quarter too long isn't a detour" {
  beyond_cm: Length = each(100, 101)
  var drawn = sketch("K-T1 T1-T2")
  drawn.aisles[0].length_cm = 400
  drawn.aisles[1].length_cm = beyond_cm
  var cafe = after_soup(drawn, "K-T1-T2-T1-K")
  expect shorten_all(edit cafe).first() == if beyond_cm == 100 { none } else { "empty K-T1-K" }
}

test "the most centimeters to save come first, and then the plan's order of tables" {
  var drawn = sketch("K-T1 T1-a K-T2 T2-b")
  drives = "K-T1-a-T1-K K-T2-b-T2-K"
  var tied = after_soup(drawn, drives)
  expect shorten_all(edit tied) == ["empty K-T1-K", "empty K-T2-K", "soup K-T1-K", "soup K-T2-K"]

  drawn.aisles[2].length_cm = 400
  drawn.aisles[3].length_cm = 150
  var uneven = after_soup(drawn, drives)
  expect shorten_all(edit uneven) == ["empty K-T2-K", "empty K-T1-K", "soup K-T2-K", "soup K-T1-K"]
}

test "a move leaves a detour that the report doesn't list, and soup shortens it for both loads" {
  var cafe = after_soup(sketch("K-T1 K-a a-T1"), "K-a-T1-a-K K-T1-K")
  expect proposals.next(cafe, shorten: true) is none

  cafe.move_furniture(move_in("K-T1"))
  shown = overview.of(cafe)
  expect route_lengths(cafe) == [400, 400] and shown.is_finished and shown.retests.is_empty()
  next = proposals.next(cafe, shorten: true) else panic("T1 has a detour")
  expect next.path == path("K-T1-K") and next.load is :empty and next.tests.size == 3

  record(edit cafe, "K-T1-K", :soup, :clean)
  expect route_lengths(cafe) == [200, 200] and proposals.next(cafe, shorten: true) is none
}

// 30 aisles, which are shorter in all than the one from K to T1.
fn short_way() -> List<Place> { path("K-{row("w", 29)}-T1") }

fn beside_short_way() -> Floor {
  var drawn = sketch("K-T1 {short_way().join("-")}")
  drawn.aisles[0].length_cm = 10_000
  after_soup(drawn, "K-T1-K")
}

test "a short way of over 50 aisles is proven in pieces" {
  var cafe = beside_short_way()
  first = (short_way() + short_way()[10..30].reversed()).join("-")
  second = short_way()[..12].reversed().join("-")
  expect first.count("-") == 50 and first.ends_with("w10") and second.starts_with("w11")
  for load in Load.all {
    for places in [first, second] {
      expect proposals.next(cafe, shorten: true) is some(next)
        and (next.path.join("-"), next.load, next.purpose) == (places, load, :shorten_route)
      record(edit cafe, places, load, :clean)
    }

    expect route_lengths(cafe) == [6_000, if load is :soup { 6_000 } else { 20_000 }]
  }

  expect proposals.next(cafe, shorten: true) is none
}

test "the first 50 aisles lose any at their end that test nothing" {
  var cafe = beside_short_way()
  record(edit cafe, short_way()[5..].reversed().join("-"), :empty, :clean)
  expect shorten_all(edit cafe)[..2]
    == ["empty {short_way().join("-")}-w29", "empty w6-w5-w4-w3-w2-w1-K"]
}

test "nothing is shortened while a table waits or trouble is being located" {
  var cafe = Floor(sketch("K-T1 T1-T2 T2-T3 K-a"))
  at: Place? = each(none, some("K"))
  record(edit cafe, "K-T1-T2-T3-T2-T1-K", :empty, :clean)
  expect proposals.next(cafe, at, shorten: true) == proposals.next(cafe, at)
  expect proposals.next(cafe, at) is some(next)
    and next.load is :soup
    and next.purpose is :prove_route

  record(edit cafe, "K-T1-T2-T3-T2-T1-K", :soup, :clean)
  record(edit cafe, "K-a", :empty, :blocked)
  expect proposals.next(cafe, at, shorten: true) == proposals.next(cafe, at)
  expect proposals.next(cafe, at)?.purpose == :locate_trouble
}

test "a way that's blamed for the load or an empty tray is passed over for the next shortest" {
  var drawn = sketch("K-c c-T1 K-a a-T1 K-T1")
  drawn.aisles[0].length_cm = 500
  var cafe = after_soup(drawn, "K-c-T1-c-K")
  is_spill = each(false, true)
  for places in ["K-T1", "K-T1", "T1-K", "T1-K"] {
    if is_spill {
      record(edit cafe, places, :soup, :spilled)
    } else {
      record(edit cafe, places, :empty, :blocked)
    }
  }

  expect shorten_all(edit cafe)
    == [if is_spill { "empty K-T1-K" } else { "empty K-a-T1-a-K" }, "soup K-a-T1-a-K"]
}

test "a route that's only long because it goes round trouble is left until the blame is cleared" {
  var cafe = after_soup(sketch("K-T1 T1-a"), "K-T1-a-T1-K")
  for _ in 0..2 {
    expect proposals.next(cafe, shorten: true)?.path == path("K-T1-K")
    record_stop(edit cafe, "K-T1-K", :empty, :blocked, 1)
  }

  // The stops took back the aisle home, which the route needs too.
  for load in Load.all { record(edit cafe, "T1-K", load, :clean) }
  expect overview.of(cafe).trouble.map(it => it.part) == [:turn("K", "T1", "K")]
  expect route_lengths(cafe) == [400, 400] and proposals.next(cafe, shorten: true) is none

  record(edit cafe, "K-T1-K", :empty, :clean)
  expect shorten_all(edit cafe) == ["soup K-T1-K"]
}

test "a turn that the short way takes twice is only driven once" {
  var drawn = sketch("K-T1 K-a a-b b-c c-T1 T1-a c-K")
  drawn.aisles[0].length_cm = 10_000
  var cafe = after_soup(drawn, "K-T1-K K-a-b b-c-T1-a-b b-c-K")

  // Each of these is only blocked one way, which leaves K-a-b-c-T1-a-b-c-K.
  for places in ["a-K", "K-c", "T1-c", "a-T1"] {
    for _ in 0..2 { record(edit cafe, places, :empty, :blocked) }
    record(edit cafe, path(places).reversed().join("-"), :soup, :clean)
  }

  expect shorten_all(edit cafe) == ["empty a-b-c", "soup a-b-c"]
  expect route_lengths(cafe) == [800, 800]
}
