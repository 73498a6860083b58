import ./drive { Outcome }
import ./floor { Floor }
import ./proposals
import ./samples { follow, move_in, record, record_stop, sketch }

fn failed_cafe(load: drive.Load, outcome: Outcome) -> Floor {
  var cafe = Floor(sketch("K-a a-b b-c c-T1"))
  record(edit cafe, "K-a-b-c-T1-c-b-a-K", load, outcome)
  cafe
}

// Does the drives that locate trouble, where those over `trouble` end in `outcome`, and returns
// them.
fn hunt(edit cafe: Floor, trouble: Str, outcome: Outcome) -> List<Text> {
  done = follow(edit cafe, shorten: false, next => {
    if next.purpose is not :locate_trouble { return none }
    if next.path.join("-").contains(trouble) { outcome } else { :clean }
  })

  done.map(it => it.path.join("-"))
}

test "a blocked aisle is found by halves, in its own direction" {
  var cafe = failed_cafe(:empty, :blocked)

  // a-b is driven again because a-b-c puts it back in doubt.
  expect hunt(edit cafe, "b-c", :blocked)
    == ["K-a-b-c-T1-c", "K-a-b-c", "K-a-b", "a-b-c", "a-b", "b-c"]
  expect cafe.results.standing(:empty, :aisle("b", "c")) == :failed(cafe.revision, :blocked)
  expect cafe.results.is_ruled_out(:soup, :aisle("b", "c"))
  expect not cafe.results.is_ruled_out(:empty, :aisle("c", "b"))
}

test "a turn that spills is blamed once both of its aisles have passed" {
  var cafe = failed_cafe(:soup, :spilled)
  expect hunt(edit cafe, "c-b-a", :spilled).last_items(3) == ["c-b-a", "c-b", "b-a"]
  expect cafe.results.standing(:soup, :turn("c", "b", "a")) is :failed(_, :spilled)
  expect not cafe.results.is_ruled_out(:empty, :turn("c", "b", "a"))
}

test "a turn that a longer drive has failed over needs no repeat" {
  var cafe = Floor(sketch("K-a a-T1"))
  expect proposals.next(cafe)?.path == samples.path("K-a-T1-a-K")
  record(edit cafe, "K-a-T1-a-K", :empty, :blocked)
  expect hunt(edit cafe, "a-T1-a", :blocked) == ["K-a-T1-a", "K-a-T1", "a-T1-a", "a-T1", "T1-a"]
  expect cafe.results.standing(:empty, :turn("a", "T1", "a")) == :failed(7, :blocked)
  expect proposals.next(cafe) is none
}

test "a failure that doesn't happen again blames nothing" {
  var cafe = failed_cafe(:empty, :blocked)
  _ = hunt(edit cafe, "nowhere", :blocked)
  expect parts_of(samples.path("K-a-b-c-T1-c-b-a-K"))
    .all(part => cafe.results.has_passed(:empty, part))
}

test "a failure over known trouble starts no hunt, and a clean drive clears the trouble" {
  var cafe = Floor(sketch("K-a a-T1"))
  for _ in 0..2 { record(edit cafe, "K-a", :empty, :blocked) }
  record(edit cafe, "K-a-T1", each(drive.Load.all), :blocked)
  expect proposals.next(cafe) is none

  record(edit cafe, "K-a", :empty, :clean)
  expect proposals.next(cafe)?.purpose == :prove_route
}

test "a hunt ends when its drive is touched by a move or leaves the plan, and not otherwise" {
  var moved = failed_cafe(:empty, :blocked), cut = failed_cafe(:empty, :blocked)
  moved.replan(sketch("K-a a-b b-c c-T1 K-T2"), :has_room)
  moved.move_furniture(move_in("K-T2"))
  expect moved.open_hunts.size == 1

  moved.move_furniture(move_in("c-b"))
  cut.replan(sketch("K-a a-b c-T1"), :has_room)
  expect moved.open_hunts.is_empty() and cut.open_hunts.is_empty()
}

test "the same failure, reported again and again, takes limited room" {
  var cafe = Floor(sketch("K-a a-T1"))
  for _ in 0..100 { record(edit cafe, "K-a-T1", :empty, :blocked) }
  expect cafe.open_hunts.size == 64
  expect hunt(edit cafe, "a-T1", :blocked) == ["K-a", "a-T1"]
}

fn is_blamed(cafe: Floor, load: drive.Load) -> Bool {
  cafe.results.standing(load, :aisle("K", "T1")) is :failed(..)
}

test "an earlier block counts against both loads, and a spill against soup" {
  (first_load, outcome) =
    each((drive.Load.empty, Outcome.blocked), (:soup, :blocked), (:soup, :spilled))
  load = each(drive.Load.all)
  var cafe = Floor(sketch("K-T1"))
  record(edit cafe, each("K-T1", "K-T1-K", "T1-K-T1-K"), first_load, outcome)
  record(edit cafe, "K-T1", load, :blocked)
  expect is_blamed(cafe, load) == (outcome is :blocked or load is :soup)
}

type Meanwhile = empty_pass | soup_pass | move | longer_aisle

test "a failure stops counting once its part passes for that load, or is touched" {
  (meanwhile, load) = (each(Meanwhile.all), each(drive.Load.all))
  var cafe = Floor(sketch("K-T1")), longer = sketch("K-T1")
  longer.aisles[0].length_cm = 150
  record(edit cafe, "K-T1", :empty, :blocked)
  match meanwhile {
    :empty_pass => record(edit cafe, "K-T1", :empty, :clean)
    :soup_pass => record(edit cafe, "K-T1", :soup, :clean)
    :move => cafe.move_furniture(move_in("K-T1"))
    :longer_aisle => cafe.replan(longer, :has_room)
  }

  expect proposals.next(cafe)?.purpose == :prove_route
  record(edit cafe, "K-T1", load, :blocked)
  expect is_blamed(cafe, load) == (meanwhile is :empty_pass and load is :soup)
}

test "a repeat is given up once 64 newer hunts are open" {
  newer = each(63, 64)
  var cafe = Floor(sketch("K-a a-T1 K-b"))
  record(edit cafe, "K-b", :empty, :blocked)
  for _ in 0..newer { record(edit cafe, "K-a-T1-a", :empty, :blocked) }
  expect hunt(edit cafe, "nowhere", :blocked).has("K-b") == (newer < 64)
}

test "a short drive that an older release saved as a hunt gets its repeat" {
  (places, needs_repeat) = each(("K-T1-K", true), ("K-a-T1-a", false))
  failure = samples.driven(places, :empty, :blocked)
  expect Hunt.upgrade(failure) == Hunt { failure, needs_repeat }
}

test "a stop at a turn that its drive had just passed stands alone, whatever failed before" {
  var cafe = Floor(sketch("K-a a-T1"))
  for _ in 0..2 { record(edit cafe, "K-a-T1", :empty, :blocked) }
  record_stop(edit cafe, "K-a-T1-a-K-a-T1", :empty, :blocked, 5)
  record(edit cafe, "a-T1", :empty, :clean)
  expect hunt(edit cafe, "nowhere", :blocked) == ["K-a-T1"]
}
