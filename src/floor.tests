import ./samples { after_soup, driven, move_in, record, sketch }

const aisles = "K-a a-b b-T1"
const trip = "K-a-b-T1-b-a-K"

// The parts of the trip to T1 and back, as + for each that has passed and - for the others.
fn passes(cafe: Floor, load: Load) -> Text {
  parts = drive.parts_of(samples.path(trip))
  parts.map(part => if cafe.results.has_passed(load, part) { "+" } else { "-" }).join("")
}

test "a move withdraws its aisle both ways, with the turns at its ends, and nothing else" {
  var cafe = after_soup(sketch(aisles), trip)
  cafe.move_furniture(move_in(each("a-b", "b-a")))
  expect passes(cafe, each(Load.all)) == "+---+++---+"
}

test "moving a table touches the aisles that end at it" {
  var cafe = after_soup(sketch(aisles), trip)
  cafe.move_furniture(Move { places: ["T1"] })
  expect passes(cafe, each(Load.all)) == "+++-----+++"
}

test "a move has to name something in the plan" {
  var cafe = after_soup(sketch(aisles), trip)
  expect cafe.move_furniture(move_in("K-b")) fails :unknown_aisle(0)
  expect cafe.move_furniture(Move { places: ["T1", "T9"] }) fails :unknown_place(1)
  expect cafe.move_furniture(Move {}) fails :nothing_touched
}

test "a drive from before a move is refused only if the move touched it" {
  var cafe = after_soup(sketch(aisles), trip)
  seen = cafe.revision
  cafe.move_furniture(move_in("a-b"))
  expect cafe.record(driven("T1-b-a", :soup, :clean, seen), :has_room) fails :changed_after(1)
  cafe.record(driven("T1-b", :soup, :clean, seen), :has_room)
  expect cafe.record(
    driven("a-b", :soup, :clean, cafe.revision + 1),
    :has_room,
  ) fails :future_revision
  expect record(edit cafe, "K-a-T1", :soup, :clean) fails :no_aisle_after(1)
}

test "a new plan keeps the results of the aisles that it leaves alone" {
  var cafe = after_soup(sketch(aisles), trip), wider = sketch("T1-b b-a a-K a-T2")
  cafe.replan(wider, :has_room)
  expect passes(cafe, :soup) == "+++++++++++"

  wider.aisles[0].length_cm = 150
  cafe.replan(wider, :has_room)
  expect passes(cafe, :soup) == "+++-----+++"
}

test "an aisle that's taken out and put back starts untested" {
  var cafe = after_soup(sketch(aisles), trip)
  seen = cafe.revision
  cafe.replan(sketch("K-a b-T1"), :has_room)
  expect record(edit cafe, "a-b", :soup, :clean) fails :no_aisle_after(0)

  cafe.replan(sketch(aisles), :has_room)
  expect passes(cafe, each(Load.all)) == "+---+++---+"
  expect cafe.record(driven("a-b", :soup, :clean, seen), :has_room) fails :changed_after(0)
}

test "a clean drive that's reported late doesn't undo a failure" {
  var cafe = after_soup(sketch(aisles), trip)
  if each(false, true) { record(edit cafe, "a-b", :soup, :spilled) }  // It may be known already.
  seen = cafe.revision
  record(edit cafe, "a-b-T1", :soup, :spilled)
  expect cafe.record(driven("a-b", :soup, :clean, seen), :has_room) fails :failed_since

  // A spill says nothing against an empty tray, and a late failure is still taken.
  cafe.record(driven("a-b", :empty, :clean, seen), :has_room)
  cafe.record(driven("a-b", :empty, :blocked, seen), :has_room)
  expect cafe.record(driven("a-b", :empty, :clean, seen), :has_room) fails :failed_since
  record(edit cafe, "a-b", :soup, :clean)
  expect cafe.results.has_passed(:soup, :aisle("a", "b"))
}

test "a late failure leaves a moved aisle's new passes alone, and starts no hunt" {
  var cafe = after_soup(sketch(aisles), trip)
  seen = cafe.revision
  cafe.move_furniture(move_in("b-T1"))
  record(edit cafe, "a-b-T1-b-a", :soup, :clean)
  expect cafe.record(driven("b-T1-b", :soup, :spilled, seen), :has_room) fails :changed_after(0)

  cafe.record(driven(trip, :soup, :spilled, seen), :has_room)
  expect passes(cafe, :soup) == "---+++++---" and passes(cafe, :empty) == "+++++++++++"
  expect cafe.open_hunts.is_empty()
}
