import ./samples { driven }

fn after(drives: [Drive]) -> Results {
  var results = Results()
  for at, each_drive in drives {
    results.record(each_drive, parts_of(each_drive.path), at + 1)
  }

  results
}

test "a pass counts in its own direction, and for the turn that was taken" {
  results = after([driven("K-a-b", :empty, :clean), driven("a-c", :empty, :clean)])
  expect results.has_passed(:empty, :aisle("K", "a"))
  expect results.has_passed(:empty, :turn("K", "a", "b"))
  expect not results.has_passed(:empty, :aisle("a", "K"))
  expect not results.has_passed(:empty, :turn("b", "a", "K"))
  expect not results.has_passed(:empty, :turn("K", "a", "c"))
}

test "a pass with soup counts for an empty tray, but not the other way" {
  expect after([driven("K-a", :soup, :clean)]).has_passed(:empty, :aisle("K", "a"))
  expect not after([driven("K-a", :empty, :clean)]).has_passed(:soup, :aisle("K", "a"))
}

test "a spill takes back the pass for soup, and a block takes back both" {
  clean = driven("K-a", :soup, :clean)
  spilled = after([clean, driven("K-a", :soup, :spilled)])
  expect Load.all.map(load => spilled.has_passed(load, :aisle("K", "a"))) == [true, false]

  blocked = after([clean, driven("K-a", each(Load.all), :blocked)])
  expect Load.all.all(load => not blocked.has_passed(load, :aisle("K", "a")))
}

test "results are the same after they're saved and read" (results: Results) {
  expect Results.from_stand_in(results.stand_in())?.standings.entry_list()
    == results.standings.entry_list()
}
