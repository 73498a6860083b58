// Locating the trouble after a failed drive, by shorter and shorter drives with the same load.
//
// A part is blamed only once it has failed twice, the second time in a drive of its own, so a guest
// who stood in the way of one drive doesn't close an aisle for good.
import server/store
import ./drive { crosses, Drive, Load, Part, parts_of, Path }
import ./plan { Place }
import ./results { Results }

// A hunt that needs a repeat blames nothing. If the repeat fails, that starts a hunt of its own.
pub data Hunt { failure: Drive, needs_repeat: Bool }

pub Hunt is store.Row {
  version = 2

  // Version 1 was just the drive, and didn't say whether another had failed there before.
  fn upgrade(take failure: Drive) -> Hunt {
    Hunt { needs_repeat: own_part(failure.path) is not none, failure }
  }
}

// `before` is what was known until this drive failed.
pub fn Hunt.new(failure: Drive, before: Results) -> Hunt {
  needs_repeat = own_part(failure.path) is some(part) and not before.has_failed(failure.load, part)
  Hunt { failure, needs_repeat }
}

// An aisle's own drive is that aisle alone, and a turn's is just its two aisles.
pub spec fn is_own_drive(path: [Place], part: Part) -> Bool {
  crosses(path, part) and path.size == if part is :aisle(..) { 2 } else { 3 }
}

// The part whose own drive this is.
fn own_part(path: Path) -> Part? {
  claim every part: Part { (result == part) == is_own_drive(path, part) }

  match path {
    [from, to] => Part.aisle(from, to)
    [from, at, to] => Part.turn(from, at, to)
    else => none
  }
}

pub spec fn Hunt.may_blame(self, load: Load, part: Part) -> Bool {
  not @needs_repeat and @failure.load == load and is_own_drive(@failure.path, part)
}

// Some of the drive hasn't passed since, and none of it is ruled out.
pub spec fn is_unexplained(failure: Drive, known: Results) -> Bool {
  (any part: Part {
    crosses(failure.path, part) and not known.has_passed(failure.load, part)
  })
    and every part: Part {
      not (crosses(failure.path, part) and known.is_ruled_out(failure.load, part))
    }
}

// A hunt is over once its drive has a part that explains the failure, or has passed everywhere.
pub fn is_open(failure: Drive, known: Results) -> Bool {
  claim result == is_unexplained(failure, known)

  parts = parts_of(failure.path)
  not parts.any(part => known.is_ruled_out(failure.load, part))
    and parts.any(part => not known.has_passed(failure.load, part))
}

// There's more than one part that the failure could be in, so a shorter drive can narrow it down.
pub spec fn can_narrow(failure: Drive, known: Results) -> Bool {
  path = failure.path
  path.size > 3
    or (path.size == 3 and any i in 1..3 {
      not known.has_passed(failure.load, :aisle(path[i - 1], path[i]))
    })
}

pub spec fn Hunt.has_next_drive(self, known: Results) -> Bool {
  @needs_repeat or can_narrow(@failure, known)
}

// A turn can't be driven without its two aisles, so it's blamed when they have passed since.
pub fn turn_to_blame(failure: Drive, known: Results) -> Part? {
  claim if result is some(part) { part is :turn(..) and is_own_drive(failure.path, part) }
  claim (result is none) == (failure.path.size == 2 or can_narrow(failure, known))

  // The rest of the drive has passed.
  claim every other: Part {
    if result is some(part) and other != part and crosses(failure.path, other) {
      known.has_passed(failure.load, other)
    }
  }

  match parts_of(failure.path) {
    [into, turn, onward]
      if known.has_passed(failure.load, into) and known.has_passed(failure.load, onward) => turn
    else => none
  }
}

pub spec fn is_piece_of(piece: [Place], path: [Place]) -> Bool {
  any from in 0..=path.size - piece.size { piece == path[from..from + piece.size] }
}

// For an open hunt that needs no repeat, a shorter drive over the first half of what's in doubt.
pub fn shorter_drive(failure: Drive, known: Results) -> Path {
  claim is_piece_of(result, failure.path)
  claim if can_narrow(failure, known) { result.size < failure.path.size }

  parts = parts_of(failure.path)
  in_doubt =
    List.filled_by(parts.size, at => at).filter(at => not known.has_passed(failure.load, parts[at]))

  half = drive.stretch(failure.path, in_doubt[0], in_doubt[(in_doubt.size - 1) / 2])
  if half.size < failure.path.size { return half }

  // A turn in doubt stretched that to the whole drive, so try one part, and an aisle if there is
  // one.
  single = in_doubt.first_where(at => parts[at] is :aisle(..)) else in_doubt[0]
  drive.stretch(failure.path, single, single)
}
