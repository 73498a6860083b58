// A drive, and the aisles and turns that it's made of.
import json { Json }
import server/store
import ./plan { Ends, Place, Plan }

pub const max_drive_aisles = 50

pub type Load = empty | soup
pub Load is Json

pub type Outcome = clean | blocked | spilled
pub Outcome is Json

// The places that a drive visits, in order.
pub type Path = List<Place> where 2 <= it.size <= max_drive_aisles + 1

// `seen` is the floor's revision when the drive began. It's 0 if that wasn't saved. A failed drive
// may say where it stopped: `reached` is the position of the last place where all was well.
pub data Drive { path: Path, load: Load, outcome: Outcome, seen: Int = 0, reached: Size? = none }
  where load is :soup or outcome is not :spilled, "an empty tray can't spill",
    reached is none or (outcome is not :clean and reached is some(stop) and stop < path.size - 1)

pub Drive is Json { skip seen }
pub Drive is store.Row

// Whether the robot drove this part with all well.
pub spec fn Drive.got_through(self, part: Part) -> Bool {
  match @reached {
    some(stop) => crosses(@path[..stop + 1], part)
    none => @outcome is :clean and crosses(@path, part)
  }
}

// Whether the robot may have met its trouble in this part.
pub spec fn Drive.failed_in(self, part: Part) -> Bool {
  match @reached {
    some(stop) => part == :aisle(@path[stop], @path[stop + 1])
      or (stop > 0 and part == :turn(@path[stop - 1], @path[stop], @path[stop + 1]))
    none => @outcome is not :clean and crosses(@path, part)
  }
}

// The piece that went well, as a clean drive.
pub fn Drive.clean_piece(self) -> Drive? {
  claim (result is none) == (@outcome is not :clean and @reached is none | some(0))
  claim every part: Part {
    @got_through(part) == (result is some(piece) and crosses(piece.path, part))
  }

  match @reached {
    none if @outcome is :clean => self
    some(stop) if stop > 0 => Drive {
      ..self,
      path: @path[..stop + 1],
      outcome: :clean,
      reached: none,
    }
    else => none
  }
}

// What counts as the failed drive for hunts, repeats and blame.
pub fn Drive.failed_piece(self) -> Drive {
  claim match @reached {
    none => result.path == @path
    some(0) => result.path == [@path[0], @path[1]]
    some(stop) => result.path == [@path[stop - 1], @path[stop], @path[stop + 1]]
  }

  stop = @reached else return self
  Drive { ..self, path: @path[max(stop - 1, 0)..stop + 2], reached: none }
}

pub fn Drive.failed_parts(self) -> List<Part> {
  claim every part: Part { result.has(part) == @failed_in(part) }

  if @outcome is :clean { return [] }
  parts = parts_of(@failed_piece().path)

  // The aisle that leads to a stop doesn't fail.
  if @reached is none { parts } else { parts.last_items(2) }
}

// Whether what the drive got through is fit for this load.
pub spec fn Drive.speaks_for(self, load: Load) -> Bool { load is :empty or @load is :soup }

// Whether what it failed in is in doubt for this load.
pub spec fn Drive.speaks_against(self, load: Load) -> Bool {
  @outcome is :blocked or (@outcome is :spilled and load is :soup)
}

// What has to be proven: an aisle in one direction, or the turn from one aisle into the next at the
// place between them. Going straight on and turning round are turns too.
pub type Part = aisle(Place, Place) | turn(Place, Place, Place)
pub Part is Json

// Whether the part is one of these aisles, or a turn into or out of one.
pub fn Part.uses_any(self, aisles: Set<Ends>) -> Bool {
  match self {
    :aisle(from, to) => aisles.has(Ends { from, to })
    :turn(from, at, to) => aisles.has(Ends { from, to: at }) or aisles.has(Ends { from: at, to })
  }
}

pub fn Part.own_drive(self) -> List<Place> {
  match self {
    :aisle(from, to) => [from, to]
    :turn(from, at, to) => [from, at, to]
  }
}

pub spec fn Part.is_in(self, drawn: Plan) -> Bool {
  match self {
    :aisle(from, to) => drawn.has_aisle(from, to)
    :turn(from, at, to) => drawn.has_aisle(from, at) and drawn.has_aisle(at, to)
  }
}

// Whether a robot that follows the path drives this part, in this direction.
pub spec fn crosses(path: [Place], part: Part) -> Bool {
  match part {
    :aisle(from, to) => any i in 1..path.size { path[i - 1] == from and path[i] == to }
    :turn(from, at, to) => any i in 2..path.size {
      path[i - 2] == from and path[i - 1] == at and path[i] == to
    }
  }
}

spec fn part_at(path: [Place], at: Int) -> Part {
  require 0 <= at < 2 * path.size - 3

  i = at / 2
  if at % 2 == 0 { :aisle(path[i], path[i + 1]) } else { :turn(path[i], path[i + 1], path[i + 2]) }
}

// The path's parts in the order that they're driven: an aisle, a turn, an aisle and so on.
pub fn parts_of(path: [Place]) -> List<Part> {
  claim every part: Part { result.has(part) == crosses(path, part) }
  claim result.size == max(2 * path.size - 3, 0)
  claim every at, part in result { part == part_at(path, at) }

  var parts = List<Part>()
  for i in 1..path.size {
    // So far, these are the parts of the path up to the place before `i`.
    invariant every part: Part { parts.has(part) == crosses(path[..min(i, path.size)], part) }

    if i >= 2 { parts.push(:turn(path[i - 2], path[i - 1], path[i])) }
    parts.push(:aisle(path[i - 1], path[i]))
  }

  parts
}

// The shortest piece of the path that drives `parts_of(path)[first..=last]`.
pub fn stretch(path: [Place], first: Size, last: Size) -> List<Place> {
  path[first / 2..(last + 1) / 2 + 2]
}

expect stretch(["K", "a", "b", "c"], 2, 2) == ["a", "b"]
expect stretch(["K", "a", "b", "c"], 3, 3) == ["a", "b", "c"]
expect parts_of(["K", "a", "K"]) == [:aisle("K", "a"), :turn("K", "a", "K"), :aisle("a", "K")]
