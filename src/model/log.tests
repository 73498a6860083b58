// The model's account of what was reported, and what follows from it for each aisle and turn.
import ../drive { Load, Outcome }
import ./layout { Layout }
import ./names { aisles_along, all_parts, contains, is_on_any, parts_along, places_in, reverse_of }

// `parts` is what the failure counts against. `hunted` is the drive in which its trouble is to be
// located, or none if some of that had changed before it was reported.
pub data Failure { parts: List<Text>, load: Load, outcome: Outcome, hunted: Text? }

// A change lists the aisles that it touched, and then those of them that left the plan.
pub type Happening =
  | passed(Text, Load)
  | failed(Failure)
  | recalled(Text)
  | changed(List<Text>, List<Text>)

// Each revision has at least one entry, and a failure is the last of its revision.
pub data Entry { revision: Int, happening: Happening }

// The places and the load of a failed drive whose trouble is to be located.
pub fn Entry.hunted(self) -> (Text, Load)? {
  :failed(failure) = @happening else return none
  (try failure.hunted, failure.load)
}

// The same, or those of a clean drive.
pub fn Entry.drive(self) -> (Text, Load)? {
  if @happening is :passed(places, load) { (places, load) } else { @hunted() }
}

pub fn latest_revision(log: [Entry]) -> Int { log.last()?.revision else 0 }

pub fn has_since(log: [Entry], seen: Int, is_wanted: fn(Happening) -> Bool) -> Bool {
  log.any(entry => entry.revision > seen and is_wanted(entry.happening))
}

// What the log says about a part, with the revision that decided it.
pub type Verdict = unknown | passed | failed(Int) | changed(Int)

// The latest thing that bears on the part decides.
pub fn verdict(log: [Entry], load: Load, part: Str) -> Verdict {
  for at, entry in reverse log {
    match entry.happening {
      :passed(places, carried) => if contains(places, part)
          and (carried is :soup or load is :empty) {
        return :passed
      }
      :failed(failure) => if failure.parts.has(part)
          and (failure.outcome is :blocked or load is :soup) {
        return :failed(entry.revision)
      }
      :recalled(aisle) => if part == aisle
          and verdict(log[..at], load, part) is :passed | :changed(_) {
        return :changed(entry.revision)
      }
      :changed(aisles, _) => if is_on_any(part, aisles) { return :changed(entry.revision) }
    }
  }

  :unknown
}

pub fn has_passed(log: [Entry], load: Load, part: Str) -> Bool {
  verdict(log, load, part) is :passed
}

// Whether a drive has said anything about the part since its aisles were put in the plan.
pub fn has_had_result(log: [Entry], load: Load, part: Str) -> Bool {
  removal =
    log.find_last_where(it => it.happening is :changed(_, removed) and is_on_any(part, removed))
  drives = log[removal else 0..].filter(it => it.happening is not :changed(..))
  verdict(drives, load, part) is not :unknown
}

// The drive's aisles that have been touched since this revision, or aren't in the layout.
pub fn stale_aisles(log: [Entry], current: Layout, places: Str, seen: Int) -> List<Text> {
  possible_parts = all_parts(current.aisles())
  aisles_along(places).filter(leg => {
    not possible_parts.has(leg)
      or has_since(log, seen, it => it is :changed(aisles, _) and is_on_any(leg, aisles))
  })
}

// Whether a later drive has failed on this one's path, or got one of its aisles recalled.
pub fn has_failed_since(log: [Entry], places: Str, load: Load, seen: Int) -> Bool {
  parts = parts_along(places)
  parts.any(part => verdict(log, load, part) is :failed(at) and at > seen)
    or has_since(log, seen, it => it is :recalled(aisle) and parts.has(aisle))
}

// Whether this entry is a failed drive of just one aisle or one turn, and no earlier failure
// counted against that.
pub fn is_lone_failure(log: [Entry], at: Int) -> Bool {
  log[at].hunted() is some((places, load))
    and places_in(places).size <= 3
    and verdict(log[..at], load, places) is not :failed(_)
}

// Whether the aisle's own drive has failed with this load after an earlier failure, and that still
// stands. Soup isn't blamed where an empty tray already is.
fn is_blamed(log: [Entry], load: Load, aisle: Str) -> Bool {
  for at, entry in reverse log {
    if verdict(log[..at + 1], load, aisle) is not :failed(_) { return false }
    if entry.hunted() is some((places, carried))
        and places == aisle
        and carried == load
        and not is_lone_failure(log, at)
        and (load is :empty or not is_blamed(log[..at], :empty, aisle)) {
      return true
    }
  }

  false
}

// What happens when a drive counts in full, and comes after these entries.
pub fn whole_drive(log: [Entry], places: Str, load: Load, outcome: Outcome) -> List<Happening> {
  if outcome is :clean { return [:passed(places, load)] }
  failed: Happening = :failed(Failure { parts: parts_along(places), load, outcome, hunted: places })
  is_new_blame = outcome is :blocked
    and places_in(places).size == 2
    and verdict(log, load, places) is :failed(_)
    and not is_blamed(log, load, places)
    and not is_blamed(log, :empty, places)
  if is_new_blame { [:recalled(reverse_of(places)), failed] } else { [failed] }
}

// Whether the part failed a drive of its own with that load, after an earlier failure, and hasn't
// passed or changed since. For a turn, both of its aisles have to have passed in the meantime.
pub fn deserves_blame(log: [Entry], load: Load, part: Text) -> Bool {
  aisles = parts_along(part).filter(other => other != part)
  var has_failed_again = false, is_deserved = false
  for at, entry in log {
    so_far = log[..at + 1]
    if verdict(so_far, load, part) is not :failed(_) {
      (has_failed_again, is_deserved) = (false, false)
    } else if entry.hunted() == (part, load) {
      has_failed_again = not is_lone_failure(log, at)
    }

    if has_failed_again and aisles.all(aisle => has_passed(so_far, load, aisle)) {
      is_deserved = true
    }
  }

  is_deserved
}
