// All that's known about one restaurant's floor, and the three things that change it: a drive, a
// move of furniture and a new plan.
import json { Json }
import server/store
import ./drive { crosses, Drive, Load, Part, parts_of }
import ./hunts { Hunt }
import ./plan { Ends, Place, Plan }
import ./results { Results }

// Beyond this, the oldest hunt is given up. Its parts stay in doubt, and are tried again if needed.
const max_hunts = 64

pub type Floor {
  pub readonly plan: Plan,
  pub readonly revision: Int,  // The number of changes so far.
  pub readonly results: Results,
  // The failed drives whose trouble hasn't been located yet, oldest first.
  pub readonly open_hunts: List<Hunt>,
  // For each aisle of the plan, in both directions, the revision that last added or touched it.
  unchanged_since: Map<Ends, Int>,
  // The revision of the last plan that removed an aisle. An older drive may have used that aisle.
  last_removal: Int = 0,
  // For an aisle in one direction, the last revision that newly blamed the other one for a block.
  // An older clean drive this way is stale. It isn't a change, since an older failure still counts.
  blocked_opposite: Map<Ends, Int> = Map(),
}

pub Floor is store.Row

// Each position is in the list that was sent.
pub type Refusal =
  | no_aisle_after(Int)
  | changed_after(Int)
  | failed_since
  | future_revision
  | unknown_aisle(Int)
  | unknown_place(Int)
  | nothing_touched

// Whether the floor has this aisle, and nothing has touched it since revision `seen`.
pub spec fn Floor.is_unchanged(self, from: Place, to: Place, seen: Int) -> Bool {
  @unchanged_since.get(Ends { from, to }) is some(since) and since <= seen
}

spec fn Floor.is_untouched(self, part: Part, seen: Int) -> Bool {
  match part {
    :aisle(from, to) => @is_unchanged(from, to, seen)
    :turn(from, at, to) => @is_unchanged(from, at, seen) and @is_unchanged(at, to, seen)
  }
}

// Whether this is an aisle whose other direction was newly blamed for a block after `seen`.
pub fn Floor.faces_block_after(self, part: Part, seen: Int) -> Bool {
  part is :aisle(from, to) and @blocked_opposite.get(Ends { from, to }) is some(at) and at > seen
}

// Since the drive began, nothing that it got through has been touched, has failed for its load or
// has been blamed for a block the other way.
spec fn Floor.is_fresh(self, driven: Drive) -> Bool {
  every part: Part {
    if driven.got_through(part) {
      @is_untouched(part, driven.seen)
        and not @results.has_failed_after(driven.load, part, driven.seen)
        and not @faces_block_after(part, driven.seen)
    }
  }
}

// Whether the drive failed in this part, and nothing has touched the part since the drive began.
spec fn Floor.is_failed_by(self, driven: Drive, part: Part) -> Bool {
  driven.failed_in(part) and @is_untouched(part, driven.seen)
}

// Whether what the drive got through passes, if it's accepted.
spec fn Floor.takes_passes(self, driven: Drive, is_history_full: Bool) -> Bool {
  @is_fresh(driven) and (driven.outcome is :clean or not is_history_full)
}

// Whether the part has a pass once this drive has been accepted, unless it `faces_new_block`.
pub spec fn Floor.passes_after(
  self,
  driven: Drive,
  is_history_full: Bool,
  load: Load,
  part: Part,
) -> Bool {
  not (@is_failed_by(driven, part) and driven.speaks_against(load))
    and (@results.has_passed(load, part)
      or (@takes_passes(driven, is_history_full)
        and driven.got_through(part)
        and driven.speaks_for(load)))
}

// Whether this change got the aisle newly blamed for a block, with either load.
pub spec fn is_newly_blocked(before: Results, after: Results, from: Place, to: Place) -> Bool {
  any load: Load {
    after.standing(load, :aisle(from, to)) is :failed(_, :blocked)
      and before.standing(load, :aisle(from, to)) is not :failed(..)
  }
}

pub spec fn faces_new_block(before: Results, after: Results, part: Part) -> Bool {
  part is :aisle(from, to) and is_newly_blocked(before, after, to, from)
}

// The floor's aisles are its plan's, only those have passed, nothing is marked with a revision
// that's still to come, and each open hunt has a repeat or a shorter drive to try. A new floor is
// like this, and each change keeps it so.
pub spec fn Floor.is_consistent(self) -> Bool {
  (every from: Place, to: Place {
    @unchanged_since.has(Ends { from, to }) == @plan.has_aisle(from, to)
      and @is_unchanged(from, to, @revision) == @plan.has_aisle(from, to)
  })
    and @last_removal <= @revision
    and (every hunt in @open_hunts { hunt.has_next_drive(@results) })
    and every load: Load, part: Part {
      (part.is_in(@plan) or not @results.has_passed(load, part))
        and not @results.has_failed_after(load, part, @revision)
        and not @faces_block_after(part, @revision)
    }
}

// Whether the part is blamed, or an open hunt could blame it with no further failure.
spec fn Floor.accuses(self, load: Load, part: Part) -> Bool {
  @results.standing(load, part) is :failed(..)
    or any hunt in @open_hunts { hunt.may_blame(load, part) }
}

// No part is newly accused, or any nearer to it.
spec fn adds_no_suspicion(before: Floor, after: Floor) -> Bool {
  every load: Load, part: Part {
    if not before.accuses(load, part) {
      not after.accuses(load, part)
        and (before.results.has_failed(load, part) or not after.results.has_failed(load, part))
    }
  }
}

pub fn Floor.new(take first: Plan) -> Floor {
  claim if succeeds { result.is_consistent() }
  claim fails == (first.validate() fails _)
  claim if succeeds {
    identical(result.plan, first) and result.revision == 1 and result.open_hunts.is_empty()
  }

  claim every load: Load, part: Part {
    if succeeds { result.results.standing(load, part) is :untested }
  }

  claim every from: Place, to: Place, seen: Int {
    if succeeds {
      result.is_unchanged(from, to, seen) == (first.has_aisle(from, to) and seen >= 1)
    }
  }

  var fresh = Floor {
    plan: Plan { ..first, aisles: [] },
    revision: 0,
    results: Results(),
    open_hunts: [],
    unchanged_since: Map(),
  }

  fresh.replan(first)
  fresh
}

// If one of its aisles has changed since it began, a clean drive is refused. A failed one still
// counts against its other aisles, since the trouble may be in any of them. A drive that says where
// it stopped is a clean piece and then a failed one, and is only refused if neither counts. Once
// the history is full, only its failure can count.
pub fn Floor.record(edit self, driven: Drive, is_history_full: Bool = false) {
  claim if (old self).is_consistent() { @is_consistent() }
  claim if fails { identical(self, old self) } else { @revision == old @revision + 1 }
  claim identical(@plan, old @plan) and identical(@unchanged_since, old @unchanged_since)
  claim @last_removal == old @last_removal

  // It's refused for these reasons, and no others.
  claim succeeds
    == (driven.seen <= old @revision
      and if driven.outcome is :clean {
        (every i in 1..driven.path.size {
          @is_unchanged(driven.path[i - 1], driven.path[i], driven.seen)
        })
          and every part: Part {
            not (crosses(driven.path, part)
              and ((old @results).has_failed_after(driven.load, part, driven.seen)
                or (old self).faces_block_after(part, driven.seen)))
          }
      } else {
        (driven.seen < @last_removal or @has_aisles_of(driven.path)) and match driven.reached {
          some(stop) => @is_unchanged(driven.path[stop], driven.path[stop + 1], driven.seen)
            or (stop > 0 and (old self).takes_passes(driven, is_history_full))
          none => any i in 1..driven.path.size {
            @is_unchanged(driven.path[i - 1], driven.path[i], driven.seen)
          }
        }
      })

  // So any drive along the plan's aisles is accepted, if nothing else was reported meanwhile.
  claim if (old self).is_consistent() and driven.seen == old @revision {
    succeeds
      == every i in 1..driven.path.size { @plan.has_aisle(driven.path[i - 1], driven.path[i]) }
  }

  // An accepted drive counts wherever the floor is as it was, and nothing else starts or stops
  // passing, apart from the other direction of an aisle that it gets blamed for a block.
  claim every load: Load, part: Part {
    if succeeds and not faces_new_block(old @results, @results, part) {
      @results.has_passed(load, part)
        == (old self).passes_after(driven, is_history_full, load, part)
    }
  }

  // Nothing starts to pass but what the drive got through, and for soup, only if it carried soup.
  claim every load: Load, part: Part {
    if @results.has_passed(load, part) and not (old @results).has_passed(load, part) {
      driven.got_through(part) and (load is :empty or driven.load is :soup)
    }
  }

  // Nothing that a drive failed in still passes for its load, whatever has changed elsewhere.
  claim every part: Part {
    if driven.outcome is not :clean
        and driven.seen <= old @revision
        and (driven.seen < @last_removal or @has_aisles_of(driven.path))
        and @is_failed_by(driven, part) {
      not @results.has_passed(driven.load, part)
    }
  }

  // Once an aisle is newly blamed for a block, no route can use it in either direction.
  claim every from: Place, to: Place, load: Load {
    if (old self).is_consistent() and is_newly_blocked(old @results, @results, from, to) {
      not @results.has_passed(load, :aisle(from, to))
        and not @results.has_passed(load, :aisle(to, from))
    }
  }

  // Nor can a drive that began earlier bring the other direction's passes back.
  claim every part: Part, seen: Int {
    if (old self).is_consistent() and seen <= old @revision {
      @faces_block_after(part, seen)
        == ((old self).faces_block_after(part, seen)
          or faces_new_block(old @results, @results, part))
    }
  }

  // A clean drive that's reported late, or twice, doesn't undo a failure that came after it.
  claim every part: Part {
    if (old @results).has_failed_after(driven.load, part, driven.seen) {
      not @results.has_passed(driven.load, part)
    }
  }

  // A failure is remembered, for that purpose, until its part passes again.
  claim every load: Load, part: Part, earlier: Int {
    is_new = succeeds and @is_failed_by(driven, part) and driven.speaks_against(load)
    if earlier <= old @revision
        and (is_new or (old @results).has_failed_after(load, part, earlier)) {
      @results.has_failed_after(load, part, earlier) or @results.has_passed(load, part)
    }
  }

  // One failed drive never gets a part blamed. That takes a failure of its own drive, while an
  // earlier one counts against it.
  claim every load: Load, part: Part {
    if @accuses(load, part) and not (old self).accuses(load, part) {
      driven.outcome is not :clean
        and driven.load == load
        and hunts.is_own_drive(driven.failed_piece().path, part)
        and driven.failed_in(part)
        and (old @results).has_failed(load, part)
    }
  }

  // And that earlier one was a failed drive over it.
  claim every load: Load, part: Part {
    if @results.has_failed(load, part) and not (old @results).has_failed(load, part) {
      (driven.failed_in(part) and driven.speaks_against(load)) or (old self).accuses(load, part)
    }
  }

  // So if every aisle has changed, its clean piece is stale too.
  prove if driven.reached is some(stop) and stop > 0 {
    driven.got_through(:aisle(driven.path[0], driven.path[1]))
  }

  if driven.seen > @revision { fail Refusal.future_revision }
  changed = @aisles_changed_under(driven)
  passed = if is_history_full and driven.reached is not none {
    none
  } else {
    @fresh_piece(driven, changed)
  }

  failed = driven.failed_parts().filter(part => not part.uses_any(changed))
  if passed is none {
    if driven.outcome is :clean { fail Refusal.failed_since }
    if driven.reached is some(stop) and failed.is_empty() { fail Refusal.changed_after(stop) }
  }

  @revision += 1
  if passed is some(piece) { @count_passes(piece) }

  // The clean piece gets no aisle blamed, and nor does a stop after it.
  prove every from: Place, to: Place, load: Load {
    if (old self).is_consistent() and @results.standing(load, :aisle(from, to)) is :failed(..) {
      (old @results).standing(load, :aisle(from, to)) is :failed(..)
    }
  }

  prove if passed is not none and not failed.is_empty() { driven.failed_piece().path.size == 3 }
  spec midway = @results
  if not failed.is_empty() { @count_failure(driven.failed_piece(), failed, changed) }
  prove every from: Place, to: Place {
    if (old self).is_consistent() {
      is_newly_blocked(old @results, @results, from, to)
        == is_newly_blocked(midway, @results, from, to)
    }
  }
}

// The drive's clean piece, unless that's stale.
fn Floor.fresh_piece(self, driven: Drive, changed: Set<Ends>) -> Drive? {
  piece = try driven.clean_piece()
  is_stale = parts_of(piece.path).any(part => {
    part.uses_any(changed)
      or @results.has_failed_after(driven.load, part, driven.seen)
      or @faces_block_after(part, driven.seen)
  })

  if is_stale { none } else { piece }
}

// Each failure is remembered until its part passes, and none gets a later revision than this one.
spec fn keeps_failures(before: Results, after: Results, revision: Int) -> Bool {
  every load: Load, part: Part, seen: Int {
    if before.has_failed_after(load, part, seen) {
      seen >= revision or after.has_failed_after(load, part, seen) or after.has_passed(load, part)
    } else {
      seen < revision or not after.has_failed_after(load, part, seen)
    }
  }
}

// This advances the hunts too, so that a stop doesn't reopen one that its clean piece ended.
fn Floor.count_passes(edit self, clean: Drive) {
  proved require clean.outcome is :clean
  claim identical(self, Floor { ..old self, results: @results, open_hunts: @open_hunts })
  claim every hunt in @open_hunts { hunt.has_next_drive(@results) }
  claim keeps_failures(old @results, @results, @revision)
  claim adds_no_suspicion(old self, self)
  claim every load: Load, part: Part {
    @results.has_passed(load, part)
      == ((old @results).has_passed(load, part)
        or (crosses(clean.path, part) and clean.speaks_for(load)))
  }

  @results.record(clean, parts_of(clean.path), @revision)
  @advance_hunts()
}

// Only these parts of the failed drive fail.
fn Floor.count_failure(edit self, failure: Drive, parts: [Part], changed: Set<Ends>) {
  proved require failure.outcome is not :clean
  claim identical(self, Floor {
    ..old self,
    results: @results,
    open_hunts: @open_hunts,
    blocked_opposite: @blocked_opposite,
  })

  claim every hunt in @open_hunts { hunt.has_next_drive(@results) }
  claim keeps_failures(old @results, @results, @revision)
  claim every load: Load, part: Part {
    if parts.has(part) and failure.speaks_against(load) {
      @results.standing(load, part) is :doubted(at) | :failed(at, _) and at == @revision
    } else {
      @results.has_passed(load, part) == (old @results).has_passed(load, part)
        or (failure.path.size == 2 and faces_new_block(old @results, @results, part))
    }
  }

  claim every load: Load, part: Part {
    if @results.has_passed(load, part) { (old @results).has_passed(load, part) }
  }

  claim every from: Place, to: Place, load: Load {
    if every hunt in old @open_hunts { hunt.has_next_drive(old @results) } {
      back = Ends { from: to, to: from }
      if is_newly_blocked(old @results, @results, from, to) {
        failure.outcome is :blocked
          and hunts.is_own_drive(failure.path, :aisle(from, to))
          and not @results.has_passed(load, :aisle(to, from))
          and @blocked_opposite.get(back) == @revision
      } else {
        @blocked_opposite.get(back) == (old @blocked_opposite).get(back)
      }
    }
  }

  claim every load: Load, part: Part {
    if not (old self).accuses(load, part) {
      if (old @results).has_failed(load, part) {
        if @accuses(load, part) {
          failure.load == load and hunts.is_own_drive(failure.path, part)
        }
      } else {
        not @accuses(load, part)
          and @results.has_failed(load, part) == (parts.has(part) and failure.speaks_against(load))
      }
    }
  }

  // A failure over a changed aisle can't be repeated, and the trouble may have gone with the
  // change.
  if not parts_of(failure.path).any(part => part.uses_any(changed)) {
    @open_hunts.push(Hunt(failure, @results))
  }

  // An aisle is only ever blamed as its own drive fails.
  first: Part = :aisle(failure.path[0], failure.path[1])
  was_blamed = @results.standing(failure.load, first) is :failed(..)
  @results.record(failure, parts, @revision)
  prove every hunt in @open_hunts {
    every load: Load, from: Place, to: Place {
      if hunt.may_blame(load, :aisle(from, to))
          and every earlier in old @open_hunts { earlier.has_next_drive(old @results) } {
        hunt.failure == failure
      }
    }
  }

  @advance_hunts()
  if failure.path is [from, to]
      and not was_blamed
      and @results.standing(failure.load, first) is :failed(_, :blocked) {
    @retest_opposite(from, to)
  }
}

// What blocks an aisle, such as a cart, is likely to block it both ways.
fn Floor.retest_opposite(edit self, from: Place, to: Place) {
  @results.withdraw_passes(:aisle(to, from), @revision)
  @blocked_opposite[Ends { from: to, to: from }] = @revision
}

spec fn Floor.has_aisles_of(self, path: [Place]) -> Bool {
  every i in 1..path.size {
    @unchanged_since.has(Ends { from: path[i - 1], to: path[i] })
  }
}

// The drive's aisles that have changed or gone since it began. It fails if the drive can't count.
fn Floor.aisles_changed_under(self, driven: Drive) -> Set<Ends> {
  claim succeeds
    == if driven.outcome is :clean {
      every i in 1..driven.path.size {
        @is_unchanged(driven.path[i - 1], driven.path[i], driven.seen)
      }
    } else {
      (driven.seen < @last_removal or @has_aisles_of(driven.path))
        and any i in 1..driven.path.size {
          @is_unchanged(driven.path[i - 1], driven.path[i], driven.seen)
        }
    }

  claim every part: Part {
    if succeeds and crosses(driven.path, part) {
      part.uses_any(result) != @is_untouched(part, driven.seen)
    }
  }

  Drive { path, seen, .. } = driven
  var changed = Set<Ends>(), has_unchanged = false
  for i in 1..path.size {
    invariant every ends: Ends {
      changed.has(ends)
        == (crosses(path[..i], :aisle(ends.from, ends.to))
          and not @is_unchanged(ends.from, ends.to, seen))
    }

    invariant has_unchanged == any j in 1..i { @is_unchanged(path[j - 1], path[j], seen) }
    invariant every j in 1..i {
      @is_unchanged(path[j - 1], path[j], seen)
        or (driven.outcome is not :clean
          and (seen < @last_removal
            or @unchanged_since.has(Ends { from: path[j - 1], to: path[j] })))
    }

    ends = Ends { from: path[i - 1], to: path[i] }
    match @unchanged_since.get(ends) {
      some(since) if since <= seen => has_unchanged = true
      none if @last_removal <= seen => fail Refusal.no_aisle_after(i - 1)
      else => {
        if driven.outcome is :clean { fail Refusal.changed_after(i - 1) }
        changed.add(ends)
      }
    }
  }

  if not has_unchanged { fail Refusal.changed_after(0) }
  changed
}

// Each result is as it was, unless it hadn't passed and is now blamed.
spec fn only_blames(before: Results, after: Results, revision: Int) -> Bool {
  every load: Load, part: Part {
    after.standing(load, part) == before.standing(load, part)
      or (not before.has_passed(load, part)
        and after.standing(load, part) is :failed(at, _)
        and at == revision)
  }
}

// Each new blame has the outcome of one of these hunts, and is for that hunt's own part.
spec fn blames_come_from(open: [Hunt], before: Results, after: Results) -> Bool {
  every load: Load, part: Part {
    if after.standing(load, part) is :failed(_, outcome)
        and before.standing(load, part) is not :failed(..) {
      any hunt in open {
        hunt.may_blame(load, part) and hunt.failure.outcome == outcome
      }
    }
  }
}

fn Floor.advance_hunts(edit self) {
  claim identical(self, Floor { ..old self, results: @results, open_hunts: @open_hunts })
  claim only_blames(old @results, @results, @revision)
  claim every hunt in @open_hunts { hunt.has_next_drive(@results) }
  claim adds_no_suspicion(old self, self)
  claim blames_come_from(old @open_hunts, old @results, @results)

  for done, hunt in @open_hunts {
    invariant every earlier in @open_hunts[..done] {
      earlier.has_next_drive(@results) or not hunts.is_unexplained(earlier.failure, @results)
    }

    Hunt { failure, needs_repeat } = hunt
    if needs_repeat { continue }
    if hunts.is_open(failure, @results) and hunts.culprit(failure, @results) is some(part) {
      @results.blame(failure, part, @revision)
    }
  }

  @open_hunts =
    @open_hunts.filter(hunt => hunts.is_open(hunt.failure, @results)).last_items(max_hunts)
}

pub type Note = Text where it.size <= 500

// A move touches the aisles that it lists, and every aisle that ends at one of its places.
pub data Move is Json { aisles: List<Ends> = [], places: List<Place> = [], note: Note = "" }

pub fn Move.without_repeats(self) -> Move {
  claim every ends: Ends { result.aisles.has(ends) == @aisles.has(ends) }
  claim every name: Place { result.places.has(name) == @places.has(name) }
  claim result.note == @note

  Move { aisles: Set.of(@aisles).keys(), places: Set.of(@places).keys(), note: @note }
}

pub spec fn touches_aisle(moved: Move, a: Place, b: Place) -> Bool {
  moved.places.has(a)
    or moved.places.has(b)
    or moved.aisles.has(Ends { from: a, to: b })
    or moved.aisles.has(Ends { from: b, to: a })
}

// Whether the move touches an aisle of this floor, driven from `from` to `to`.
spec fn Floor.is_touched(self, moved: Move, from: Place, to: Place) -> Bool {
  @unchanged_since.has(Ends { from, to }) and touches_aisle(moved, from, to)
}

pub fn Floor.move_furniture(edit self, moved: Move) {
  claim if (old self).is_consistent() { @is_consistent() }
  claim if fails { identical(self, old self) } else { @revision == old @revision + 1 }
  claim identical(@plan, old @plan) and @last_removal == old @last_removal
  claim identical(@blocked_opposite, old @blocked_opposite)
  claim adds_no_suspicion(old self, self)

  // It's accepted just when it names something, and all that it names is in the plan.
  claim if (old self).is_consistent() {
    succeeds
      == (moved.aisles.size + moved.places.size > 0
        and (every ends in moved.aisles { @plan.has_aisle(ends.from, ends.to) })
        and every name in moved.places { @plan.places().has(name) })
  }

  claim every load: Load, part: Part {
    is_touched = match part {
      :aisle(from, to) => (old self).is_touched(moved, from, to)
      :turn(from, at, to) =>
        (old self).is_touched(moved, from, at) or (old self).is_touched(moved, at, to)
    }

    if succeeds and is_touched {
      @results.standing(load, part) is :untested | :withdrawn(_)
    } else {
      @results.standing(load, part) == (old @results).standing(load, part)
    }
  }

  // With `record`'s claim, this keeps a drive from before the move off those aisles, and no others.
  claim every from: Place, to: Place, seen: Int {
    @is_unchanged(from, to, seen)
      == if succeeds and (old self).is_touched(moved, from, to) {
        seen > old @revision
      } else {
        (old self).is_unchanged(from, to, seen)
      }
  }

  if moved.aisles.find_where(ends => not @unchanged_since.has(ends)) is some(at) {
    fail Refusal.unknown_aisle(at)
  }

  known = @plan.place_set()
  if moved.places.find_where(name => not known.has(name)) is some(at) {
    fail Refusal.unknown_place(at)
  }

  if moved.aisles.is_empty() and moved.places.is_empty() { fail Refusal.nothing_touched }

  @touch(@aisles_touched_by(moved))
}

fn Floor.aisles_touched_by(self, moved: Move) -> Set<Ends> {
  claim every ends: Ends { result.has(ends) == @is_touched(moved, ends.from, ends.to) }

  (aisles, places) = (Set.of(moved.aisles), Set.of(moved.places))
  touched = @unchanged_since.keys().filter(ends => {
    back = Ends { from: ends.to, to: ends.from }
    aisles.has(ends) or aisles.has(back) or places.has(ends.from) or places.has(ends.to)
  })

  Set.of(touched)
}

// Whether the new plan adds the aisle, removes it or gives it another length, or once the history
// is full, changes the kind of place at either end.
pub spec fn redraws_aisle(
  before: Plan,
  after: Plan,
  is_history_full: Bool,
  from: Place,
  to: Place,
) -> Bool {
  before.length(from, to) != after.length(from, to)
    or (is_history_full
      and after.has_aisle(from, to)
      and (before.kind_of(from) != after.kind_of(from) or before.kind_of(to) != after.kind_of(to)))
}

pub spec fn redraws(before: Plan, after: Plan, is_history_full: Bool, part: Part) -> Bool {
  match part {
    :aisle(from, to) => redraws_aisle(before, after, is_history_full, from, to)
    :turn(from, at, to) => redraws_aisle(before, after, is_history_full, from, at)
      or redraws_aisle(before, after, is_history_full, at, to)
  }
}

// Results stay for the aisles that keep their ends and their length. Once the history is full,
// those ends also have to keep their kinds, so that the plan approves nothing, and takes back a
// pass if it ends an approval.
pub fn Floor.replan(edit self, take next: Plan, is_history_full: Bool = false) {
  claim if (old self).is_consistent() { @is_consistent() }
  claim adds_no_suspicion(old self, self)
  claim fails == (next.validate() fails _)
  claim if fails {
    identical(self, old self)
  } else {
    identical(@plan, next) and @revision == old @revision + 1
  }

  claim every load: Load, part: Part {
    if @results.has_passed(load, part) { (old @results).has_passed(load, part) }
  }

  claim every load: Load, part: Part {
    if succeeds and redraws(old @plan, next, is_history_full, part) {
      @results.standing(load, part) is :untested | :withdrawn(_)
    } else {
      @results.standing(load, part) == (old @results).standing(load, part)
    }
  }

  // With `record`'s claim, this keeps an older drive off the aisles that changed, and no others.
  claim every from: Place, to: Place, seen: Int {
    if succeeds {
      @is_unchanged(from, to, seen)
        == (next.has_aisle(from, to)
          and if redraws_aisle(old @plan, next, is_history_full, from, to) {
            seen >= @revision
          } else {
            (old self).is_unchanged(from, to, seen)
          })
    }
  }

  claim every from: Place, to: Place, seen: Int {
    if succeeds {
      @faces_block_after(:aisle(from, to), seen)
        == (next.has_aisle(from, to) and (old self).faces_block_after(:aisle(from, to), seen))
    }
  }

  // And this lets an older failure count, though one of its aisles has gone.
  claim @last_removal
    == if succeeds and any from: Place, to: Place {
      (old @plan).has_aisle(from, to) and not next.has_aisle(from, to)
    } {
      @revision
    } else {
      old @last_removal
    }

  next.validate()
  (before, after) = (@plan.lengths(), next.lengths())
  removed = Set.of(before.keys().filter(ends => not after.has(ends)))
  changed = Set.of(after.keys().filter(ends => {
    before.get(ends) != after.get(ends)
      or (is_history_full
        and [ends.from, ends.to].any(name => @plan.kind_of(name) != next.kind_of(name)))
  }))

  // These two sets are the aisles that it redraws.
  prove every ends: Ends {
    (removed.has(ends) or changed.has(ends))
      == redraws_aisle(@plan, next, is_history_full, ends.from, ends.to)
  }

  prove every part: Part {
    (part.uses_any(removed) or part.uses_any(changed))
      == redraws(@plan, next, is_history_full, part)
  }

  @results.forget(removed)
  @end_hunts_in(removed)
  @unchanged_since.retain((ends, _) => after.has(ends))
  @blocked_opposite.retain((ends, _) => after.has(ends))
  @touch(changed)
  if not removed.is_empty() { @last_removal = @revision }

  // Only the changed aisles get a new mark.
  prove every ends: Ends {
    @unchanged_since.get(ends)
      == if not next.has_aisle(ends.from, ends.to) {
        none
      } else if redraws_aisle(@plan, next, is_history_full, ends.from, ends.to) {
        some(@revision)
      } else {
        (old @unchanged_since).get(ends)
      }
  }

  @plan = next
}

fn Floor.touch(edit self, aisles: Set<Ends>) {
  claim @revision == old @revision + 1 and identical(@plan, old @plan)
  claim @last_removal == old @last_removal and identical(@blocked_opposite, old @blocked_opposite)
  claim every ends: Ends {
    @unchanged_since.get(ends)
      == if aisles.has(ends) { some(@revision) } else { (old @unchanged_since).get(ends) }
  }

  claim every load: Load, part: Part {
    if part.uses_any(aisles) {
      @results.standing(load, part) is :untested | :withdrawn(_)
    } else {
      @results.standing(load, part) == (old @results).standing(load, part)
    }
  }

  claim every hunt in @open_hunts { (old @open_hunts).has(hunt) }

  @revision += 1
  for ends in aisles { @unchanged_since[ends] = @revision }
  @results.withdraw(aisles, @revision)
  @end_hunts_in(aisles)
}

// Such a failure can't be repeated, since the floor that it happened on is gone.
fn Floor.end_hunts_in(edit self, aisles: Set<Ends>) {
  claim identical(self, Floor { ..old self, open_hunts: @open_hunts })
  claim every hunt in @open_hunts { (old @open_hunts).has(hunt) }

  @open_hunts.retain(hunt => not parts_of(hunt.failure.path).any(part => part.uses_any(aisles)))
}
