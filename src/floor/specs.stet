// The terms that the floor's claims are written in. Some look like the code that they check, but
// they have to stay apart from it, or one slip would change both.
part of floor

// The floor's aisles are its plan's, only those have passed, nothing is marked with a revision
// that's still to come, and each open hunt has a repeat or a shorter drive to try. A new floor is
// like this, and each change keeps it so.
pub spec fn Floor.is_consistent(self) -> Bool {
  (every from: Place, to: Place {
    @unchanged_since.has(Ends { from, to }) == @plan.has_aisle(from, to)
      and @is_unchanged(from, to, @revision) == @plan.has_aisle(from, to)
  })
    and @last_removal <= @revision
    and @hunts_can_go_on()
    and every load: Load, part: Part {
      (part.is_in(@plan) or not @results.has_passed(load, part))
        and not @results.has_failed_after(load, part, @revision)
        and not @was_recalled_after(part, @revision)
    }
}

// ---- Staleness

spec fn Floor.has_aisles_of(self, path: [Place]) -> Bool {
  every i in 1..path.size {
    @unchanged_since.has(Ends { from: path[i - 1], to: path[i] })
  }
}

// Whether the floor has this aisle, and nothing has touched it since revision `seen`.
pub spec fn Floor.is_unchanged(self, from: Place, to: Place, seen: Int) -> Bool {
  @unchanged_since.get(Ends { from, to }) is some(since) and since <= seen
}

spec fn Floor.is_untouched(self, part: Part, seen: Int) -> Bool {
  match part {
    :aisle(from, to) => @is_unchanged(from, to, seen)
    :turn(from, at, to) => @is_unchanged(from, at, seen) and @is_unchanged(at, to, seen)
  }
}

pub spec fn Floor.was_recalled_after(self, part: Part, seen: Int) -> Bool {
  part is :aisle(from, to) and @recalled_at.get(Ends { from, to }) is some(at) and at > seen
}

// Since the drive began, nothing that it got through has been touched, has failed for its load or
// has been recalled.
spec fn Floor.is_fresh(self, driven: Drive) -> Bool {
  every part: Part {
    if driven.got_through(part) {
      @is_untouched(part, driven.seen)
        and not @results.has_failed_after(driven.load, part, driven.seen)
        and not @was_recalled_after(part, driven.seen)
    }
  }
}

// ---- Drives

// Whether the drive failed in this part, and nothing has touched the part since the drive began.
spec fn Floor.is_failed_by(self, driven: Drive, part: Part) -> Bool {
  driven.failed_in(part) and @is_untouched(part, driven.seen)
}

// Whether what the drive got through passes, if it's accepted.
spec fn Floor.takes_passes(self, driven: Drive, history: Capacity) -> Bool {
  @is_fresh(driven) and (driven.outcome is :clean or history is :has_room)
}

// Whether the part has a pass once this drive has been accepted, unless it's due for a recall.
pub spec fn Floor.passes_after(
  self,
  driven: Drive,
  history: Capacity,
  load: Load,
  part: Part,
) -> Bool {
  not (@is_failed_by(driven, part) and driven.speaks_against(load))
    and (@results.has_passed(load, part)
      or (@takes_passes(driven, history) and driven.got_through(part) and driven.speaks_for(load)))
}

// Each failure is remembered until its part passes, and none gets a later revision than this one.
spec fn keeps_failures(before: Results, after: Results, revision: Int) -> Bool {
  every load: Load, part: Part, seen: Int {
    if before.has_failed_after(load, part, seen) {
      seen >= revision or after.has_failed_after(load, part, seen) or after.has_passed(load, part)
    } else {
      seen < revision or not after.has_failed_after(load, part, seen)
    }
  }
}

// ---- Hunts and blame

spec fn Floor.hunts_can_go_on(self) -> Bool {
  every hunt in @open_hunts { hunt.has_next_drive(@results) }
}

// None of these is for an aisle's own drive that has had its repeat.
spec fn are_unsettled(open: [Hunt]) -> Bool {
  every hunt in open { hunt.needs_repeat or hunt.failure.path.size > 2 }
}

// Whether the part is blamed, or an open hunt could blame it with no further failure.
spec fn Floor.accuses(self, load: Load, part: Part) -> Bool {
  @results.standing(load, part) is :failed(..)
    or any hunt in @open_hunts { hunt.may_blame(load, part) }
}

// No part is newly accused, or any nearer to it.
spec fn adds_no_suspicion(before: Floor, after: Floor) -> Bool {
  every load: Load, part: Part {
    if not before.accuses(load, part) {
      not after.accuses(load, part)
        and (before.results.has_failed(load, part) or not after.results.has_failed(load, part))
    }
  }
}

// Each result is as it was, unless it's a turn's that hadn't passed and is now blamed.
spec fn only_blames_turns(before: Results, after: Results, revision: Int) -> Bool {
  every load: Load, part: Part {
    after.standing(load, part) == before.standing(load, part)
      or (part is :turn(..)
        and not before.has_passed(load, part)
        and after.standing(load, part) is :failed(at, _)
        and at == revision)
  }
}

// Each new blame has the outcome of one of these hunts, and is for that hunt's own part.
spec fn blames_come_from(open: [Hunt], before: Results, after: Results) -> Bool {
  every load: Load, part: Part {
    if after.standing(load, part) is :failed(_, outcome)
        and before.standing(load, part) is not :failed(..) {
      any hunt in open {
        hunt.may_blame(load, part) and hunt.failure.outcome == outcome
      }
    }
  }
}

// Whether this is an aisle whose other direction got newly blamed for a block, with either load,
// between these two sets of results.
pub spec fn is_due_for_recall(before: Results, after: Results, part: Part) -> Bool {
  part is :aisle(from, to) and any load: Load {
    after.standing(load, :aisle(to, from)) is :failed(_, :blocked)
      and before.standing(load, :aisle(to, from)) is not :failed(..)
  }
}

// ---- Moves and plans

pub spec fn touches_aisle(moved: Move, a: Place, b: Place) -> Bool {
  moved.places.has(a)
    or moved.places.has(b)
    or moved.aisles.has(Ends { from: a, to: b })
    or moved.aisles.has(Ends { from: b, to: a })
}

// Whether the move touches an aisle of this floor, driven from `from` to `to`.
spec fn Floor.is_touched(self, moved: Move, from: Place, to: Place) -> Bool {
  @unchanged_since.has(Ends { from, to }) and touches_aisle(moved, from, to)
}

// Whether the new plan adds the aisle, removes it or gives it another length, or once the history
// is full, changes the kind of place at either end.
pub spec fn redraws_aisle(
  before: Plan,
  after: Plan,
  history: Capacity,
  from: Place,
  to: Place,
) -> Bool {
  before.length(from, to) != after.length(from, to)
    or (history is :full
      and after.has_aisle(from, to)
      and (before.kind_of(from) != after.kind_of(from) or before.kind_of(to) != after.kind_of(to)))
}

pub spec fn redraws(before: Plan, after: Plan, history: Capacity, part: Part) -> Bool {
  match part {
    :aisle(from, to) => redraws_aisle(before, after, history, from, to)
    :turn(from, at, to) => redraws_aisle(before, after, history, from, at)
      or redraws_aisle(before, after, history, at, to)
  }
}
