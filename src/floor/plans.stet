// A new plan, which keeps the results of the aisles that it leaves alone.
part of floor

// Results stay for the aisles that keep their ends and their length. Once the history is full,
// those ends also have to keep their kinds.
pub fn Floor.replan(edit self, take next: Plan, history: Capacity) {
  claim if (old self).is_consistent() { @is_consistent() }
  claim adds_no_suspicion(old self, self)
  claim fails == (next.validate() fails _)
  claim if fails {
    identical(self, old self)
  } else {
    identical(@plan, next) and @revision == old @revision + 1
  }

  claim every load: Load, part: Part {
    if @results.has_passed(load, part) { (old @results).has_passed(load, part) }
  }

  claim every load: Load, part: Part {
    if succeeds and redraws(old @plan, next, history, part) {
      @results.standing(load, part) is :untested | :withdrawn(_)
    } else {
      @results.standing(load, part) == (old @results).standing(load, part)
    }
  }

  // With `record`'s claim, this keeps an older drive off the aisles that changed, and no others.
  claim every from: Place, to: Place, seen: Int {
    if succeeds {
      @is_unchanged(from, to, seen)
        == (next.has_aisle(from, to)
          and if redraws_aisle(old @plan, next, history, from, to) {
            seen >= @revision
          } else {
            (old self).is_unchanged(from, to, seen)
          })
    }
  }

  claim every from: Place, to: Place, seen: Int {
    if succeeds {
      @was_recalled_after(:aisle(from, to), seen)
        == (next.has_aisle(from, to) and (old self).was_recalled_after(:aisle(from, to), seen))
    }
  }

  // And this lets an older failure count, though one of its aisles has gone.
  claim @last_removal
    == if succeeds and any from: Place, to: Place {
      (old @plan).has_aisle(from, to) and not next.has_aisle(from, to)
    } {
      @revision
    } else {
      old @last_removal
    }

  next.validate()
  (before, after) = (@plan.lengths(), next.lengths())
  removed = Set.of(before.keys().filter(ends => not after.has(ends)))
  changed = Set.of(after.keys().filter(ends => {
    before.get(ends) != after.get(ends)
      or history.touches_place(@plan, next, ends.from)
      or history.touches_place(@plan, next, ends.to)
  }))

  // These two sets are the aisles that it redraws.
  prove every ends: Ends {
    (removed.has(ends) or changed.has(ends))
      == redraws_aisle(@plan, next, history, ends.from, ends.to)
  }

  prove every part: Part {
    (part.uses_any(removed) or part.uses_any(changed)) == redraws(@plan, next, history, part)
  }

  @results.forget(removed)
  @end_hunts_in(removed)
  @unchanged_since.retain((ends, _) => after.has(ends))
  @recalled_at.retain((ends, _) => after.has(ends))
  @touch(changed)
  if not removed.is_empty() { @last_removal = @revision }

  // Only the changed aisles get a new mark.
  prove every ends: Ends {
    @unchanged_since.get(ends)
      == if not next.has_aisle(ends.from, ends.to) {
        none
      } else if redraws_aisle(@plan, next, history, ends.from, ends.to) {
        some(@revision)
      } else {
        (old @unchanged_since).get(ends)
      }
  }

  @plan = next
}
