// Recording a drive: what it passes, and what it puts in doubt.
part of floor

// If one of its aisles has changed since it began, a clean drive is refused. A failed one still
// counts against its other aisles, since the trouble may be in any of them. A drive that says where
// it stopped is a clean piece and then a failed one, and is only refused if neither counts. Once
// the history is full, only its failure can count.
pub fn Floor.record(edit self, driven: Drive, history: Capacity) {
  claim if (old self).is_consistent() { @is_consistent() }
  claim if fails { identical(self, old self) } else { @revision == old @revision + 1 }
  claim identical(@plan, old @plan) and identical(@unchanged_since, old @unchanged_since)
  claim @last_removal == old @last_removal

  // It's refused for these reasons, and no others.
  claim succeeds
    == (driven.seen <= old @revision
      and if driven.outcome is :clean {
        (every i in 1..driven.path.size {
          @is_unchanged(driven.path[i - 1], driven.path[i], driven.seen)
        })
          and every part: Part {
            not (crosses(driven.path, part)
              and ((old @results).has_failed_after(driven.load, part, driven.seen)
                or (old self).was_recalled_after(part, driven.seen)))
          }
      } else {
        (driven.seen < @last_removal or @has_aisles_of(driven.path)) and match driven.reached {
          some(stop) => @is_unchanged(driven.path[stop], driven.path[stop + 1], driven.seen)
            or (stop > 0 and (old self).takes_passes(driven, history))
          none => any i in 1..driven.path.size {
            @is_unchanged(driven.path[i - 1], driven.path[i], driven.seen)
          }
        }
      })

  // So any drive along the plan's aisles is accepted, if nothing else was reported meanwhile.
  claim if (old self).is_consistent() and driven.seen == old @revision {
    succeeds
      == every i in 1..driven.path.size { @plan.has_aisle(driven.path[i - 1], driven.path[i]) }
  }

  // An accepted drive counts wherever the floor is as it was, and nothing else starts or stops
  // passing, apart from an aisle that it gets recalled.
  claim every load: Load, part: Part {
    if succeeds and not is_due_for_recall(old @results, @results, part) {
      @results.has_passed(load, part) == (old self).passes_after(driven, history, load, part)
    }
  }

  // Nothing starts to pass but what the drive got through, and for soup, only if it carried soup.
  claim every load: Load, part: Part {
    if @results.has_passed(load, part) and not (old @results).has_passed(load, part) {
      driven.got_through(part) and (load is :empty or driven.load is :soup)
    }
  }

  // Nothing that a drive failed in still passes for its load, whatever has changed elsewhere.
  claim every part: Part {
    if driven.outcome is not :clean
        and driven.seen <= old @revision
        and (driven.seen < @last_removal or @has_aisles_of(driven.path))
        and @is_failed_by(driven, part) {
      not @results.has_passed(driven.load, part)
    }
  }

  // Once an aisle is newly blamed for a block, no route can use it in either direction.
  claim every from: Place, to: Place, load: Load {
    if (old self).is_consistent() and is_due_for_recall(old @results, @results, :aisle(from, to)) {
      not @results.has_passed(load, :aisle(from, to))
        and not @results.has_passed(load, :aisle(to, from))
    }
  }

  // Nor can a drive that began earlier bring the other direction's passes back.
  claim every part: Part, seen: Int {
    if (old self).is_consistent() and seen <= old @revision {
      @was_recalled_after(part, seen)
        == ((old self).was_recalled_after(part, seen)
          or is_due_for_recall(old @results, @results, part))
    }
  }

  // A clean drive that's reported late, or twice, doesn't undo a failure that came after it.
  claim every part: Part {
    if (old @results).has_failed_after(driven.load, part, driven.seen) {
      not @results.has_passed(driven.load, part)
    }
  }

  // A failure is remembered, for that purpose, until its part passes again.
  claim every load: Load, part: Part, earlier: Int {
    is_new = succeeds and @is_failed_by(driven, part) and driven.speaks_against(load)
    if earlier <= old @revision
        and (is_new or (old @results).has_failed_after(load, part, earlier)) {
      @results.has_failed_after(load, part, earlier) or @results.has_passed(load, part)
    }
  }

  // One failed drive never gets a part blamed. That takes a failure of its own drive, while an
  // earlier one counts against it.
  claim every load: Load, part: Part {
    if @accuses(load, part) and not (old self).accuses(load, part) {
      driven.outcome is not :clean
        and driven.load == load
        and hunts.is_own_drive(driven.failed_piece().path, part)
        and driven.failed_in(part)
        and (old @results).has_failed(load, part)
    }
  }

  // And that earlier one was a failed drive over it.
  claim every load: Load, part: Part {
    if @results.has_failed(load, part) and not (old @results).has_failed(load, part) {
      (driven.failed_in(part) and driven.speaks_against(load)) or (old self).accuses(load, part)
    }
  }

  // So if every aisle has changed, its clean piece is stale too.
  prove if driven.reached is some(stop) and stop > 0 {
    driven.got_through(:aisle(driven.path[0], driven.path[1]))
  }

  if driven.seen > @revision { fail Refusal.future_revision }
  changed = @aisles_changed_under(driven)
  passed = if history.counts_clean_piece(driven) { @fresh_piece(driven, changed) } else { none }

  // What it got through passes just when the claims say so.
  prove every part: Part {
    (passed is some(piece) and crosses(piece.path, part))
      == (driven.got_through(part) and @takes_passes(driven, history))
  }

  failed = driven.failed_parts().filter(part => not part.uses_any(changed))
  if passed is none {
    if driven.outcome is :clean { fail Refusal.failed_since }
    if driven.reached is some(stop) and failed.is_empty() { fail Refusal.changed_after(stop) }
  }

  @revision += 1
  if passed is some(piece) { @count_passes(piece) }
  spec midway = @results
  if not failed.is_empty() { @count_failure(driven.failed_piece(), failed, changed) }

  // The clean piece gets no aisle blamed, and nor does a stop after it.
  prove if passed is not none and not failed.is_empty() { driven.failed_piece().path.size == 3 }
  prove every part: Part {
    is_due_for_recall(old @results, @results, part) == is_due_for_recall(midway, @results, part)
  }
}

// This advances the hunts too, so that a stop doesn't reopen one that its clean piece ended.
fn Floor.count_passes(edit self, clean: Drive) {
  proved require clean.outcome is :clean
  claim identical(self, Floor { ..old self, results: @results, open_hunts: @open_hunts })
  claim if (old self).hunts_can_go_on() { @hunts_can_go_on() }
  claim keeps_failures(old @results, @results, @revision)
  claim adds_no_suspicion(old self, self)

  // No aisle is newly blamed.
  claim every load: Load, from: Place, to: Place {
    now = @results.standing(load, :aisle(from, to))
    now is :passed(_) or now == (old @results).standing(load, :aisle(from, to))
  }

  claim every load: Load, part: Part {
    @results.has_passed(load, part)
      == ((old @results).has_passed(load, part)
        or (crosses(clean.path, part) and clean.speaks_for(load)))
  }

  @results.record(clean, parts_of(clean.path), @revision)
  @advance_hunts()
}

// Only these parts of the failed drive fail.
fn Floor.count_failure(edit self, failure: Drive, parts: [Part], changed: Set<Ends>) {
  proved require failure.outcome is not :clean
  claim identical(self, Floor {
    ..old self,
    results: @results,
    open_hunts: @open_hunts,
    recalled_at: @recalled_at,
  })

  claim if (old self).hunts_can_go_on() { @hunts_can_go_on() }
  claim keeps_failures(old @results, @results, @revision)
  claim every load: Load, part: Part {
    if parts.has(part) and failure.speaks_against(load) {
      @results.standing(load, part) is :doubted(at) | :failed(at, _) and at == @revision
    } else {
      @results.has_passed(load, part) == (old @results).has_passed(load, part)
        or (failure.path.size == 2 and is_due_for_recall(old @results, @results, part))
    }
  }

  claim every load: Load, part: Part {
    if @results.has_passed(load, part) { (old @results).has_passed(load, part) }
  }

  // An aisle is recalled just when it's due, which takes a block of its other direction's own
  // drive.
  claim every from: Place, to: Place, load: Load {
    ends = Ends { from, to }
    if is_due_for_recall(old @results, @results, :aisle(from, to)) {
      failure.outcome is :blocked
        and hunts.is_own_drive(failure.path, :aisle(to, from))
        and not @results.has_passed(load, :aisle(from, to))
        and @recalled_at.get(ends) == @revision
    } else {
      @recalled_at.get(ends) == (old @recalled_at).get(ends)
    }
  }

  claim every load: Load, part: Part {
    if not (old self).accuses(load, part) {
      if (old @results).has_failed(load, part) {
        if @accuses(load, part) {
          failure.load == load and hunts.is_own_drive(failure.path, part)
        }
      } else {
        not @accuses(load, part)
          and @results.has_failed(load, part) == (parts.has(part) and failure.speaks_against(load))
      }
    }
  }

  hunt = Hunt(failure, @results)
  @results.record(failure, parts, @revision)

  // A failure over a changed aisle can't be repeated, and the trouble may have gone with the
  // change.
  if not parts_of(failure.path).any(part => part.uses_any(changed)) { @start_hunt(hunt) }
  @advance_hunts()
}
