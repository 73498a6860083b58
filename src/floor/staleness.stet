// How much of a drive still counts, given what has happened since it began.
part of floor

// The drive's aisles that have changed or gone since it began. It fails if the drive can't count.
fn Floor.aisles_changed_under(self, driven: Drive) -> Set<Ends> {
  claim succeeds
    == if driven.outcome is :clean {
      every i in 1..driven.path.size {
        @is_unchanged(driven.path[i - 1], driven.path[i], driven.seen)
      }
    } else {
      (driven.seen < @last_removal or @has_aisles_of(driven.path))
        and any i in 1..driven.path.size {
          @is_unchanged(driven.path[i - 1], driven.path[i], driven.seen)
        }
    }

  claim every part: Part {
    if succeeds and crosses(driven.path, part) {
      part.uses_any(result) != @is_untouched(part, driven.seen)
    }
  }

  Drive { path, seen, .. } = driven
  var changed = Set<Ends>(), has_unchanged = false
  for i in 1..path.size {
    invariant every ends: Ends {
      changed.has(ends)
        == (crosses(path[..i], :aisle(ends.from, ends.to))
          and not @is_unchanged(ends.from, ends.to, seen))
    }

    invariant has_unchanged == any j in 1..i { @is_unchanged(path[j - 1], path[j], seen) }
    invariant every j in 1..i {
      @is_unchanged(path[j - 1], path[j], seen)
        or (driven.outcome is not :clean
          and (seen < @last_removal
            or @unchanged_since.has(Ends { from: path[j - 1], to: path[j] })))
    }

    ends = Ends { from: path[i - 1], to: path[i] }
    match @unchanged_since.get(ends) {
      some(since) if since <= seen => has_unchanged = true
      none if @last_removal <= seen => fail Refusal.no_aisle_after(i - 1)
      else => {
        if driven.outcome is :clean { fail Refusal.changed_after(i - 1) }
        changed.add(ends)
      }
    }
  }

  if not has_unchanged { fail Refusal.changed_after(0) }
  changed
}

// The drive's clean piece, unless that's stale.
fn Floor.fresh_piece(self, driven: Drive, changed: Set<Ends>) -> Drive? {
  piece = try driven.clean_piece()
  is_stale =
    parts_of(piece.path).any(part => { part.uses_any(changed) or @is_overruled(driven, part) })

  if is_stale { none } else { piece }
}

// Whether a failure or a recall that came after the drive began keeps it from passing this part.
fn Floor.is_overruled(self, driven: Drive, part: Part) -> Bool {
  claim result
    == (@results.has_failed_after(driven.load, part, driven.seen)
      or @was_recalled_after(part, driven.seen))

  if @results.has_failed_after(driven.load, part, driven.seen) { return true }
  :aisle(from, to) = part else return false
  @recalled_at.get(Ends { from, to }) is some(revision) and revision > driven.seen
}
