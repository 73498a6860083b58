// How the floor's hunts end: with a part that's blamed, or with nothing left to find.
part of floor

// Beyond this, the oldest hunt is given up. Its parts stay in doubt, and are tried again if needed.
const max_hunts = 64

fn Floor.advance_hunts(edit self) {
  claim identical(self, Floor { ..old self, results: @results, open_hunts: @open_hunts })
  claim only_blames(old @results, @results, @revision)
  claim every hunt in @open_hunts { hunt.has_next_drive(@results) }
  claim adds_no_suspicion(old self, self)
  claim blames_come_from(old @open_hunts, old @results, @results)

  for done, hunt in @open_hunts {
    invariant every earlier in @open_hunts[..done] {
      earlier.has_next_drive(@results) or not hunts.is_unexplained(earlier.failure, @results)
    }

    Hunt { failure, needs_repeat } = hunt
    if needs_repeat { continue }
    if hunts.is_open(failure, @results) and hunts.culprit(failure, @results) is some(part) {
      @results.blame(failure, part, @revision)
    }
  }

  @open_hunts =
    @open_hunts.filter(hunt => hunts.is_open(hunt.failure, @results)).last_items(max_hunts)
}

// What blocks an aisle, such as a cart, is likely to block it both ways.
fn Floor.retest_opposite(edit self, from: Place, to: Place) {
  @results.withdraw_passes(:aisle(to, from), @revision)
  @blocked_opposite[Ends { from: to, to: from }] = @revision
}

// Such a failure can't be repeated, since the floor that it happened on is gone.
fn Floor.end_hunts_in(edit self, aisles: Set<Ends>) {
  claim identical(self, Floor { ..old self, open_hunts: @open_hunts })
  claim every hunt in @open_hunts { (old @open_hunts).has(hunt) }

  @open_hunts.retain(hunt => not parts_of(hunt.failure.path).any(part => part.uses_any(aisles)))
}
