// Where a failure ends up: in an open hunt, or with an aisle or a turn that's blamed for it.
//
// What blocks an aisle, such as a cart, is likely to block it both ways. So when an aisle is blamed
// for a block, its other direction is *recalled*: it loses its passes, and a clean drive that way
// that began earlier is stale.
part of floor

// Beyond this, the oldest hunt is given up. Its parts stay in doubt, and are tried again if needed.
const max_hunts = 64

// An aisle's own drive can't be narrowed down, so it settles the matter unless it needs a repeat.
fn Floor.start_hunt(edit self, take hunt: Hunt) {
  if hunt.needs_repeat or hunt.failure.path.size > 2 {
    @open_hunts.push(hunt)
  } else if hunts.is_open(hunt.failure, @results) {
    @blame_aisle(hunt.failure)
  }
}

fn Floor.blame_aisle(edit self, own_drive: Drive) {
  (from, to) = (own_drive.path[0], own_drive.path[1])
  @results.blame(own_drive, :aisle(from, to), @revision)
  if own_drive.outcome is :blocked { @recall(to, from) }
}

fn Floor.recall(edit self, from: Place, to: Place) {
  @results.withdraw_passes(:aisle(from, to), @revision)
  @recalled_at[Ends { from, to }] = @revision
}

// Blames each turn that a hunt has come down to, and closes the hunts that are over.
fn Floor.advance_hunts(edit self) {
  claim identical(self, Floor { ..old self, results: @results, open_hunts: @open_hunts })
  claim only_blames_turns(old @results, @results, @revision)
  claim if are_unsettled(old @open_hunts) { @hunts_can_go_on() }
  claim adds_no_suspicion(old self, self)
  claim blames_come_from(old @open_hunts, old @results, @results)

  for done, hunt in @open_hunts {
    invariant every earlier in @open_hunts[..done] {
      earlier.failure.path.size == 2
        or earlier.has_next_drive(@results)
        or not hunts.is_unexplained(earlier.failure, @results)
    }

    Hunt { failure, needs_repeat } = hunt
    if needs_repeat { continue }
    if hunts.is_open(failure, @results) and hunts.turn_to_blame(failure, @results) is some(turn) {
      @results.blame(failure, turn, @revision)
    }
  }

  @open_hunts =
    @open_hunts.filter(hunt => hunts.is_open(hunt.failure, @results)).last_items(max_hunts)
}

// Such a failure can't be repeated, since the floor that it happened on is gone.
fn Floor.end_hunts_in(edit self, aisles: Set<Ends>) {
  claim identical(self, Floor { ..old self, open_hunts: @open_hunts })
  claim every hunt in @open_hunts { (old @open_hunts).has(hunt) }

  @open_hunts.retain(hunt => not parts_of(hunt.failure.path).any(part => part.uses_any(aisles)))
}
