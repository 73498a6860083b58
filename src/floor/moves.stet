// A move of furniture, which withdraws the results of the aisles that it touches.
part of floor

pub type Note = Text where it.size <= 500

// A move touches the aisles that it lists, and every aisle that ends at one of its places.
pub data Move is Json { aisles: List<Ends> = [], places: List<Place> = [], note: Note = "" }

pub fn Move.without_repeats(self) -> Move {
  claim every ends: Ends { result.aisles.has(ends) == @aisles.has(ends) }
  claim every name: Place { result.places.has(name) == @places.has(name) }
  claim result.note == @note

  Move { aisles: Set.of(@aisles).keys(), places: Set.of(@places).keys(), note: @note }
}

pub fn Floor.move_furniture(edit self, moved: Move) {
  claim if (old self).is_consistent() { @is_consistent() }
  claim if fails { identical(self, old self) } else { @revision == old @revision + 1 }
  claim identical(@plan, old @plan) and @last_removal == old @last_removal
  claim identical(@recalled_at, old @recalled_at)
  claim adds_no_suspicion(old self, self)

  // It's accepted just when it names something, and all that it names is in the plan.
  claim if (old self).is_consistent() {
    succeeds
      == (moved.aisles.size + moved.places.size > 0
        and (every ends in moved.aisles { @plan.has_aisle(ends.from, ends.to) })
        and every name in moved.places { @plan.places().has(name) })
  }

  claim every load: Load, part: Part {
    is_touched = match part {
      :aisle(from, to) => (old self).is_touched(moved, from, to)
      :turn(from, at, to) =>
        (old self).is_touched(moved, from, at) or (old self).is_touched(moved, at, to)
    }

    if succeeds and is_touched {
      @results.standing(load, part) is :untested | :withdrawn(_)
    } else {
      @results.standing(load, part) == (old @results).standing(load, part)
    }
  }

  // With `record`'s claim, this keeps a drive from before the move off those aisles, and no others.
  claim every from: Place, to: Place, seen: Int {
    @is_unchanged(from, to, seen)
      == if succeeds and (old self).is_touched(moved, from, to) {
        seen > old @revision
      } else {
        (old self).is_unchanged(from, to, seen)
      }
  }

  if moved.aisles.find_where(ends => not @unchanged_since.has(ends)) is some(at) {
    fail Refusal.unknown_aisle(at)
  }

  known = @plan.place_set()
  if moved.places.find_where(name => not known.has(name)) is some(at) {
    fail Refusal.unknown_place(at)
  }

  if moved.aisles.is_empty() and moved.places.is_empty() { fail Refusal.nothing_touched }

  @touch(@aisles_touched_by(moved))
}

fn Floor.aisles_touched_by(self, moved: Move) -> Set<Ends> {
  claim every ends: Ends { result.has(ends) == @is_touched(moved, ends.from, ends.to) }

  (aisles, places) = (Set.of(moved.aisles), Set.of(moved.places))
  touched = @unchanged_since.keys().filter(ends => {
    back = Ends { from: ends.to, to: ends.from }
    aisles.has(ends) or aisles.has(back) or places.has(ends.from) or places.has(ends.to)
  })

  Set.of(touched)
}

fn Floor.touch(edit self, aisles: Set<Ends>) {
  claim @revision == old @revision + 1 and identical(@plan, old @plan)
  claim @last_removal == old @last_removal and identical(@recalled_at, old @recalled_at)
  claim every ends: Ends {
    @unchanged_since.get(ends)
      == if aisles.has(ends) { some(@revision) } else { (old @unchanged_since).get(ends) }
  }

  claim every load: Load, part: Part {
    if part.uses_any(aisles) {
      @results.standing(load, part) is :untested | :withdrawn(_)
    } else {
      @results.standing(load, part) == (old @results).standing(load, part)
    }
  }

  claim every hunt in @open_hunts { (old @open_hunts).has(hunt) }

  @revision += 1
  for ends in aisles { @unchanged_since[ends] = @revision }
  @results.withdraw(aisles, @revision)
  @end_hunts_in(aisles)
}
