// The stored data, and the rules that every change to it follows.
import json { Json }
import server/private_rows { Private }
import server/saved_state { Tx }
import server/store
import ./capacity { Capacity }
import ./drive { Drive, Load, Part }
import ./floor { Floor, Move }
import ./floor_rules

pub const max_restaurants = 200  // for each owner
pub const max_people = 50        // in each restaurant

pub type RestaurantName = Text where 1 <= it.size <= 200

// `owner` is a member's id. Each `Private` value in the State belongs to its restaurant's id.
pub data Restaurant { owner: Text, name: Private<RestaurantName> }

pub data RestaurantIndexes { owner: store.Index<Text> }

pub RestaurantIndexes is store.Indexes<Text, Restaurant> {
  fn add_keys(edit self, _id: Text, restaurant: Restaurant) { @owner.add(restaurant.owner) }
}

pub type Role = owner | installer | manager
pub Role is Json

pub data RoleIndexes { member: store.Index<Text> }

pub RoleIndexes is store.Indexes<(Text, Text), Role> {
  fn add_keys(edit self, key: (Text, Text), _role: Role) { @member.add(key.1) }
}

pub type Event = plan | drive(Drive) | move(Move)
pub Event is Json { tag = :member("type") }

fn Event.name_count(self) -> Size {
  match self {
    :plan => 0
    :drive(driven) => driven.path.size
    :move(moved) => 2 * moved.aisles.size + moved.places.size
  }
}

// `by` is a member's id.
pub data Entry { by: Text, at: Moment, event: Event }

pub data HistoryIndexes { names: store.Index<Text> }

pub HistoryIndexes is store.Indexes<(Text, Int), Private<Entry>> {
  fn add_keys(edit self, key: (Text, Int), stored: Private<Entry>) {
    @names.add_amount(key.0, stored.read_for_index(@names).event.name_count())
  }
}

pub type State {
  pub restaurants: store.Table<Text, Restaurant, store.InMemory, RestaurantIndexes> = store.Table(),
  // By restaurant and member.
  pub roles: store.Table<(Text, Text), Role, store.InMemory, RoleIndexes> = store.Table(),
  pub floors: store.Table<Text, Private<Floor>> = store.Table(),
  // By restaurant, and the revision of its floor that the entry led to.
  pub history: store.Table<(Text, Int), Private<Entry>, store.InMemory, HistoryIndexes> =
    store.Table(),
}

pub State is store.Tables

pub const database = saved_state.Database<State>.new()

pub fn State.role(self, restaurant: Str, member: Str) -> Role? { @roles.get((restaurant, member)) }

pub fn State.remove_restaurant(edit self, id: Str) {
  // A new table won't compile until it's listed here.
  State { restaurants: _, roles: _, floors: _, history: _ } = self
  @restaurants.remove(id)
  _ = @roles.remove_range(:under(id))
  @floors.remove(id)
  _ = @history.remove_range(:under(id))
}

// Whether the restaurant's history has room for this revision.
pub fn State.capacity(self, id: Text, revision: Int) -> Capacity {
  Capacity.of(revision, @history.sum_by(it => it.names, id))
}

fn State.is_owner(self, restaurant: Str, member: Str) -> Bool {
  @restaurants.get(restaurant)?.owner == member
}

// Each restaurant has one owner, nobody has a role where there's no restaurant, and each floor is
// consistent. Nothing tests this as the server runs.
spec fn State.is_valid(self) -> Bool {
  (every id: Text, member: Text {
    role = @roles.row((id, member))
    (role is none or @restaurants.row(id) is not none)
      and (role is some(:owner)) == (@restaurants.row(id)?.owner == member)
  })
    and every id: Text {
      if @saved_floor(id) is some(saved) { saved.is_consistent() }
    }
}

pub proof fn new_state_is_valid() { claim State {}.is_valid() }

spec fn State.saved_floor(self, id: Text) -> Floor? {
  @floors.row(id)?.read(private_rows.read_as(id))
}

pub spec fn State.saved_event(self, id: Text, revision: Int) -> Event? {
  @history.row((id, revision))?.read(private_rows.read_as(id))?.event
}

// Each pass on each floor was there before, or comes from the newest drive in its history.
spec fn passes_are_earned(before: State, after: State) -> Bool {
  every id: Text, load: Load, part: Part {
    if after.saved_floor(id) is some(now) and now.results.has_passed(load, part) {
      (before.saved_floor(id) is some(was) and was.results.has_passed(load, part))
        or (after.saved_event(id, now.revision) is some(event)
          and floor_rules.is_earned(event, load, part))
    }
  }
}

// Each floor that was there is as it was, or is what the newest entry in its history makes of it.
spec fn floors_follow_history(before: State, after: State) -> Bool {
  every id: Text {
    if before.saved_floor(id) is some(was) and after.saved_floor(id) is some(now) {
      identical(now, was)
        or (after.saved_event(id, now.revision) is some(event)
          and floor_rules.is_effect(event, was, now, before.capacity(id, now.revision)))
    }
  }
}

pub State is saved_state.Stored {
  keeps_members = true

  // This runs after every change. If a rule is broken, nothing is saved.
  fn rules(before: State, after: State, edit tx: Tx) {
    // A new table won't compile until it's listed here.
    State { restaurants, roles, floors, history } = after

    by_owner = restaurants.all_old_rows(before.restaurants, row => row.owner == tx.user_id)
      and restaurants.all_new_values(before.restaurants, row => row.owner, id => id == tx.user_id)
    tx.guard_rule("only its owner adds, changes or removes a restaurant", by_owner)

    given_by_owner = roles.all_changes(before.roles, ((id, member), _, role) => {
      is_leaving = member == tx.user_id and role is none
      is_leaving or before.is_owner(id, tx.user_id) or after.is_owner(id, tx.user_id)
    })

    tx.guard_rule("only the owner gives a role, or takes another's away", given_by_owner)

    tx.guard_rule(
      "a restaurant has a limited number of people",
      roles.all_changes(before.roles, ((id, _), _, _) => roles.count_under(id) <= max_people),
      message: "This restaurant has too many people.",
    )

    by_its_people = floors.all_changes(before.floors, (id, _, row) => {
      before.role(id, tx.user_id) is not none and (row is none or row?.owner == id)
    })

    kept_people = tx.keeps_rule("only a restaurant's people change its floor", by_its_people)
    proved require kept_people

    is_recorded = floors.all_changes(before.floors, (id, old_row, row) => {
      stored = row else return not restaurants.has(id)
      reader = private_rows.read_as(id)
      now = stored.read(reader) else return false
      key = (id, now.revision)
      now.revision == (old_row?.read(reader)?.revision else 0) + 1
        and not before.history.has(key)
        and history.get(key)?.read(reader)?.by == tx.user_id
    })

    kept_recorded = tx.keeps_rule("each change to a floor is in its history", is_recorded)
    proved require kept_recorded

    by_installer = history.all_changes(before.history, ((id, _), _, row) => {
      entry = row?.read(private_rows.read_as(id)) else return true
      entry.event is :move(_) or before.role(id, tx.user_id) is some(:owner | :installer)
    })

    kept_installer = tx.keeps_rule("only an installer reports a plan or a drive", by_installer)
    proved require kept_installer

    // Checking this would add a third to the time of the largest floor's writes, so that's only
    // done for a change that skips the proof, as those in state.tests do.
    if tx.skips_proof {
      is_earned = floors.all_changes(before.floors, (id, old_row, row) => {
        reader = private_rows.read_as(id)
        now = row?.read(reader) else return true
        entry = history.get((id, now.revision))?.read(reader) else return false
        floor_rules.has_only_earned_passes(old_row?.read(reader), now, entry.event)
      })

      tx.guard_rule("a floor gains a pass only where a drive got through", is_earned)
    } else {
      proved require passes_are_earned(before, after)
    }

    only_grows = history.all_changes(before.history, ((id, _), old_row, row) => {
      if restaurants.has(id) {
        old_row is none and row?.owner == id and before.role(id, tx.user_id) is not none
      } else {
        row is none
      }
    })

    tx.guard_rule("its people add to a restaurant's history, and nobody rewrites it", only_grows)

    // A full history mustn't keep a route approved. Its floor can't regain the passes that it
    // loses, so this lets in at most one more entry for each.
    has_room = history.all_changes(before.history, ((id, revision), _, row) => {
      reader = private_rows.read_as(id)
      row is none
        or before.capacity(id, revision) is :has_room
        or (before.floors.get(id)?.read(reader) is some(was)
          and floors.get(id)?.read(reader) is some(now)
          and now.results.aisle_pass_count() < was.results.aisle_pass_count())
    })

    tx.guard_rule(
      "a restaurant's history has a limited size",
      has_room,
      message: "This restaurant's history is full.",
    )

    tx.guard_rule(
      "a member owns a limited number of restaurants",
      restaurants.count_by(it => it.owner, tx.user_id) <= max_restaurants,
      message: "You own too many restaurants.",
    )

    // These are proved for every route, starting from the empty State.
    if not tx.skips_proof {
      proved require if before.is_valid() { after.is_valid() }
      proved require if before.is_valid() { by_owner and given_by_owner and only_grows }
      proved require if before.is_valid() { floors_follow_history(before, after) }
    }
  }
}
