// The stored data, and the rules that every change to it follows.
import server/private_rows { Private }
import server/saved_state { Tx }
import server/store

pub const max_restaurants = 200  // for each owner

pub type RestaurantName = Text where 1 <= it.size <= 200

// `owner` is a member's id. Each `Private` value in the State belongs to its restaurant's id.
pub data Restaurant { owner: Text, name: Private<RestaurantName> }

pub data RestaurantIndexes { owner: store.Index<Text> }

pub RestaurantIndexes is store.Indexes<Text, Restaurant> {
  fn add_keys(edit self, _id: Text, restaurant: Restaurant) { @owner.add(restaurant.owner) }
}

pub type State {
  pub restaurants: store.Table<Text, Restaurant, store.InMemory, RestaurantIndexes> = store.Table(),
}

pub State is store.Tables

pub const database = saved_state.Database<State>.new()

pub State is saved_state.Stored {
  keeps_members = true

  // This runs after every change. If a rule is broken, nothing is saved.
  fn rules(before: State, after: State, edit tx: Tx) {
    // A new table won't compile until it's listed here.
    State { restaurants } = after

    by_owner = restaurants.all_old_rows(before.restaurants, row => row.owner == tx.user_id)
      and restaurants.all_new_values(before.restaurants, row => row.owner, id => id == tx.user_id)
    tx.guard_rule("only its owner adds, changes or removes a restaurant", by_owner)

    tx.guard_rule(
      "a member owns a limited number of restaurants",
      restaurants.count_by(it => it.owner, tx.user_id) <= max_restaurants,
      message: "You own too many restaurants.",
    )
  }
}
