// The routes for restaurants themselves.
import json { Json }
import server/http { Created, Reply, Request, Response, SignedIn }
import server/private_rows { Private }
import server/verbs { Verbs }
import ./state { database, Restaurant, RestaurantName }

pub fn add_routes(edit router: http.Router<Text>) { router.write("POST /restaurants", create) }

data NewRestaurant is Json { name: RestaurantName }
data RestaurantView is Json { id: Text, name: Text }

fn create(caller: SignedIn<Text>, request: Request, new: NewRestaurant) -> Response {
  database.write(request, caller, (state, tx) => {
    id = tx.new_id()
    state.restaurants.insert(id, Restaurant { owner: tx.user_id, name: Private(id, new.name) })
    Created(RestaurantView { id, name: new.name }).respond()
  })
}
