// The routes for restaurants themselves, and for their people.
import error
import json { Json }
import server/http { Created, Reply, Request, Response, SignedIn }
import server/private_rows { Private }
import server/verbs { Verbs }
import ./access
import ./paging { Wanted }
import ./state { database, Restaurant, RestaurantName, Role, State }

pub fn add_routes(edit router: http.Router<Text>) {
  router.write("POST /restaurants", create)
  router.read("GET /restaurants", list)
  router.write("DELETE /restaurants/:id", delete)
  router.read("GET /restaurants/:id/people", list_people)
  router.write("POST /restaurants/:id/people", add_person)
  router.write("DELETE /restaurants/:id/people/:member", remove_person)
}

data NewRestaurant is Json { name: RestaurantName }
data RestaurantView is Json { id: Text, name: Text, role: Role }
data RestaurantPage is Json { restaurants: List<RestaurantView>, next: Text? }

fn create(caller: SignedIn<Text>, request: Request, new: NewRestaurant) -> Response {
  database.write(request, caller, (state, tx) => {
    id = tx.new_id()
    state.restaurants.insert(id, Restaurant { owner: tx.user_id, name: Private(id, new.name) })
    state.roles.insert((id, tx.user_id), :owner)
    Created(RestaurantView { id, name: new.name, role: :owner }).respond()
  })
}

fn list(caller: SignedIn<Text>, request: Request, wanted: Wanted) -> RestaurantPage {
  database.read(request, state => {
    rows = state.roles.all_with_key(it => it.member, caller.id)
    page = rows.page(wanted.from, wanted.limit, ((id, _), role) => {
      name = access.admit(state, caller.id, id, :see).restaurant_name(state)
      RestaurantView { id, name, role }
    })

    RestaurantPage { restaurants: page.items, next: page.next }
  })
}

fn delete(caller: SignedIn<Text>, request: Request, id: Str) -> Response {
  database.write(request, caller, (state, tx) => {
    _ = access.admit(state, tx.user_id, id, :administer)
    state.remove_restaurant(id)
    http.empty(204)
  })
}

data NewPerson is Json { name: Text, role: Role }
data Person is Json { id: Text, name: Text, role: Role }
data People is Json { people: List<Person> }

fn list_people(caller: SignedIn<Text>, request: Request, id: Str) -> People {
  roles = database.read(request, state => roles_at(state, caller, id))
  accounts = database.members()
  People {
    people: roles.filter_map((((_, member), role)) => {
      account = try accounts.get(member)
      Person { id: member, name: account.name, role }
    }),
  }
}

pub fn roles_at(state: State, caller: SignedIn<Text>, id: Str) -> List<((Text, Text), Role)> {
  _ = access.admit(state, caller.id, id, :see)
  state.roles.all().under(id).to_list()
}

// Adding someone who is already there changes their role.
fn add_person(caller: SignedIn<Text>, request: Request, id: Str, new: NewPerson) -> Response {
  database.write(request, caller, (state, tx) => {
    _ = access.admit(state, tx.user_id, id, :administer)
    member = tx.members.by_name(new.name)
      else fail error.new(422, "no account has that name", "unknown_member")

    if new.role is :owner or member.id == tx.user_id { fail owner_is_fixed() }
    state.roles.put((id, member.id), new.role)
    http.json_of(200, Person { id: member.id, name: member.name, role: new.role })
  })
}

// The owner may remove anyone else, and the others may remove themselves.
fn remove_person(caller: SignedIn<Text>, request: Request, id: Str, member: Str) -> Response {
  database.write(request, caller, (state, tx) => {
    access.permit_removal(state, tx.user_id, id, member)
    if error.found(state.role(id, member)) is :owner { fail owner_is_fixed() }
    state.roles.remove((id, member))
    tx.withhold_stored_responses(member)
    http.empty(204)
  })
}

fn owner_is_fixed() -> error.Error {
  error.conflict("a restaurant keeps the owner who opened it", "owner_is_fixed")
}
