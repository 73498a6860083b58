// Who may do what. Handlers look inside rows only through a Viewer, and don't test the caller
// themselves.
import error
import server/private_rows { Private, Reader }
import ./floor { Floor }
import ./state { Entry, Role, State }

pub type Action = see | report_move | edit_plan | report_drive | administer

table may(role: Role, action: Action) -> Bool {
  :owner     | _                    => true
  :installer | :see or :report_move or :edit_plan or :report_drive => true
  :manager   | :see or :report_move => true
  _          | _                    => false
}

// One of a restaurant's people. It can't be saved, so each read or change makes its own.
pub check Viewer { reader: Reader, pub readonly role: Role }

// An outsider gets 404, as if the restaurant didn't exist.
pub fn admit(state: State, member: Str, restaurant: Str, action: Action) -> Viewer {
  claim if succeeds {
    result.reader.owner == restaurant and state.role(restaurant, member) == result.role
  }

  claim if succeeds and result.role is :manager { action is :see | :report_move }

  // Each of its people may do all that their role is for.
  claim succeeds == match state.roles.row((restaurant, member)) {
    some(:owner) => true
    some(:installer) => action is not :administer
    some(:manager) => action is :see | :report_move
    none => false
  }

  role = error.found(state.role(restaurant, member))
  if not may(role, action) {
    fail error.forbidden("your role doesn't allow that", "not_allowed")
  }

  Viewer { reader: private_rows.read_as(restaurant), role }
}

pub fn permit_removal(state: State, member: Str, restaurant: Str, leaver: Str) {
  _ = admit(state, member, restaurant, if leaver == member { :see } else { :administer })
}

pub fn Viewer.restaurant_name(self, state: State) -> Text {
  restaurant = state.restaurants.get(@reader.owner) else panic("a viewer's restaurant exists")
  restaurant.name.read(@reader) else panic("a name belongs to its restaurant")
}

// Returns none until a plan has been entered.
pub fn Viewer.floor(self, state: State) -> Floor? {
  stored = try state.floors.get(@reader.owner)
  stored.read(@reader) else panic("a floor belongs to its restaurant")
}

pub fn Viewer.entry(self, stored: Private<Entry>) -> Entry {
  stored.read(@reader) else panic("an entry belongs to its restaurant")
}

// Whether a plan was entered after revision `seen`, up to the `latest`. Only the history says so.
pub fn Viewer.has_plan_after(self, state: State, seen: Int, latest: Int) -> Bool {
  claim result == any revision in seen + 1..=latest {
    state.saved_event(@reader.owner, revision) is some(:plan)
  }

  for earlier in seen..latest {
    stored =
      state.history.get((@reader.owner, earlier + 1)) else panic("each revision has an entry")
    entry = stored.read(@reader) else panic("an entry belongs to its restaurant")
    if entry.event is :plan { return true }
  }

  false
}
