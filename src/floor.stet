// All that's known about one restaurant's floor.
import server/store
import ./plan { Plan }

// `revision` counts the changes so far.
pub type Floor { pub readonly plan: Plan, pub readonly revision: Int }
pub Floor is store.Row

pub fn Floor.new(take first: Plan) -> Floor {
  first.validate()
  Floor { plan: first, revision: 1 }
}

pub fn Floor.replan(edit self, take next: Plan) {
  next.validate()
  @revision += 1
  @plan = next
}
