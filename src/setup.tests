import server/scenarios
import ./samples { sketch }
import ./scenes { hire, open_restaurant, sign_up, with_server }

test "an installer enters the plan, and a manager can only read it" with scenarios {
  with_server(() => {
    (ann, max) = (sign_up("ann"), sign_up("max"))
    cafe = open_restaurant(ann)
    _ = hire(ann, cafe, max, "manager")
    expect max.get("{cafe}/plan").text_at("error") == "no_plan"

    drawn = json.encode(sketch("K-a a-T1"))
    expect max.put("{cafe}/plan", drawn).status() == 403
    expect ann.put("{cafe}/plan", drawn).int_at("revision") == 1

    refused = ann.put("{cafe}/plan", json.encode(sketch("K-a a-K")))
    expect refused.status() == 422 and refused.contains("aisles[1]")
    expect max.get("{cafe}/plan").json_at("plan") == drawn
  })
}
