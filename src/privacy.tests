// Each scene runs with a secret and without it. The outsiders then call every route, including any
// that's added later, and have to be sent the same in both.
import server/scenarios { anonymous }
import server/two_worlds
import ./samples { sketch }
import ./scenes { hire, open_with_plan, post_drive, put_plan, sign_up, with_server }

test "an outsider can't tell that a restaurant exists" with scenarios {
  set_time_limit(2m)
  two_worlds.run(with_server, worlds => {
    (ann, bo) = (sign_up("ann"), sign_up("bo"))
    diner = open_with_plan(bo, "K-T1")
    ann_id = hire(bo, diner, ann, "manager")
    opened = worlds.secretly(
      owner: ann,
      outsiders: [bo, anonymous()],
      () => ann.post("/restaurants", `{"name":"Ladle"}`),
    )
    worlds.also_get(["/restaurants?limit=1"])

    cafe = "/restaurants/{opened.text_at("id")}"
    _ = bo.post("{cafe}/people", `{"name":"bo","role":"installer"}`)
    _ = post_drive(bo, cafe, "K-T1", "soup", "clean", 1)
    _ = bo.post("{cafe}/moves", `{"places":["T1"]}`)
    _ = bo.delete("{cafe}/people/{ann_id}")
  })
}

type Secret = plan | drive | move | hiring

test "someone who has left can't tell what happens there" with scenarios {
  set_time_limit(2m)
  secret = each(Secret.all)
  two_worlds.run(with_server, worlds => {
    (ann, bo, _) = (sign_up("ann"), sign_up("bo"), sign_up("max"))
    cafe = open_with_plan(ann, "K-T1")
    _ = open_with_plan(bo, "K-T1")
    expect ann.delete("{cafe}/people/{hire(ann, cafe, bo, "installer")}").status() == 204
    _ = worlds.secretly(owner: ann, outsiders: [bo], () => match secret {
      :plan => put_plan(ann, cafe, sketch("K-a a-T1"))
      :drive => post_drive(ann, cafe, "K-T1", "soup", "spilled", 1)
      :move => ann.post("{cafe}/moves", `{"places":["T1"],"note":"by the window"}`)
      :hiring => ann.post("{cafe}/people", `{"name":"max","role":"manager"}`)
    })

    // A stale drive mustn't be refused in another way than a fresh one.
    _ = post_drive(bo, cafe, "K-T1", "soup", "clean", 1)
  })
}
