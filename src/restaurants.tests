import server/scenarios { anonymous }
import ./scenes { hire, open_restaurant, open_with_plan, post_drive, sign_up, with_server }

test "a member opens a restaurant, which needs a name" with scenarios {
  with_server(() => {
    ann = sign_up("ann")
    opened = ann.post("/restaurants", `{"name":"Ladle"}`)
    expect opened.status() == 201 and opened.text_at("name") == "Ladle"
    expect ann.post("/restaurants", `{"name":""}`).status() == 400
    expect anonymous().post("/restaurants", `{"name":"Ladle"}`).status() == 401
  })
}

test "a restaurant is listed for its people, until they leave or it's deleted" with scenarios {
  with_server(() => {
    (ann, bo, max) = (sign_up("ann"), sign_up("bo"), sign_up("max"))
    cafe = open_restaurant(ann)
    expect max.get("{cafe}/people").status() == 404

    bo_id = hire(ann, cafe, bo, "installer")
    max_id = hire(ann, cafe, max, "manager")
    expect max.get("/restaurants").text_at("restaurants.0.role") == "manager"
    expect max.get("{cafe}/people").int_at("people.size") == 3

    expect bo.delete("{cafe}/people/{max_id}").status() == 403
    expect bo.delete(cafe).status() == 403
    expect bo.delete("{cafe}/people/{bo_id}").status() == 204
    expect bo.get("/restaurants").int_at("restaurants.size") == 0

    expect ann.delete(cafe).status() == 204
    expect max.get("/restaurants").int_at("restaurants.size") == 0
  })
}

test "a restaurant keeps its one owner" with scenarios {
  with_server(() => {
    (ann, _) = (sign_up("ann"), sign_up("bo"))
    people = "{open_restaurant(ann)}/people"
    expect ann.post(people, `{"name":"bo","role":"owner"}`).status() == 409
    expect ann.post(people, `{"name":"ann","role":"manager"}`).status() == 409
    expect ann.post(people, `{"name":"nobody","role":"manager"}`).status() == 422
    expect ann.delete("{people}/{ann.get(people).text_at("people.0.id")}").status() == 409
  })
}

test "someone who is added again gets the new role in place of the old" with scenarios {
  with_server(() => {
    (ann, bob) = (sign_up("ann"), sign_up("bob"))
    cafe = open_with_plan(ann, "K-T1")
    for role in ["installer", "manager"] {
      body = json.object().put("name", "bob").put("role", role).finish()
      expect ann.post("{cafe}/people", body).status() == 200
    }

    people = json.decode<People>(ann.get("{cafe}/people").body).people
    expect people.map(it => "{it.name} {it.role}").sorted() == ["ann owner", "bob manager"]

    refused = post_drive(bob, cafe, "K-T1", "empty", "clean", 1)
    expect refused.status() == 403 and refused.text_at("error") == "not_allowed"
    expect bob.post("{cafe}/moves", `{"places":["T1"]}`).status() == 201
  })
}
