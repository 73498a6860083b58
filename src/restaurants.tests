import server/scenarios { anonymous }
import ./scenes { sign_up, with_server }

test "a member opens a restaurant, which needs a name" with scenarios {
  with_server(() => {
    ann = sign_up("ann")
    opened = ann.post("/restaurants", `{"name":"Ladle"}`)
    expect opened.status() == 201 and opened.text_at("name") == "Ladle"
    expect ann.post("/restaurants", `{"name":""}`).status() == 400
    expect anonymous().post("/restaurants", `{"name":"Ladle"}`).status() == 401
  })
}
