import server/scenarios { anonymous, checkpoint, Reply, TestClient }
import ./main
import ./scenes { log_in, sign_up, with_server }

const code = "ladle-and-spoon-2027"

fn sending(sent: Str) -> TestClient { anonymous().with_header("Join-Code", sent) }

fn post_as(client: TestClient, path: Str, name: Str) -> Reply {
  client.post(path, "name={name}&password={name}+password", :form)
}

test "once a code is set, joining takes it, and logging in doesn't" with scenarios {
  with_server(() => {
    _ = sign_up("ann")
    since = checkpoint()
    scenarios.start(["JOIN_CODE={code}"])
    expect log_in("ann").get("/restaurants").status() == 200

    wrong: List<Text> = ["ladle-and-spoon-2028", "", code[..19], "{code}7", code.upper_ascii()]
    for stranger in [anonymous()] + wrong.map(sent => sending(sent)) {
      for name in ["bob", "ann", ""] {
        refused = post_as(stranger, "/join", name)
        expect refused.status() == 403 and refused.text_at("error") == "bad_join_code"
        expect not refused.contains(code)
      }
    }

    expect post_as(anonymous(), "/login", "bob").status() == 401
    joined = post_as(sending(code), "/join", "bob")
    expect anonymous().with_login(joined).get("/restaurants").status() == 200
    expect not joined.contains(code)
    expect post_as(sending(code), "/join", "ann").status() == 409
    expect since.places_reached(code) == [] and scenarios.count_files_containing(code) == 0
  })
}

test "with no code set, the header is ignored" with scenarios {
  with_server(() => {
    joined = post_as(sending("soup"), "/join", "bob")
    expect anonymous().with_login(joined).get("/restaurants").status() == 200
  })
}

test "a code under 16 bytes stops the server from starting" with scenarios {
  short = each("", "soup", "fifteen-bytes-x")
  scenarios.run(main.main, autostart: false, () => {
    ended = scenarios.run_command("JOIN_CODE={short}")
    expect ended.exit_code == 2 and ended.stderr.contains("JOIN_CODE: must have at least 16 bytes")
    expect short == "" or not ended.stderr.contains(short)
  })
}

test "16 bytes are enough, in however few characters" with scenarios {
  enough = each("sixteen-bytes-xy", "éééééééé")
  scenarios.run(main.main, settings: ["JOIN_CODE={enough}"], () => {
    expect post_as(anonymous(), "/join", "bob").status() == 403
    expect not post_as(sending(enough), "/join", "bob").text_at("token").is_empty()
  })
}
