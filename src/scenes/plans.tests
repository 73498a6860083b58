// Entering a plan, and replacing it.
import json
import server/scenarios
import ../samples { sketch }
import ../scenes {
  cut_power, drive_now, hire, open_restaurant, open_with_plan, put_plan, report_of, routes_in,
  sign_up, with_server,
}
import ../setup { PlanView }

test "an installer enters the plan, and a manager can only read it" with scenarios {
  with_server(() => {
    (ann, max) = (sign_up("ann"), sign_up("max"))
    cafe = open_restaurant(ann)
    _ = hire(ann, cafe, max, "manager")
    expect max.get("{cafe}/plan").text_at("error") == "no_plan"

    drawn = sketch("K-a a-T1")
    expect put_plan(max, cafe, drawn).status() == 403
    expect put_plan(ann, cafe, drawn).int_at("revision") == 1

    refused = put_plan(ann, cafe, sketch("K-a a-K"))
    expect refused.status() == 422 and refused.contains("aisles[1]")
    expect max.get("{cafe}/plan").json_at("plan") == json.encode(drawn)
  })
}

test "a renamed table is a new one, even when it gets its old name back" with scenarios {
  with_server(() => {
    ann = sign_up("ann")
    cafe = open_with_plan(ann, "K-T1 K-T2")
    drive_now(ann, cafe, "K-T1-K-T2-K", "soup", "clean")
    for name in ["T3", "T2"] {
      expect put_plan(ann, cafe, sketch("K-T1 K-{name}")).status() == 200
      shown = report_of(ann, cafe)
      expect shown.approved_routes.map(it => "{it.table} {it.load}") == ["T1 empty", "T1 soup"]
      expect shown.waiting.map(it => "{it.table} {it.load} {it.tests_left}")
        == ["{name} empty 3", "{name} soup 3"]
      expect shown.retests.is_empty() and shown.other_tests.size == 6
    }
  })
}

test "a first plan quotes revision 0, or none" with scenarios {
  with_server(() => {
    ann = sign_up("ann")
    cafe = open_restaurant(ann)
    expect put_plan(ann, cafe, sketch("K-T1"), 1).text_at("error") == "bad_revision"
    expect put_plan(ann, cafe, sketch("K-T1"), 0).status() == 200
    expect put_plan(ann, cafe, sketch("K-T1"), 0).text_at("error") == "stale_plan"
    expect put_plan(ann, cafe, sketch("K-T1")).status() == 200
  })
}

test "a plan that was read before another was accepted is refused" with scenarios {
  with_server(() => {
    (ann, bob) = (sign_up("ann"), sign_up("bob"))
    cafe = open_with_plan(ann, "K-T1")
    _ = hire(ann, cafe, bob, "installer")
    expect put_plan(ann, cafe, sketch("K-T1 K-T2"), 1).status() == 200
    drive_now(ann, cafe, "K-T2-K", "soup", "clean")
    for _ in 0..2 {
      stale = put_plan(bob, cafe, sketch("K-T1 K-a"), 1)
      expect stale.status() == 409 and stale.text_at("error") == "stale_plan"
      cut_power()
    }

    for revision in [4, Int.max_value()] {
      early = put_plan(bob, cafe, sketch("K-T1 K-a"), revision)
      expect early.status() == 422 and early.text_at("error") == "bad_revision"
    }

    expect put_plan(bob, cafe, sketch("K-T1 K-a"), -1).status() == 400
    expect bob.get("{cafe}/plan").int_at("revision") == 3

    expect put_plan(bob, cafe, sketch("K-T1 K-T2 K-a"), 2).int_at("revision") == 4
    expect routes_in(report_of(ann, cafe)) == ["K-T2-K", "K-T2-K"]
  })
}

test "a plan's revision is judged before its flaws, and null is the same as none" with scenarios {
  with_server(() => {
    ann = sign_up("ann")
    cafe = open_with_plan(ann, "K-T1")
    body = `{"kitchen":"K","tables":["T1"],"aisles":[{"from":"K","to":"T1","length_cm":100}],`
      + `"revision":null}`
    again = ann.put("{cafe}/plan", body)
    expect again.status() == 200 and again.int_at("revision") == 2

    for (revision, status, code) in [
      (1, 409, "stale_plan"),
      (3, 422, "bad_revision"),
      (2, 422, "bad_plan"),
    ] {
      refused = put_plan(ann, cafe, sketch("K-T1 T1-K"), revision)
      expect refused.status() == status and refused.text_at("error") == code
    }

    expect ann.get("{cafe}/plan").int_at("revision") == 2
  })
}

type Errand = drive | move | same_plan | new_plan

// Each errand may quote any revision from 0 to two past the latest.
test "a plan that quotes a revision is taken just when no plan is newer" (
  errands: List<(Errand, u8?)>,
) with scenarios {
  with_server(() => {
    ann = sign_up("ann")
    cafe = open_with_plan(ann, "K-T0")
    var aisles = "K-T0", revision = 1, planned_at = 1
    for at, (errand, choice) in errands.first_items(12) {
      if errand is :drive | :move {
        if errand is :drive {
          drive_now(ann, cafe, "K-T0", "soup", "clean")
        } else {
          expect ann.post("{cafe}/moves", `{"places":["T0"]}`).status() == 201
        }

        revision += 1
        continue
      }

      sent = if errand is :new_plan { "K-T0 K-T{at + 1}" } else { copy aisles }
      quoted = choice.map(it => Int(it) % (revision + 3))
      reply = put_plan(ann, cafe, sketch(sent), quoted)
      match quoted {
        some(seen) if seen > revision => expect reply.text_at("error") == "bad_revision"
        some(seen) if seen < planned_at => expect reply.text_at("error") == "stale_plan"
        else => {
          expect reply.status() == 200
          revision += 1
          (aisles, planned_at) = (sent, revision)
        }
      }

      expect ann.get("{cafe}/plan").body == json.encode(PlanView { revision, plan: sketch(aisles) })
    }
  })
}
