// What a member can learn of, or do to, a case that they aren't on. These tests find each route by
// themselves.
import json
import server/access_test { Customer }
import server/request_search
import server/scenarios { anonymous }
import server/two_worlds
import /src/main { with_server }
import /src/model { Step }
import /src/outline { Draft }
import /src/samples { answer_of, sale_json }
import ./court { Court, add_junior, open_case, open_court, sign_up }

fn set_up_chambers(name: Str) -> Customer {
  (barrister, junior, spare) = (sign_up(name), sign_up("{name}-junior"), sign_up("{name}-spare"))
  court = Court(barrister, junior)
  outline = sale_json
    .replace("Cara", name)
    .replace("delay", "{name}-delay")  // The plan shows nothing but ids.
    .replace(`["price"]`, `["price", "delivered"]`)
  court.begin(outline, "clerk")
  expect court.mark("clerk admitted signature").status() == 201
  expect court.finish("clerk", ["delivered", "contract", "price"]).status() == 200
  expect court.call("driver").status() == 204 and court.uncall("driver").status() == 204
  expect court.call("clerk").status() == 204
  spares_place = add_junior(barrister, court.case, "{name}-spare")
  Customer {
    people: [barrister, junior],
    leavers: [(spare, barrister.new_request("DELETE", spares_place, ""))],
  }
}

test "each route keeps teams apart" with scenarios {
  set_time_limit(5m)

  // A barrister may take any member as a junior, so members' names are no team's secret.
  access_test.run(with_server, set_up_chambers, [:shared_input("POST /cases/:id/juniors", "name")])
}

// Bo has a trial of his own, with the same ids in it, and Kit used to be Ann's junior.
test "no outsider can tell what happens in my case" with scenarios {
  set_time_limit(5m)
  two_worlds.run(with_server, worlds => {
    court = open_court()
    (bo, kit) = (sign_up("bo"), sign_up("kit"))
    expect court.barrister.delete(add_junior(court.barrister, court.case, "kit")).status() == 204
    other = Court { barrister: bo, junior: bo, case: open_case(bo) }
    other.begin(sale_json, "clerk")

    outsiders = [bo, kit, anonymous()]
    steps: List<Step> = [
      :mark(answer_of("clerk admitted signature")),
      :mark(answer_of("clerk denied late")),
      :strike(1),
      :reinstate(1),
      :finish("clerk", ["delivered", "signature", "contract", "price"]),
      :call("driver"),
      :uncall("driver"),
      :replace_outline(json.decode<Draft>(sale_json.replace("Cara", "Secret"))),
    ]

    for step in steps {
      _ = worlds.secretly(court.barrister, outsiders, () => court.play(step))
    }

    expect other.mark("clerk admitted late").int_at("number") == 1
    worlds.also_get(["{other.case}/answers?limit=1"])
  })
}

test "no outsider can tell that my case exists" with scenarios {
  set_time_limit(5m)
  two_worlds.run(with_server, worlds => {
    (ann, bo) = (sign_up("ann"), sign_up("bo"))
    _ = open_case(bo)
    opened =
      worlds.secretly(ann, [bo, anonymous()], () => ann.post("/cases", `{"title":"Hale v Marsh"}`))
    _ = open_case(bo)

    intruder = Court { barrister: bo, junior: bo, case: "/cases/{opened.text_at("id")}" }
    expect intruder.save(sale_json).status() == 404
    expect intruder.mark("clerk admitted late").status() == 404
    expect intruder.uncall("clerk").status() == 404
    expect intruder.finish("clerk").status() == 404
    worlds.also_get(["/cases?limit=1"])
  })
}

test "no sequence of requests breaks a rule" (seed: request_search.Seed) with scenarios {
  request_search.run(with_server, seed, set_up_chambers)
}
