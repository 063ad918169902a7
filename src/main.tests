// These tests run the real server on a simulated network, disk and clock.
import json
import server/access_test { Customer }
import server/request_search
import server/scenarios { TestClient, anonymous, as_user, day, kill, start, wait }
import ./samples { sale_json }

fn with_server(scenario: fn()) { scenarios.run(main, scenario) }

fn sign_up(name: Str) -> TestClient {
  as_user(name).with_login(anonymous().post("/join", "name={name}&password={name}+password", :form))
}

// Opens a case, and returns its path.
fn open_case(barrister: TestClient) -> Text {
  "/cases/{barrister.post("/cases", `{"title":"Hale v Marsh"}`).text_at("id")}"
}

// Returns the path by which the junior can be removed.
fn add_junior(barrister: TestClient, case: Str, name: Str) -> Text {
  added = barrister.post("{case}/juniors", json.object().put("name", name).finish())
  "{case}/juniors/{added.text_at("id")}"
}

// ## Accounts and cases

test "a case needs a title and a barrister who is signed in" with scenarios {
  with_server(() => {
    ann = sign_up("ann")
    expect ann.post("/cases", `{"title":"Hale v Marsh"}`).text_at("title") == "Hale v Marsh"
    expect ann.post("/cases", `{"title":" "}`).status() == 400
    expect anonymous().post("/cases", `{"title":"Hale v Marsh"}`).status() == 401
  })
}

test "a junior sees a case from being added until being removed" with scenarios {
  with_server(() => {
    (ann, jo) = (sign_up("ann"), sign_up("jo"))
    case = open_case(ann)
    expect jo.get(case).status() == 404

    place = add_junior(ann, case, "jo")
    expect jo.get("/cases").text_at("cases.0.role") == "junior"
    expect jo.get(case).text_at("juniors.0.name") == "jo"
    expect jo.delete(case).status() == 403
    expect jo.post("{case}/juniors", `{"name":"ann"}`).status() == 403

    expect ann.delete(place).status() == 204
    expect jo.get(case).status() == 404
    expect jo.get("/cases").int_at("cases.size") == 0
  })
}

test "a junior can leave, but can't remove another" with scenarios {
  with_server(() => {
    (ann, jo, _) = (sign_up("ann"), sign_up("jo"), sign_up("kit"))
    case = open_case(ann)
    (jos_place, kits_place) = (add_junior(ann, case, "jo"), add_junior(ann, case, "kit"))
    expect jo.delete(kits_place).status() == 403
    expect jo.delete(jos_place).status() == 204
    expect ann.delete(jos_place).status() == 404
    expect ann.get(case).int_at("juniors.size") == 1
  })
}

test "a junior has to be a member who isn't on the team yet" with scenarios {
  with_server(() => {
    ann = sign_up("ann")
    case = open_case(ann)
    expect ann.post("{case}/juniors", `{"name":"nobody"}`).text_at("error") == "no_such_member"
    expect ann.post("{case}/juniors", `{"name":"ann"}`).text_at("error") == "already_on_team"
  })
}

test "a case goes when it's deleted, or when its barrister's account is" with scenarios {
  with_server(() => {
    (ann, jo) = (sign_up("ann"), sign_up("jo"))
    cases = [open_case(ann), open_case(ann), open_case(ann)]
    for case in cases { _ = add_junior(ann, case, "jo") }
    expect ann.delete(cases[0]).status() == 204
    expect jo.get("/cases").int_at("cases.size") == 2

    expect ann.delete("/me").status() == 204
    wait(1m)
    expect jo.get("/cases").int_at("cases.size") == 0
  })
}

test "an old session needs the password to delete the account" with scenarios {
  with_server(() => {
    ann = sign_up("ann")
    wait(day)
    expect ann.delete("/me").status() == 403
    expect ann.call("DELETE", "/me", `{"password":"ann password"}`).status() == 204
  })
}

// ## Outlines

test "the barrister saves an outline, and her junior can only read it" with scenarios {
  with_server(() => {
    (ann, jo) = (sign_up("ann"), sign_up("jo"))
    case = open_case(ann)
    _ = add_junior(ann, case, "jo")
    expect jo.get("{case}/outline").int_at("topics.size") == 0
    expect jo.put("{case}/outline", sale_json).status() == 403
    expect ann.put("{case}/outline", sale_json).status() == 204

    refused = ann.put("{case}/outline", sale_json.replace(`["driver"]`, `["nobody"]`))
    expect refused.status() == 400 and refused.text_at("field") == "topics[5].witnesses[0]"
    expect jo.get("{case}/outline").text_at("topics.5.witnesses.0") == "driver"
  })
}

// ## Every route
// These tests find each route by themselves.

fn set_up_chambers(name: Str) -> Customer {
  (barrister, junior, spare) = (sign_up(name), sign_up("{name}-junior"), sign_up("{name}-spare"))
  case = open_case(barrister)
  _ = add_junior(barrister, case, "{name}-junior")
  expect barrister.put("{case}/outline", sale_json.replace("Cara", name)).status() == 204
  spares_place = add_junior(barrister, case, "{name}-spare")
  Customer {
    people: [barrister, junior],
    leavers: [(spare, barrister.new_request("DELETE", spares_place, ""))],
  }
}

test "each route keeps teams apart" with scenarios {
  set_time_limit(5m)

  // A barrister may take any member as a junior, so members' names are no team's secret.
  access_test.run(with_server, set_up_chambers, [:shared_input("POST /cases/:id/juniors", "name")])
}

test "no sequence of requests breaks a rule" (seed: request_search.Seed) with scenarios {
  request_search.run(with_server, seed, set_up_chambers)
}
