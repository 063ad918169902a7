// Members, their cases, and who is on each case's team.
import server/scenarios { anonymous, as_user, day, wait }
import /src/main { with_server }
import ./court { add_junior, exhibit_court, open_case, post_name, sign_up }

test "a case needs a title and a barrister who is signed in" with scenarios {
  with_server(() => {
    ann = sign_up("ann")
    expect ann.post("/cases", `{"title":"Hale v Marsh"}`).text_at("title") == "Hale v Marsh"
    expect ann.post("/cases", `{"title":" "}`).status() == 400
    expect anonymous().post("/cases", `{"title":"Hale v Marsh"}`).status() == 401
  })
}

test "a member's cases come in pages of 1 to 200, oldest first" with scenarios {
  with_server(() => {
    ann = sign_up("ann")
    for title in ["A", "B", "C"] { _ = open_case(ann, title) }

    first = ann.get("/cases?limit=2")
    expect first.int_at("cases.size") == 2
    expect first.text_at("cases.0.title") == "A" and first.text_at("cases.1.title") == "B"

    last = ann.get("/cases?limit=2&from={first.text_at("next")}")
    expect last.int_at("cases.size") == 1 and last.text_at("cases.0.title") == "C"
    expect last.json_at("next") == "null"

    for (limit, status) in [(200, 200), (0, 400), (201, 400)] {
      expect ann.get("/cases?limit={limit}").status() == status
    }
  })
}

test "a junior sees a case from being added until being removed" with scenarios {
  with_server(() => {
    (ann, jo) = (sign_up("ann"), sign_up("jo"))
    case = open_case(ann)
    expect jo.get(case).status() == 404

    place = add_junior(ann, case, "jo")
    expect jo.get("/cases").text_at("cases.0.role") == "junior"
    expect jo.get(case).text_at("juniors.0.name") == "jo"
    expect jo.delete(case).status() == 403
    expect jo.post("{case}/juniors", `{"name":"ann"}`).status() == 403

    expect ann.delete(place).status() == 204
    expect jo.get(case).status() == 404
    expect jo.get("/cases").int_at("cases.size") == 0
  })
}

test "a junior can leave, but can't remove another" with scenarios {
  with_server(() => {
    (ann, jo, _) = (sign_up("ann"), sign_up("jo"), sign_up("kit"))
    case = open_case(ann)
    (jos_place, kits_place) = (add_junior(ann, case, "jo"), add_junior(ann, case, "kit"))
    expect jo.delete(kits_place).status() == 403
    expect jo.delete(jos_place).status() == 204
    expect ann.delete(jos_place).status() == 404
    expect ann.get(case).int_at("juniors.size") == 1
  })
}

test "a junior has to be a member who isn't on the team yet" with scenarios {
  with_server(() => {
    ann = sign_up("ann")
    case = open_case(ann)
    expect ann.post("{case}/juniors", `{"name":"nobody"}`).text_at("error") == "no_such_member"
    expect ann.post("{case}/juniors", `{"name":"ann"}`).text_at("error") == "already_on_team"
  })
}

test "a case goes when it's deleted, or when its barrister's account is" with scenarios {
  with_server(() => {
    (ann, jo) = (sign_up("ann"), sign_up("jo"))
    cases = [open_case(ann), open_case(ann), open_case(ann)]
    for case in cases { _ = add_junior(ann, case, "jo") }
    expect ann.delete(cases[0]).status() == 204
    expect jo.get("/cases").int_at("cases.size") == 2

    expect ann.delete("/me").status() == 204
    wait(1m)
    expect jo.get("/cases").int_at("cases.size") == 0
  })
}

test "a junior's answers outlast their account, and their place doesn't pass to their name"
    with scenarios {
  with_server(() => {
    court = exhibit_court()
    _ = court.mark("a admitted s")
    expect court.junior.delete("/me").status() == 204
    expect court.barrister.get(court.case).int_at("juniors.size") == 0
    expect court.citations() == ["1 admitted"]
    expect court.get("prompt").text_at("next.topic") == "x"
    expect sign_up("jo").get(court.case).status() == 404
  })
}

test "logging out ends just that session" with scenarios {
  with_server(() => {
    first = sign_up("ann")
    second = as_user("ann").with_login(post_name(anonymous(), "/login", "ann"))
    expect first.post("/logout", "").status() == 204
    expect first.get("/cases").status() == 401 and second.get("/cases").status() == 200
  })
}

test "an old session needs the password to delete the account" with scenarios {
  with_server(() => {
    ann = sign_up("ann")
    wait(day)
    expect ann.delete("/me").status() == 403
    expect ann.call("DELETE", "/me", `{"password":"ann password"}`).status() == 204
  })
}
