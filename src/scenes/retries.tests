// Writes that are sent again under the same Idempotency-Key.
import server/scenarios { Reply, wait }
import /src/main { with_server }
import /src/samples { sale_json }
import ./court {
  Court, add_junior, exhibit_court, is_conflict, mistaken_court, open_case, open_court, sign_up,
  warning_in,
}

test "a write that was refused runs again, and one that was done doesn't" with scenarios {
  with_server(() => {
    court = exhibit_court()
    retrying = court.with_key("finish")
    expect warning_in(retrying.finish("a")) == "s x"

    for line in ["a admitted s", "a admitted x"] { _ = court.mark(line) }
    for _ in 0..2 { expect retrying.finish("a").status() == 200 }
    expect is_conflict(court.finish("a"), "not_in_the_box")
  })
}

test "an outsider can't spoil the reply to my retry" with scenarios {
  with_server(() => {
    (court, bo) = (open_court(), sign_up("bo"))
    first = court.with_key("mark").mark("clerk admitted late")
    expect bo.delete(add_junior(bo, open_case(bo), "jo")).status() == 204
    expect court.with_key("mark").mark("clerk admitted late").body == first.body
  })
}

test "a late retry doesn't undo the ruling that came after it" with scenarios {
  with_server(() => {
    court = exhibit_court()
    _ = court.mark("a admitted s")
    struck = court.with_key("strike").strike(1)
    reinstated = court.with_key("reinstate").reinstate(1)
    expect court.with_key("strike").strike(1).body == struck.body
    expect not court.answers()[0].is_struck

    _ = court.strike(1)
    expect court.with_key("reinstate").reinstate(1).body == reinstated.body
    expect court.answers()[0].is_struck
  })
}

test "a late retry of an uncall doesn't undo the call that came after it" with scenarios {
  with_server(() => {
    court = mistaken_court()
    expect court.with_key("uncall").uncall("b").status() == 204 and court.call("b").status() == 204
    expect court.with_key("uncall").uncall("b").status() == 204
    expect court.stages() == "waiting in_the_box"
  })
}

// ## After the caller has left the case

// The path by which the junior can be removed.
fn Court.juniors_place(self) -> Text {
  "{@case}/juniors/{@barrister.get(@case).text_at("juniors.0.id")}"
}

test "a retried answer isn't shown once its case is deleted" with scenarios {
  with_server(() => {
    court = open_court()
    expect court.with_key("mark").mark("clerk admitted late").status() == 201
    expect court.barrister.delete(court.case).status() == 204
    expect court.with_key("mark").mark("clerk admitted late").status() == 404
  })
}

test "a retried removal of a junior or a case still gets its 204" with scenarios {
  with_server(() => {
    court = exhibit_court()
    place = court.juniors_place()
    for _ in 0..2 {
      expect court.with_key("leave").junior.delete(place).status() == 204
    }

    expect court.junior.delete(place).status() == 404

    for _ in 0..2 {
      expect court.with_key("delete").barrister.delete(court.case).status() == 204
    }

    expect court.barrister.delete(court.case).status() == 404
  })
}

// Makes each kind of write that the barrister can, and always under the same key.
fn Court.barristers_replies(self) -> List<Reply> {
  [
    @with_key("outline").save(sale_json),
    @with_key("junior").barrister.post("{@case}/juniors", `{"name":"bo"}`),
    @with_key("finish").finish("clerk", ["delivered", "signature", "contract", "price"]),
    @with_key("call").call("driver"),
    @with_key("uncall").uncall("driver"),
  ]
}

fn Court.juniors_replies(self) -> List<Reply> {
  [
    @with_key("mark").mark("clerk admitted late"),
    @with_key("strike").strike(1),
    @with_key("reinstate").reinstate(1),
  ]
}

fn expect_retries(retries: [Reply], first: [Reply], is_on_team: Bool) {
  for at, retry in retries {
    expect first[at].status() < 300
    if is_on_team {
      expect retry.status() == first[at].status() and retry.body == first[at].body
    } else {
      expect retry.status() == 404
    }
  }
}

type Parting = removed | left | case_deleted | account_deleted

// Ends a junior's place on a case.
fn Court.part(self, parting: Parting) {
  reply = match parting {
    :removed => @barrister.delete(@juniors_place())
    :left => @junior.delete(@juniors_place())
    :case_deleted => @barrister.delete(@case)
    :account_deleted => @barrister.delete("/me")
  }

  expect reply.status() == 204
  wait(1m)
}

test "a retry gets its first reply just while its caller is on that case" with scenarios {
  parting = each(Parting.all)
  with_server(() => {
    (court, bo) = (open_court(), sign_up("bo"))
    (barristers, juniors) = (court.barristers_replies(), court.juniors_replies())

    other = Court(bo, court.junior)
    _ = add_junior(bo, other.case, "ann")
    other.part(parting)
    expect_retries(court.barristers_replies(), barristers, is_on_team: true)
    expect_retries(court.juniors_replies(), juniors, is_on_team: true)

    court.part(parting)
    expect_retries(court.juniors_replies(), juniors, is_on_team: false)
    if parting != :account_deleted {
      expect_retries(court.barristers_replies(), barristers, is_on_team: parting != :case_deleted)
    }
  })
}
