// Saving an outline, and replacing it during the trial.
import json
import tasks
import server/scenarios { checkpoint }
import /src/main { with_server }
import /src/model { Step }
import /src/outline { Draft }
import /src/samples { contract_json, sale_json }
import ./court {
  Court, add_junior, changes_in, is_conflict, open_case, open_court, restart, sign_up,
}

fn Court.expect_topic_in_use(self, outline: Str, id: Str) {
  stored = @get("outline").body
  since = checkpoint()
  refused = @save(outline)
  expect is_conflict(refused, "topic_in_use")
  expect refused.text_at("message").contains(id) and not since.was_logged(id)
  expect @get("outline").body == stored
}

test "the barrister saves an outline, and her junior can only read it" with scenarios {
  with_server(() => {
    (ann, jo) = (sign_up("ann"), sign_up("jo"))
    case = open_case(ann)
    _ = add_junior(ann, case, "jo")
    expect jo.get("{case}/outline").int_at("topics.size") == 0
    expect jo.put("{case}/outline", sale_json).status() == 403
    expect ann.put("{case}/outline", sale_json).status() == 204

    refused = ann.put("{case}/outline", sale_json.replace(`["driver"]`, `["nobody"]`))
    expect refused.status() == 400 and refused.text_at("field") == "topics[5].witnesses[0]"
    expect jo.get("{case}/outline").text_at("topics.5.witnesses.0") == "driver"
  })
}

test "a new outline has to keep the witnesses and topics that are on the record" with scenarios {
  with_server(() => {
    court = open_court()
    _ = court.mark("clerk admitted signature")
    for (id, status) in [("clerk", 409), ("signature", 409), ("driver", 204), ("price", 204)] {
      renamed = sale_json.replace("\"{id}\"", `"other"`)
      expect court.save(renamed).status() == status
    }
  })
}

// ## Rewording a topic

test "a topic keeps its words and its kind until its answer is struck out" with scenarios {
  with_server(() => {
    court = open_court(contract_json)
    _ = court.mark("clerk denied signature")
    reworded = contract_json.replace("She knows", "She forged")
    court.expect_topic_in_use(reworded, "signature")
    as_exhibit = contract_json.replace(`"text": "She`, `"kind": "exhibit", "text": "She`)
    court.expect_topic_in_use(as_exhibit, "signature")

    slower = contract_json.replace(`"text": "She`, `"minutes": 5, "text": "She`)
    expect court.save(slower.replace("The contract", "The deed")).status() == 204

    _ = court.strike(1)
    expect court.save(reworded).status() == 204
    expect court.save(reworded.replace(`"signature"`, `"other"`)).text_at("error") == "topic_in_use"
  })
}

test "an answered topic can move in the outline, but can't swap its id" with scenarios {
  with_server(() => {
    court = open_court()
    _ = court.mark("clerk admitted late")
    var draft = json.decode<Draft>(sale_json)
    draft.topics.swap(0, 1)
    expect court.save(json.encode(draft)).status() == 204

    (draft.topics[0].id, draft.topics[1].id) = ("delivered", "late")
    court.expect_topic_in_use(json.encode(draft), "late")
  })
}

test "a topic keeps its words while any one of its answers is unstruck" with scenarios {
  struck = each(1, 2)
  with_server(() => {
    court = open_court()
    for line in ["clerk admitted late", "clerk denied late"] { _ = court.mark(line) }
    _ = court.strike(struck)
    court.expect_topic_in_use(sale_json.replace("arrived late", "arrived early"), "late")
  })
}

test "an answer isn't reinstated for something that the witness never said" with scenarios {
  reworded = each(
    contract_json.replace("She knows", "She forged"),
    contract_json.replace(`"text": "She`, `"kind": "exhibit", "text": "She`),
  )

  with_server(() => {
    court = open_court(contract_json)
    _ = court.mark("clerk admitted signature")
    _ = court.strike(1)
    expect court.save(reworded).status() == 204

    restart()
    since = checkpoint()
    refused = court.reinstate(1)
    expect is_conflict(refused, "topic_reworded")
    expect refused.text_at("message").contains("signature") and not since.was_logged("signature")
    expect court.answers()[0].is_struck and court.citations().is_empty()

    // An answer to the new words can be reinstated, until the old ones are put back.
    _ = court.mark("clerk denied signature")
    _ = court.strike(2)
    expect court.reinstate(2).status() == 200
    _ = court.strike(2)
    expect court.save(contract_json).status() == 204
    expect court.reinstate(2).status() == 409
    expect changes_in(court.reinstate(1)) == "reopened [], restored [signature]"
    court.expect_topic_in_use(reworded, "signature")
  })
}

test "no other change to the outline stops an answer from being reinstated" with scenarios {
  with_server(() => {
    court = open_court(contract_json)
    _ = court.mark("clerk admitted signature")
    _ = court.strike(1)
    slower = contract_json.replace(`"text": "She`, `"minutes": 5, "text": "She`)
    expect court.save(slower.replace("The contract", "The deed").replace("Cara", "Clara")).status()
      == 204
    expect changes_in(court.reinstate(1)) == "reopened [], restored [signature]"
  })
}

test "of a rewording and a reinstatement at once, just one gets through" with scenarios {
  with_server(() => {
    court = open_court(contract_json)
    _ = court.mark("clerk admitted signature")
    _ = court.strike(1)
    steps: List<Step> = [
      :reinstate(1),
      :replace_outline(json.decode<Draft>(contract_json.replace("knows", "forged"))),
    ]
    replies = simulate(only: [], () => tasks.map_index(2, at => court.play(steps[at])))
    outcome = (replies[0].status(), replies[1].status(), court.get("outline").contains("forged"))
    expect outcome
      == if court.answers()[0].is_struck { (409, 204, true) } else { (200, 409, false) }
  })
}
