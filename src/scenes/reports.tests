// The prompt, the progress report and the closing, as a trial goes on.
import server/scenarios
import /src/main { with_server }
import ./court { open_court }

test "a barrister who follows the prompts is left with nothing unasked" with scenarios {
  with_server(() => {
    court = open_court()
    for topic in ["signature", "contract", "price", "late", "delivered"] {
      expect court.get("prompt").text_at("next.topic") == topic
      _ = court.mark("clerk admitted {topic}")
    }

    expect court.get("prompt").json_at("next") == "null"
    expect court.finish("clerk").status() == 200
    expect court.get("prompt").text_at("witness.id") == "driver"
    expect court.get("prompt").int_at("topics.size") == 0

    _ = court.strike(1)
    expect court.get("prompt").text_at("next.topic") == "handshake"
  })
}

test "the prompt's minutes have the names that README.md gives them" with scenarios {
  with_server(() => {
    expect open_court().get("prompt").json_at("minutes")
      == `{"left":10,"planned":7,"last_chances":6,"is_short":false}`
  })
}

test "progress follows each answer and each strike" with scenarios {
  with_server(() => {
    court = open_court()
    for topic in ["signature", "contract"] { _ = court.mark("clerk admitted {topic}") }
    expect court.get("progress").text_at("exhibits.0.status") == "established"
    _ = court.strike(1)
    expect court.get("progress").text_at("exhibits.0.status") == "open"
  })
}

test "the closing references quote an answer until it's struck out" with scenarios {
  with_server(() => {
    court = open_court()
    expect court.mark("clerk admitted late", reference: "p. 4", words: "Yes").status() == 201
    expect court.get("closing").json_at("claims.2.is_established") == "true"
    expect court.get("closing").json_at("topics.1.answers.admitted")
      == `[{"answer":1,"witness":"clerk","reference":"p. 4","words":"Yes"}]`

    _ = court.strike(1)
    expect court.get("closing").json_at("claims.2.is_established") == "false"
    expect not court.get("closing").contains("p. 4")
  })
}
