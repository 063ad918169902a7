// Times the prompt and the plan on outlines that are built to be slow. It isn't in test/, since a
// development build is many times slower. Start tmp/main from `stet build` on an empty DATA, then:
//
//     URL=http://127.0.0.1:8080 stet run slow/plan_speed.stet
import json
import web
import /test/client { chained_topics, Claim, ids, join_and_open_case, Outline, send, Witness }

// The first claim uses every minute, on all but the last topic. Each line of the others needs that
// one too, so it's only found not to fit once all the rest has been given out.
fn crowded_outline(witness_count: Int, topic_count: Int, claim_count: Int) -> Outline {
  witnesses = ids("w", 0, witness_count)
  (last, share) = (topic_count - 1, topic_count / witness_count)
  Outline {
    witnesses: List.filled_by(witness_count, i => {
      Witness { id: witnesses[i], minutes: min(share, last - share * i) }
    }),
    topics: chained_topics(topic_count, witnesses),
    claims: List.filled_by(claim_count, i => {
      if i == 0 { return Claim { id: "c0", lines: [["t{last - 1}"]] } }
      Claim { id: "c{i}", lines: List.filled_by(10, line => ids("t", i + line, 12) + ["t{last}"]) }
    }),
  }
}

fn expect_within(api: web.Client, case: Str, outline: Outline, limit: Duration) {
  _ = send(api, "PUT", "/cases/{case}/outline", json.encode(outline))
  for report in ["prompt", "plan"] {
    began = Clock.monotonic()
    _ = send(api, "GET", "/cases/{case}/{report}")
    took = Clock.monotonic() - began
    Console.print("the {report} for {outline.topics.size} topics took {took}")
    if took >= limit { panic("that's too slow") }
  }
}

fn main() {
  (api, case) = join_and_open_case()
  expect_within(api, case, crowded_outline(20, 300, 100), 100ms)
  expect_within(api, case, crowded_outline(100, 2_000, 500), 10s)
}
