// Runs the built server, for what a simulation can't show: real sockets and files, and the largest
// case that the limits allow.
import exec
import json { Json }
import settings
import tasks
import unix
import web
import ./client { chained_topics, Claim, ids, join_and_open_case, Outline, send, Witness }

const witness_count = 100
const topic_count = 2_000
const claim_count = 500
const answer_count = 10_000

data Answer is Json {
  witness: Text = "w0",
  topic: Text,
  mark: Text = "admitted",
  reference: Text,
  words: Text,
}

data Release is Json { leave_unasked: List<Text> }

// Starts the server, and waits until it says that it's ready.
fn start() -> exec.Child {
  program = settings.program("PROGRAM") else panic("PROGRAM isn't set")
  options = exec.Start { output: :pipe, error: :inherit, overrides: exec.any_environment() }
  :started(server) = exec.start(program, options) else panic("the server didn't start")
  if Exec.stream(server, :output)?.next() is none { panic("the server didn't start") }
  server
}

// As JSON, this is just under the limit of 2 MB.
fn largest_outline() -> Outline {
  witnesses = ids("w", 0, witness_count)
  Outline {
    witnesses: witnesses.map(id => Witness { id, minutes: 60 }),
    topics: chained_topics(topic_count, witnesses),
    claims: List.filled_by(claim_count, i => {
      Claim { id: "c{i}", lines: List.filled_by(10, line => ids("t", 3 * i + 54 * line, 13)) }
    }),
  }
}

fn is_conflict(api: web.Client, method: Str, path: Url, body: Str) -> Bool {
  api.send(path, web.Request { method, body: :bytes("application/json", body) })
    is :response(web.Response { status: 409, .. })
}

fn size_at(reply: [u8], name: Str) -> Int { json.parse(reply).at(name).items().count() }

// Every answer is as long as it may be, and has the same reference. The first topic is admitted and
// then denied, and the other topics are admitted in rotation. The last answer denies a topic that
// has preliminaries, so all the rest are read to see if it's early.
fn mark_answers(api: web.Client, case: Str) {
  first = Answer { topic: "t0", reference: "p".repeat(100), words: "\u{1F4DC}".repeat(1_000) }
  for answer in [first, Answer { ..first, mark: "denied" }] {
    _ = send(api, "POST", "/cases/{case}/answers", json.encode(answer))
  }

  _ = tasks.map_index(10, task => {
    for i in 2 + task..answer_count - 1 by 10 {
      answer = Answer { ..first, topic: "t{1 + i % (topic_count - 1)}" }
      _ = send(api, "POST", "/cases/{case}/answers", json.encode(answer))
    }
  })

  last = Answer { ..first, topic: "t{topic_count - 1}", mark: "denied" }
  _ = send(api, "POST", "/cases/{case}/answers", json.encode(last))
}

fn read_reports(api: web.Client, case: Str) {
  _ = send(api, "GET", "/cases/{case}/prompt")
  if size_at(send(api, "GET", "/cases/{case}/plan"), "claims") != claim_count {
    panic("the plan lacks a claim")
  }

  if size_at(send(api, "GET", "/cases/{case}/progress"), "facts") != topic_count {
    panic("the progress lacks a fact")
  }

  if size_at(send(api, "GET", "/cases/{case}/closing"), "claims") != claim_count {
    panic("the closing lacks a claim")
  }
}

fn main() {
  var server = start()
  (api, case) = join_and_open_case()

  outline = json.encode(largest_outline())
  _ = send(api, "PUT", "/cases/{case}/outline", outline)
  read_reports(api, case)
  _ = send(api, "POST", "/cases/{case}/witnesses/w0/call")
  release = json.encode(Release { leave_unasked: ids("t", 0, topic_count) })
  _ = send(api, "POST", "/cases/{case}/witnesses/w0/finish", release)
  _ = send(api, "POST", "/cases/{case}/witnesses/w0/call")

  mark_answers(api, case)
  one_more = `{"witness":"w0","topic":"t0","mark":"denied"}`
  if not is_conflict(api, "POST", "/cases/{case}/answers", one_more) {
    panic("an answer was taken past the limit")
  }

  if not is_conflict(api, "PUT", "/cases/{case}/outline", outline.replace("A topic", "Another")) {
    panic("an answered topic was reworded")
  }

  revived = json.parse(send(api, "POST", "/cases/{case}/answers/2/strike"))
  if revived.at("restored").at("claims").items().count() != claim_count {
    panic("a claim was restored in silence")
  }

  if revived.at("same_reference").items().count() != answer_count - 1 {
    panic("a copy of a struck answer wasn't named")
  }

  // The answers are really on the disk.
  _ = exec.stop(server, :kill, 0s)
  server = start()
  _ = send(api, "PUT", "/cases/{case}/outline", outline)
  read_reports(api, case)
  struck = json.parse(send(api, "POST", "/cases/{case}/answers/1/strike"))
  if struck.at("reopened").at("claims").items().count() != claim_count {
    panic("a claim outlived its evidence")
  }

  // Only the first topic's answers are struck out, so only it can be reworded.
  reworded = outline.replace(`"t0","text":"A topic"`, `"t0","text":"Another"`)
  _ = send(api, "PUT", "/cases/{case}/outline", reworded)
  if not is_conflict(api, "POST", "/cases/{case}/answers/1/reinstate", "") {
    panic("an answer was reinstated under other words")
  }

  _ = send(api, "PUT", "/cases/{case}/outline", outline)
  reinstated = json.parse(send(api, "POST", "/cases/{case}/answers/1/reinstate"))
  if reinstated.at("restored").at("claims").items().count() != claim_count {
    panic("a claim didn't come back with its evidence")
  }

  if not is_conflict(api, "POST", "/cases/{case}/witnesses/w0/uncall", "") {
    panic("a witness who has answers was uncalled")
  }

  _ = send(api, "POST", "/cases/{case}/witnesses/w0/finish", release)
  _ = send(api, "POST", "/cases/{case}/witnesses/w1/call")
  _ = send(api, "POST", "/cases/{case}/witnesses/w1/uncall")
  _ = send(api, "DELETE", "/cases/{case}")

  // On Windows, :term is a kill.
  stopped = exec.stop(server, :term, 10s)
  if stopped is not :exited(0) and Process.system() is not :windows {
    panic("the server didn't stop cleanly")
  }
}
