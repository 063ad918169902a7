import ./evidence { Answer }
import ./outline { Minutes, Outline }
import ./samples {
  answer_of, draft_of, fact, hearing_after, outline_of, required, sale_after, sale_json,
}

fn summary(found: Evidence, called: [Id]) -> Text {
  Prompt(found, hearing_after(found, called)).topics
    .map(cue => "{cue.topic} {cue.reason.name}")
    .join(", ")
}

// The clerk's prompts, once a part of the sample has been edited.
fn edited_summary(original: Str, edited: Str, answers: [Str]) -> Text {
  expect sale_json.contains(original)
  outline = outline_of(sale_json.replace(original, edited))
  summary(Evidence(outline, answers.map(line => answer_of(line))), ["clerk"])
}

test "what only this witness knows comes first, and required claims before optional ones" {
  expect summary(sale_after([]), ["clerk"])
    == "signature required_last_chance, late optional_last_chance, delivered required"
}

test "an exhibit is prompted once its preliminaries are established, and until one is struck" {
  expect summary(sale_after(["clerk admitted signature"]), ["clerk"]).starts_with("contract ")
  for answer in [
    "clerk denied signature",
    "clerk uncertain signature",
    "clerk admitted signature struck",
  ] {
    expect not summary(sale_after([answer]), ["clerk"]).contains("contract")
  }
}

test "a fallback is opened when the line ahead of it fails, and dropped when that succeeds" {
  called: List<Id> = ["clerk", "driver"]
  expect summary(sale_after(["clerk denied signature"]), called)
    == "delivered required_last_chance, handshake required_last_chance"

  sold = ["clerk admitted signature", "clerk admitted contract", "clerk admitted price"]
  expect summary(sale_after(sold), called) == "delivered required_last_chance"
}

test "a fallback stays closed while this witness can settle the line ahead of it" {
  expect not edited_summary(`["driver"]`, `["clerk"]`, []).contains("handshake")
  expect edited_summary(`["driver"]`, `["clerk"]`, ["clerk uncertain signature"])
    .starts_with("handshake required_last_chance")
}

test "a line can't wait if its fallback would leave with this witness" {
  (original, edited) = (`[["price"], ["handshake"]]`, `[["delivered"], ["price"]]`)
  expect edited_summary(original, edited, [])
    == "delivered required_precaution, late optional_last_chance"

  // The fallback is only opened if this witness doesn't settle that line.
  expect edited_summary(original, edited, ["clerk admitted delivered"])
    == "late optional_last_chance"
  expect edited_summary(original, edited, ["clerk denied delivered"])
    .starts_with("signature required_precaution")
}

test "a line can wait if its fallback can too" {
  expect edited_summary(`[["price"], ["handshake"]]`, `[["delivered"], ["handshake"]]`, [])
    == "late optional_last_chance, delivered required"
}

test "a fallback that would leave with this witness is asked as a precaution" {
  expect edited_summary(`[["price"], ["handshake"]]`, `[["handshake"], ["price"]]`, [])
    .starts_with("signature required_precaution")
}

test "an optional claim's precaution comes after the last chances, and before what can wait" {
  original = `"There was a sale", "lines": [["price"], ["handshake"]]`
  edited = `"There was a sale", "is_required": false, "lines": [["handshake"], ["price"]]`
  expect edited_summary(original, edited, [])
    == "late optional_last_chance, signature optional_precaution, delivered required"
}

test "a preliminary can't wait for a later witness if its exhibit can't" {
  expect edited_summary(`["signature"]`, `["delivered"]`, [])
    .starts_with("delivered required_last_chance")
}

test "before a witness is called, the prompt is for the next one, if there is one" {
  found = sale_after([])
  expect Prompt(found, Hearing()).witness
    == CurrentWitness { id: "clerk", name: "Cara Clerk", stage: :waiting }
  expect Prompt(Evidence(Outline.empty(), []), Hearing()) == Prompt {}
}

fn clerks_prompt(found: Evidence) -> Prompt { Prompt(found, hearing_after(found, ["clerk"])) }

test "the time that's wanted includes an exhibit that's still to come, unless it's blocked" {
  expect clerks_prompt(sale_after([])).minutes
    == Time { left: 10, wanted: 7, urgent: 6, is_short: false }
  expect clerks_prompt(sale_after(["clerk denied signature"])).minutes
    == Time { left: 9, wanted: 2, urgent: 1, is_short: false }
}

test "a struck answer still uses up its witness's time, and running out hides nothing" {
  for (minutes, is_short) in [(3, false), (4, true), (12, true)] {
    struck = Answer { ..answer_of("clerk admitted late struck"), minutes: Minutes(minutes) }
    prompt =
      clerks_prompt(Evidence(outline_of(sale_json), [struck, answer_of("driver denied handshake")]))
    expect prompt.minutes == Time { left: 10 - minutes, wanted: 7, urgent: 6, is_short }
    expect prompt.topics.size == 3
  }
}

test "a topic is spare if a line that it isn't on would bring it to this witness" {
  topics = [fact("p", 3, ["a", "b"]), fact("q", 2, ["a", "b"]), fact("r", 1, ["a"])]
  claims = [required("one", [["p"]]), required("two", [["q"], ["r"]])]
  prompt = Prompt(Evidence(Outline(draft_of([3, 10], topics, claims)), []), Hearing())

  // With r, she'd have no room for p, but she would for q.
  expect prompt.topics.map(cue => "{cue.topic} {cue.fit.name}").join(", ") == "q spare, p planned"
}

fn to_revisit(answers: [Str]) -> Text {
  clerks_prompt(sale_after(answers)).revisit.map(doubt => doubt.topic).join(" ")
}

test "an uncertain answer is offered again for as long as it matters, and a denial isn't" {
  expect to_revisit(["clerk uncertain signature", "clerk denied late"]) == "signature"
  expect to_revisit(["clerk uncertain signature", "clerk admitted signature"]) == ""
  expect to_revisit(["clerk uncertain signature", "driver admitted handshake"]) == ""
  expect to_revisit(["driver uncertain delivered"]) == ""
}

test "an exhibit isn't offered again once its preliminary is struck out" {
  expect to_revisit(["clerk admitted signature", "clerk uncertain contract"]) == "contract"
  expect to_revisit(["clerk admitted signature struck", "clerk uncertain contract"]) == ""
}
