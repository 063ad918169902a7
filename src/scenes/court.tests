// What the tests in this folder share. They run the real server on a simulated network, disk and
// clock, and each file has one subject.
import json { Json }
import server/scenarios { Reply, TestClient, anonymous, as_user, kill, start }
import /src/closing { Closing }
import /src/evidence { Answer }
import /src/model { Step }
import /src/outline { Draft, Minutes }
import /src/plan { Plan }
import /src/prompts { Prompt }
import /src/samples { answer_of, draft_of, exhibit, fact, required, sale_json }
import /src/striking { Changes }

pub fn restart() {
  kill()
  start([])
}

// ## Members and cases

// Sends a name and its password to /join or /login.
pub fn post_name(client: TestClient, path: Str, name: Str) -> Reply {
  client.post(path, "name={name}&password={name}+password", :form)
}

pub fn sign_up(name: Str, through: TestClient = anonymous()) -> TestClient {
  as_user(name).with_login(post_name(through, "/join", name))
}

// Opens a case, and returns its path.
pub fn open_case(barrister: TestClient, title: Str = "Hale v Marsh") -> Text {
  "/cases/{barrister.post("/cases", json.object().put("title", title).finish()).text_at("id")}"
}

// Returns the path by which the junior can be removed.
pub fn add_junior(barrister: TestClient, case: Str, name: Str) -> Text {
  added = barrister.post("{case}/juniors", json.object().put("name", name).finish())
  "{case}/juniors/{added.text_at("id")}"
}

// ## Setting up a trial

// A case's path, and its team. The junior marks, strikes and reinstates answers, and the barrister
// does the rest.
pub data Court { barrister: TestClient, junior: TestClient, case: Text }

// A new case with no outline.
pub fn Court.new(barrister: TestClient, junior: TestClient) -> Court {
  case = open_case(barrister)
  _ = add_junior(barrister, case, junior.name)
  Court { barrister, junior, case }
}

// Saves the outline, and calls the first witness.
pub fn Court.begin(self, outline: Str, first: Str) {
  expect @save(outline).status() == 204
  expect @call(first).status() == 204
}

// Ann and her junior Jo have begun a trial. By default it's the sale, with the clerk in the box.
pub fn open_court(outline: Str = sale_json, first: Str = "clerk") -> Court {
  court = Court(sign_up("ann"), sign_up("jo"))
  court.begin(outline, first)
  court
}

pub fn court_for(draft: Draft, first: Str = "a") -> Court { open_court(json.encode(draft), first) }

// The fact `s` is the preliminary of the exhibit `x`, and each establishes a claim. Only the first
// of the witnesses, who are allowed these minutes, knows them.
pub fn exhibit_court(minutes: [Int] = [10]) -> Court {
  court_for(
    draft_of(
      minutes,
      [fact("s", 2, ["a"]), exhibit("x", 3, ["a"], ["s"])],
      [required("one", [["x"]]), required("two", [["s"]])],
    )
  )
}

// Only `a` knows the preliminary of the exhibit that `b` knows, but `b` has been called first.
pub fn mistaken_court() -> Court {
  draft = draft_of(
    [10, 10],
    [fact("s", 2, ["a"]), exhibit("x", 3, ["b"], ["s"])],
    [required("one", [["x"]])],
  )

  court_for(draft, first: "b")
}

// The same case, with every request sent by this client.
pub fn Court.sent_by(self, client: TestClient) -> Court {
  Court { barrister: client, junior: client, case: @case }
}

// The same case, with every request sent under this Idempotency-Key.
pub fn Court.with_key(self, key: Str) -> Court {
  Court {
    barrister: @barrister.with_header("idempotency-key", key),
    junior: @junior.with_header("idempotency-key", key),
    case: @case,
  }
}

// ## Changing the case

pub fn Court.save(self, outline: Str) -> Reply { @barrister.put("{@case}/outline", outline) }

// Saves the outline with other minutes for the witness in this place.
pub fn Court.allow(self, witness: Int, minutes: Minutes) {
  var draft = @outline()
  draft.witnesses[witness].minutes = minutes
  expect @save(json.encode(draft)).status() == 204
}

pub fn Court.call(self, witness: Str) -> Reply {
  @barrister.post("{@case}/witnesses/{witness}/call", "")
}

pub fn Court.uncall(self, witness: Str) -> Reply {
  @barrister.post("{@case}/witnesses/{witness}/uncall", "")
}

// In these two, a field that's none isn't sent.
data SentRelease is Json { leave_unasked: List<Text>? }

data SentAnswer is Json {
  witness: Text,
  topic: Text,
  mark: Text,
  reference: Text?,
  words: Text?,
  minutes: Int?,
}

pub fn Court.finish(self, witness: Str, take leave_unasked: List<Text>? = none) -> Reply {
  @barrister.post("{@case}/witnesses/{witness}/finish", json.encode(SentRelease { leave_unasked }))
}

// Marks an answer such as "clerk admitted signature".
pub fn Court.mark(
  self,
  line: Str,
  reference: Str? = none,
  words: Str? = none,
  minutes: Int? = none,
) -> Reply {
  Answer { witness, topic, mark, .. } = answer_of(line)
  sent = SentAnswer { witness, topic, mark: mark.name, reference, words, minutes }
  @junior.post("{@case}/answers", json.encode(sent))
}

pub fn Court.strike(self, number: Int) -> Reply {
  @junior.post("{@case}/answers/{number}/strike", "")
}

pub fn Court.reinstate(self, number: Int) -> Reply {
  @junior.post("{@case}/answers/{number}/reinstate", "")
}

// Takes one of the slow model's steps.
pub fn Court.play(self, step: Step) -> Reply {
  match step {
    :replace_outline(draft) => @save(json.encode(draft))
    :call(witness) => @call(witness)
    :uncall(witness) => @uncall(witness)
    :finish(witness, leave_unasked) => @finish(witness, leave_unasked.map(id => "{id}"))
    :mark(Answer { witness, topic, mark, reference, words, minutes, .. }) =>
      @mark("{witness} {mark.name} {topic}", reference, words, minutes)
    :strike(number) => @strike(number)
    :reinstate(number) => @reinstate(number)
  }
}

// ## Reading the case
// None of these changes anything.

pub fn Court.get(self, path: Str) -> Reply { @barrister.get("{@case}/{path}") }

pub fn Court.outline(self) -> Draft { json.decode<Draft>(@get("outline").body) }
pub fn Court.plan(self) -> Plan { json.decode<Plan>(@get("plan").body) }
pub fn Court.closing(self) -> Closing { json.decode<Closing>(@get("closing").body) }

pub fn Court.answers(self) -> List<Answer> {
  json.parse(@get("answers").body).at("answers").decode<List<Answer>>()
}

pub fn Court.prompted(self) -> Text { topics_at(@get("prompt"), "topics") }

// Each prompt's topic, reason and fit.
pub fn Court.cues(self) -> List<Text> {
  prompt = json.decode<Prompt>(@get("prompt").body)
  expect prompt.next == prompt.topics.first()
  prompt.topics.map(cue => "{cue.topic} {cue.reason.name} {cue.fit.name}")
}

// Each witness's topics and spare minutes in the plan.
pub fn Court.slots(self) -> Text {
  @plan().witnesses.map(slot => "{slot.id} [{slot.topics.join(" ")}] {slot.spare}").join(", ")
}

// Each claim's status and line in the plan.
pub fn Court.statuses(self) -> Text {
  @plan().claims.map(each => "{each.status.name} [{each.line.join(" ")}]").join(", ")
}

// The first claim's status in the progress report.
pub fn Court.first_claim_status(self) -> Text { @get("progress").text_at("claims.0.status") }

// The first two witnesses' stages.
pub fn Court.stages(self) -> Text {
  progress = @get("progress")
  [0, 1].map(at => progress.text_at("witnesses.{at}.stage")).join(" ")
}

// The ids that the progress report shows as established.
pub fn Court.established(self) -> Set<Text> {
  progress = json.parse(@get("progress").body)
  var ids = Set<Text>()
  for list in ["facts", "exhibits", "claims"] {
    for item in progress.at(list).items() {
      if item.at("status").text() == "established" { ids.add(item.at("id").text()) }
    }
  }

  ids
}

// How the closing cites the answers on the topic in this place.
pub fn Court.citations(self, topic: Int = 0) -> List<Text> {
  cited = @closing().topics[topic].answers
  cited.admitted.map(each => "{each.answer} admitted")
    + cited.denied.map(each => "{each.answer} denied")
    + cited.uncertain.map(each => "{each.answer} uncertain")
    + cited.superseded.map(each => "{each.answer} superseded")
}

// ## Reading a reply

pub fn is_conflict(reply: Reply, code: Str) -> Bool {
  reply.status() == 409 and reply.text_at("error") == code
}

// The topics in one of a reply's lists.
pub fn topics_at(reply: Reply, list: Str) -> Text {
  List.filled_by(reply.int_at("{list}.size"), at => reply.text_at("{list}.{at}.topic")).join(" ")
}

// The topics that kept a witness in the box.
pub fn warning_in(reply: Reply) -> Text {
  expect is_conflict(reply, "points_unasked")
  topics_at(reply, "unasked")
}

// The topics and then the claims that the reply to a strike or a reinstatement lists.
pub fn changes_in(reply: Reply) -> Text {
  expect reply.status() == 200
  Changes { reopened, restored } = json.decode<Changes>(reply.body)
  (lost, regained) = (reopened.topics + reopened.claims, restored.topics + restored.claims)
  "reopened [{lost.join(" ")}], restored [{regained.join(" ")}]"
}
