// A slow model of the reports, which trials.tests compares with the real ones. It works out no
// deadlines: it plays the rest of the trial through, with and without each question, and sees what
// would be lost. It takes only types from the real code.
import ./closing { Citation, Citations, CitedTopic, Closing, Submission }
import ./evidence { Answer, Mark }
import ./hearing { Stage }
import ./outline { Claim, Draft, Id, Kind, Line, Topic, Witness }
import ./plan { ClaimPlan, Slot, Plan }
import ./progress { ClaimProgress, Progress, Status, TopicProgress, WitnessProgress }
import ./prompts { Cue, CurrentWitness, Doubt, Fit, Prompt, Time }
import ./reasons { Reason }
import ./striking { Conclusions }
import ./warnings { Unasked }

// `called` has everyone who has been in the box and hasn't been uncalled since, and `questions` has
// each answer's topic as it was when the answer was marked.
pub data Model {
  draft: Draft,
  answers: List<Answer> = [],
  questions: List<Topic> = [],
  in_the_box: Id? = none,
  called: List<Id> = [],
}

// ## What's established

pub fn Model.topic(self, id: Id) -> Topic {
  @draft.topics.first_where(topic => topic.id == id) else panic("the outline is valid")
}

fn Model.last_place(self, witness: Id, topic: Id) -> Int? {
  @answers.find_last_where(
    each => each.witness == witness and each.topic == topic and not each.is_struck
  )
}

fn Model.last_word(self, witness: Id, topic: Id) -> Mark? {
  @answers[try @last_place(witness, topic)].mark
}

fn Model.is_admitted(self, topic: Id) -> Bool {
  @draft.witnesses.any(witness => @last_word(witness.id, topic) == :admitted)
}

pub fn Model.has_all(self, topics: [Id]) -> Bool {
  topics.all(id => @is_admitted(id) and @has_all(@topic(id).preliminaries))
}

// The trial if it had ended before this answer, with only the answers that still stand.
fn Model.standing_before(self, end: Int) -> Model {
  var answers = List<Answer>()
  for at, answer in @answers[..end] {
    if @last_place(answer.witness, answer.topic) == at { answers.push(answer) }
  }

  Model { draft: @draft, answers }
}

fn Model.has_asked(self, witness: Id, topic: Topic) -> Bool {
  at = @last_place(witness, topic.id) else return false
  @answers[at].mark is not :denied | :uncertain
    or (not @answers[at].was_early_when_marked
      and @standing_before(at).has_all(topic.preliminaries))
}

pub fn Model.has_claim(self, asserted: Claim) -> Bool { asserted.lines.any(line => @has_all(line)) }

fn Model.missing(self, topics: [Id]) -> List<Id> { topics.filter(id => not @has_all([id])) }

fn Model.leads_to(self, topic: Id, goals: [Id]) -> Bool {
  goals.any(goal => goal == topic or @leads_to(topic, @topic(goal).preliminaries))
}

fn Model.is_needed(self, topic: Id, claims: [Claim]) -> Bool {
  not @has_all([topic])
    and claims.any(each => not @has_claim(each) and each.lines.any(line => @leads_to(topic, line)))
}

// ## The rest of the trial

fn Model.stage(self, witness: Id) -> Stage {
  if not @called.has(witness) { return :waiting }
  if @in_the_box == witness { :in_the_box } else { :finished }
}

pub fn Model.upcoming(self) -> List<Id> {
  ids = @draft.witnesses.map(witness => witness.id)
  ids.filter(id => @in_the_box == id) + ids.filter(id => not @called.has(id))
}

fn Model.is_unasked(self, witness: Id, topic: Topic) -> Bool {
  topic.witnesses.has(witness) and not @has_asked(witness, topic) and not @is_admitted(topic.id)
}

// The trial once these witnesses have admitted all that they can be asked, if the first of them
// isn't asked about `skipped`.
pub fn Model.at_best(self, witnesses: [Id], skipped: Id? = none) -> Model {
  var future = copy self
  for turn, witness in witnesses {
    for topic in @draft.topics {
      if turn == 0 and skipped == topic.id { continue }
      if future.is_unasked(witness, topic) and future.has_all(topic.preliminaries) {
        future.answers.push(Answer { witness, topic: topic.id, mark: :admitted, minutes: 1 })
      }
    }
  }

  future
}

// ## The plan

pub fn Model.minutes_left(self, id: Id) -> Int {
  witness = @draft.witnesses.first_where(each => each.id == id) else panic("they're in the outline")
  var left = Int(witness.minutes)
  for answer in @answers.filter(answer => answer.witness == id) { left -= answer.minutes }
  left
}

fn Model.work(self, goals: [Id]) -> List<Topic> {
  @draft.topics.filter(topic => @leads_to(topic.id, goals) and not @is_admitted(topic.id))
}

fn Model.rests_on(self, topic: Topic, other: Id) -> Bool { @leads_to(other, topic.preliminaries) }

fn Model.can_take(self, witness: Id, topic: Topic) -> Bool {
  @is_unasked(witness, topic) and max(@minutes_left(witness), 0) >= topic.minutes
}

// Who gets each topic of these goals' work, or none if it doesn't fit.
fn Model.lay_out(self, goals: [Id]) -> List<Slot>? {
  (work, witnesses) = (@work(goals), @upcoming())
  var due = Map<Id, Int>()
  for topic in reverse work {
    limits = work.filter(later => @rests_on(later, topic.id)).map(later => due[later.id])
    due[topic.id] = try List
      .filled_by(witnesses.size, turn => turn)
      .last_where(turn => @can_take(witnesses[turn], topic) and limits.all(limit => turn <= limit))
  }

  var slots = witnesses.map(id => Slot { id, topics: [], spare: max(@minutes_left(id), 0) })
  for topic in work.sorted_by(each => due[each.id]) {
    earliest = slots.find_last_where(slot => slot.topics.any(id => @rests_on(topic, id))) else 0
    turn = earliest + try slots[earliest..].find_where(
      slot => @can_take(slot.id, topic) and slot.spare >= topic.minutes
    )
    slots[turn].topics.push(topic.id)
    slots[turn].spare -= topic.minutes
  }

  slots
}

fn Model.open_claims(self) -> List<Claim> {
  best = @at_best(@upcoming())
  @draft.claims.filter(each => best.has_claim(each) and not @has_claim(each))
}

data Pick { asserted: Claim, line: Line }

fn goals_of(picks: [Pick]) -> List<Id> { picks.flat_map(pick => pick.line) }

fn Model.choose(self, is_shortest_first: Bool) -> List<Pick> {
  open = @open_claims()
  var picks = List<Pick>()
  for asserted in open.filter(each => each.is_required)
      + open.filter(each => not each.is_required) {
    var lines: List<Line> = copy asserted.lines
    if is_shortest_first {
      lines.sort_by(line => @work(line).sum(topic => Int(topic.minutes)))
    }

    line = lines.first_where(each => @lay_out(goals_of(picks) + each) is not none) else continue
    picks.push(Pick { asserted, line })
  }

  picks
}

fn Model.picks(self) -> List<Pick> {
  (first, second) = (@choose(is_shortest_first: false), @choose(is_shortest_first: true))
  gain =
    second.count(pick => pick.asserted.is_required) - first.count(pick => pick.asserted.is_required)
  if gain > 0 or (gain == 0 and second.size > first.size) { second } else { first }
}

pub fn Model.plan(self) -> Plan {
  (picks, open) = (@picks(), @open_claims())
  Plan {
    witnesses: @lay_out(goals_of(picks)) else panic("what was chosen fits"),
    claims: @draft.claims.map(each => {
      if picks.first_where(pick => pick.asserted == each) is some(pick) {
        ClaimPlan { id: each.id, status: :planned, line: pick.line }
      } else if open.has(each) {
        ClaimPlan { id: each.id, status: :no_time }
      } else {
        ClaimPlan { id: each.id, status: if @has_claim(each) { :established } else { :blocked } }
      }
    }),
  }
}

// ## The reports

fn Model.reasons(self, topic: Id) -> List<Reason> {
  (best, without) = (@at_best(@upcoming()), @at_best(@upcoming(), topic))
  with_this_witness = @at_best(@upcoming()[..1])
  once_they_leave = @at_best(@upcoming()[1..])
  var reasons = List<Reason>()
  for each in @draft.claims.filter(each => not @has_claim(each)) {
    lines = each.lines.filter(line => best.has_all(line))
    main = lines.first() else continue
    if @leads_to(topic, main) {
      reasons.push(if each.is_required { :required } else { :optional })
    }

    if not without.has_all(main) {
      reasons.push(if each.is_required { :required_last_chance } else { :optional_last_chance })
    }

    is_precaution = if with_this_witness.has_all(main) {
      @leads_to(topic, main) and lines[1..].any(line => not once_they_leave.has_all(line))
    } else {
      lines[1..].any(line => not without.has_all(line))
    }

    if is_precaution {
      reasons.push(if each.is_required { :required_precaution } else { :optional_precaution })
    }
  }

  reasons
}

fn Model.fit(self, topic: Id, planned: [Id]) -> Fit {
  if @goes_first(topic, planned) { return :planned }
  lines = @open_claims().flat_map(each => each.lines)
  if lines.any(line => @goes_first(topic, planned + line)) { :spare } else { :no_time }
}

fn Model.goes_first(self, topic: Id, goals: [Id]) -> Bool {
  @lay_out(goals) is some(slots) and slots[0].topics.has(topic)
}

fn Model.cue(self, topic: Topic, planned: [Id]) -> Cue? {
  fit = @fit(topic.id, planned)
  var reasons = @reasons(topic.id)
  if reasons.is_empty() and fit == :planned { reasons.push(:time_fallback) }
  reason = try reasons.min_by(each => Int(each))
  Cue { topic: topic.id, kind: topic.kind, text: topic.text, minutes: topic.minutes, reason, fit }
}

// All that's worth asking this witness, if they go on to admit the preliminaries.
fn Model.cues(self, witness: Id) -> List<Cue> {
  (with_this_witness, planned) = (@at_best([witness]), goals_of(@picks()))
  cues = @draft.topics
    .filter(topic => @is_unasked(witness, topic) and with_this_witness.has_all([topic.id]))
    .filter_map(topic => @cue(topic, planned))
    .sorted_by(cue => Int(cue.reason))
  cues.filter(cue => cue.fit != :no_time) + cues.filter(cue => cue.fit == :no_time)
}

fn Model.time(self, witness: Witness, cues: [Cue]) -> Time {
  left = @minutes_left(witness.id)
  wanted = cues.sum(cue => cue.minutes)
  can_wait = cues.filter(cue => cue.reason is :required | :optional).sum(cue => cue.minutes)
  Time { left, wanted, urgent: wanted - can_wait, is_short: wanted > 0 and wanted > left }
}

pub fn Model.prompt(self) -> Prompt {
  id = @upcoming().first() else return Prompt {}
  witness = @draft.witnesses.first_where(each => each.id == id) else panic("they're in the outline")
  cues = @cues(id)
  topics = cues.filter(cue => @has_all(@topic(cue.topic).preliminaries))
  Prompt {
    witness: CurrentWitness { id, name: witness.name, stage: @stage(id) },
    minutes: @time(witness, cues.filter(cue => cue.reason != :time_fallback)),
    next: topics.first(),
    topics,
    revisit: @draft.topics
      .filter(topic => @last_word(id, topic.id) == :uncertain and @has_all(topic.preliminaries))
      .filter(topic => @has_asked(id, topic) and @is_needed(topic.id, @draft.claims))
      .map(topic => Doubt { topic: topic.id, kind: topic.kind, text: topic.text }),
  }
}

pub fn Model.warnings(self, witness: Id) -> List<Unasked> {
  required = @draft.claims.filter(each => each.is_required)
  @draft.topics
    .filter(topic => @is_unasked(witness, topic) and @is_needed(topic.id, required))
    .map(topic => Unasked {
      topic: topic.id,
      kind: topic.kind,
      text: topic.text,
      missing_preliminaries: @missing(topic.preliminaries),
    })
}

fn Model.status(self, best: Model, topics: [Id]) -> Status {
  if @has_all(topics) { return :established }
  if best.has_all(topics) { :open } else { :blocked }
}

fn Model.topic_progress(self, best: Model, kind: Kind) -> List<TopicProgress> {
  @draft.topics.filter(topic => topic.kind == kind).map(topic => TopicProgress {
    id: topic.id,
    text: topic.text,
    status: @status(best, [topic.id]),
    is_needed: @is_needed(topic.id, @draft.claims),
    missing_preliminaries: @missing(topic.preliminaries),
    witnesses_left: @upcoming().filter(witness => @is_unasked(witness, topic)),
  })
}

pub fn Model.progress(self) -> Progress {
  best = @at_best(@upcoming())
  Progress {
    witnesses: @draft.witnesses.map(each => WitnessProgress {
      id: each.id,
      name: each.name,
      stage: @stage(each.id),
    }),
    claims: @draft.claims.map(each => {
      line = each.lines.sorted_by(ids => Int(@status(best, ids)))[0]
      status = @status(best, line)
      ClaimProgress {
        id: each.id,
        text: each.text,
        is_required: each.is_required,
        status,
        line: if status == :blocked { [] } else { line },
      }
    }),
    facts: @topic_progress(best, :fact),
    exhibits: @topic_progress(best, :exhibit),
  }
}

// The last words with this mark, or with none, those that were replaced.
fn Model.citations(self, topic: Id, mark: Mark?) -> List<Citation> {
  var found = List<Citation>()
  for at, answer in @answers {
    if answer.topic != topic or answer.is_struck { continue }
    later = Model { draft: @draft, answers: @answers[at + 1..] }
    is_replaced = later.last_word(answer.witness, topic) is not none
    if if is_replaced { mark is none } else { mark == answer.mark } {
      Answer { witness, reference, words, .. } = answer
      found.push(Citation { answer: at + 1, witness, reference, words })
    }
  }

  found
}

pub fn Model.closing(self) -> Closing {
  Closing {
    claims: @draft.claims.map(each => {
      line = each.lines.sorted_by(ids => @missing(ids).size)[0]
      Submission {
        id: each.id,
        text: each.text,
        is_established: @has_claim(each),
        line,
        missing: @missing(line),
      }
    }),
    topics: @draft.topics.map(topic => CitedTopic {
      id: topic.id,
      kind: topic.kind,
      text: topic.text,
      is_established: @has_all([topic.id]),
      preliminaries: topic.preliminaries,
      answers: Citations {
        admitted: @citations(topic.id, :admitted),
        denied: @citations(topic.id, :denied),
        uncertain: @citations(topic.id, :uncertain),
        superseded: @citations(topic.id, none),
      },
    }),
  }
}

// What this trial has established and another hasn't.
pub fn Model.lost_in(self, other: Model) -> Conclusions {
  Conclusions {
    topics: @draft.topics
      .filter(topic => @has_all([topic.id]) and not other.has_all([topic.id]))
      .map(topic => topic.id),
    claims: @draft.claims
      .filter(each => @has_claim(each) and not other.has_claim(each))
      .map(each => each.id),
  }
}

// ## What happens in court

pub type Step =
  | replace_outline(Draft)
  | call(Id)
  | uncall(Id)
  | finish(witness: Id, leave_unasked: List<Id>)
  | mark(Answer)
  | strike(number: Int)
  | reinstate(number: Int)

// Whether a new outline's topic can take the place of this answer's.
fn Model.can_be_cited_for(self, answer: Answer, topic: Topic) -> Bool {
  asked = @topic(answer.topic)
  topic.id == asked.id
    and (answer.is_struck or (topic.text == asked.text and topic.kind == asked.kind))
}

pub fn Model.allows(self, step: Step) -> Bool {
  match step {
    :replace_outline(draft) => @called.all(id => draft.witnesses.any(each => each.id == id))
      and @answers.all(answer => draft.topics.any(topic => @can_be_cited_for(answer, topic)))
    :call(witness) => @draft.witnesses.any(each => each.id == witness)
      and (@in_the_box is none or @in_the_box == witness)
    :uncall(witness) => @in_the_box == witness and @answers.all(each => each.witness != witness)
    :finish(witness, leave_unasked) =>
      @in_the_box == witness and @warnings(witness).all(point => leave_unasked.has(point.topic))
    :mark(answer) =>
      @called.has(answer.witness) and @draft.topics.any(topic => topic.id == answer.topic)
    :strike(number) => 1 <= number <= @answers.size
    :reinstate(number) => @questions.get(number - 1) is some(asked)
      and @topic(asked.id).text == asked.text
      and @topic(asked.id).kind == asked.kind
  }
}

// A step that isn't allowed changes nothing.
pub fn Model.after(self, step: Step) -> Model {
  var next = copy self
  if not @allows(step) { return next }

  match step {
    :replace_outline(draft) => next.draft = draft
    :call(witness) => {
      next.in_the_box = witness
      next.called.push_unique(witness)
    }
    :uncall(witness) => {
      next.in_the_box = none
      next.called.retain(id => id != witness)
    }
    :finish(_, _) => next.in_the_box = none
    :mark(answer) => {
      asked = @topic(answer.topic)
      was_early_when_marked =
        answer.mark is :denied | :uncertain and not @has_all(asked.preliminaries)
      next.answers.push(Answer { ..answer, was_early_when_marked })
      next.questions.push(asked)
    }
    :strike(number) => next.answers[number - 1].is_struck = true
    :reinstate(number) => next.answers[number - 1].is_struck = false
  }

  next
}
