// What the barrister sees while she's on her feet.
import json { Json }
import ./evidence { Evidence }
import ./forecast { Forecast }
import ./hearing { Hearing, Stage }
import ./needs
import ./outline { Claim, Id, Kind, Line, Topic, Witness }
import ./plan { Plan }
import ./plan_search { PlanSearch }
import ./reasons { Reason, reason_for, Reasons }
import ./supply { Future }

// A topic is `planned` if the plan gives it to this witness, and `spare` if it would with one
// more line of an open claim.
pub type Fit = planned | spare | no_time

pub data Cue { topic: Id, kind: Kind, text: Text, minutes: Int, reason: Reason, fit: Fit }
pub data Doubt { topic: Id, kind: Kind, text: Text }
pub data CurrentWitness { id: Id, name: Text, stage: Stage }

// `left` is negative once the witness's time is overrun. `wanted` is what it would take to ask them
// all that has a reason, including what waits on preliminaries that they can give, and `urgent` is
// the part of that which can't be left to a later witness.
pub data Time { left: Int, wanted: Int, urgent: Int, is_short: Bool }

// The API fixes these two names. "planned" has nothing to do with the plan, which fits the time
// that's left, and "last_chances" includes the precautions.
pub Time is Json {
  wanted as "planned"
  urgent as "last_chances"
}

// `witness` is the one in the box, or else the next to be called. `topics` is all that can be put
// to them now, best first, and `next` is the first of those. `revisit` is what they were
// uncertain of and still matters. It's kept apart, so that `next` doesn't ask one thing forever.
pub data Prompt {
  witness: CurrentWitness? = none,
  minutes: Time? = none,
  next: Cue? = none,
  topics: List<Cue> = [],
  revisit: List<Doubt> = [],
}

pub Prompt is Json { writes_null = true }

// The id is that of a topic whose preliminaries are all established.
pub spec fn is_ready(evidence: Evidence, id: Id) -> Bool {
  (any topic in evidence.outline.topics { topic.id == id })
    and every topic in evidence.outline.topics {
      topic.id != id or every needed in topic.preliminaries { evidence.established.has(needed) }
    }
}

// The topic can be put to the first witness now, and there's a reason to or it's `planned` for
// them.
pub spec fn is_worth_asking(future: Future, planned: [Id], topic: Topic) -> Bool {
  future.can_ask_now(topic) and (reason_for(future, topic.id) is not none or planned.has(topic.id))
}

pub spec fn is_labeled(future: Future, planned: [Id], cue: Cue) -> Bool {
  cue.reason == (reason_for(future, cue.topic) else :time_fallback)
    and (cue.fit == :planned) == planned.has(cue.topic)
}

// There's a cue for each topic that's worth asking, with its reason, and for nothing else.
pub spec fn are_the_cues(future: Future, planned: [Id], cues: [Cue]) -> Bool {
  (every topic in future.evidence.outline.topics {
    is_worth_asking(future, planned, topic) == any cue in cues { cue.topic == topic.id }
  }) and every cue in cues { is_labeled(future, planned, cue) }
}

pub fn Prompt.new(evidence: Evidence, hearing: Hearing) -> Prompt {
  // Nothing is prompted before its preliminaries, whatever its reason.
  claim every cue in result.topics { is_ready(evidence, cue.topic) }
  claim every doubt in result.revisit { is_ready(evidence, doubt.topic) }
  claim result.next == result.topics.first()

  // All that's worth asking the first witness is prompted, each for the right reason.
  spec future = Future { evidence, upcoming: hearing.upcoming(evidence.outline) }
  claim result.witness?.id == future.upcoming.first()
  claim are_the_cues(future, Plan(evidence, hearing).first_topics(), result.topics)

  // Lack of time hides nothing, since `reason_for` doesn't look at anyone's minutes.
  claim every topic in evidence.outline.topics {
    if future.can_ask_now(topic) and reason_for(future, topic.id) is some(reason) {
      any cue in result.topics { cue.topic == topic.id and cue.reason == reason }
    }
  }

  // No time is spent on what's been admitted.
  claim every cue in result.topics { not evidence.is_admitted(cue.topic) }

  // An urgent topic only comes after one that can wait if there's time for that and not for it.
  claim every at, cue in result.topics {
    not cue.reason.is_urgent or every earlier in 0..at {
      result.topics[earlier].reason.is_urgent
        or (cue.fit == :no_time and result.topics[earlier].fit != :no_time)
    }
  }

  // What there's no time for comes last, and each of the two groups is in the order of its reasons.
  claim every at, cue in result.topics {
    every earlier in 0..at {
      if (result.topics[earlier].fit == :no_time) == (cue.fit == :no_time) {
        Int(result.topics[earlier].reason) <= Int(cue.reason)
      } else {
        cue.fit == :no_time
      }
    }
  }

  id = hearing.upcoming(evidence.outline).first() else return Prompt {}
  witness = evidence.outline.witness(id) else panic("a witness who is called stays in the outline")
  forecast = Forecast(evidence, hearing)
  reasons = Reasons(evidence, forecast)
  search = PlanSearch(evidence, forecast)
  planned = Plan.of(evidence, forecast, search).first_topics()
  topics = ready_cues(evidence, reasons, id, planned, search.spare_topics())
    .sorted_by(cue => (cue.fit == :no_time, Int(cue.reason)))
  Prompt {
    witness: CurrentWitness { id, name: witness.name, stage: hearing.stage(id) },
    minutes: time_for(evidence, forecast, reasons, witness),
    next: topics.first(),
    topics,
    revisit: doubts(evidence, id),
  }
}

table fit_of(is_planned: Bool, is_spare: Bool) -> Fit {
  true  | _     => :planned
  false | true  => :spare
  false | false => :no_time
}

// `spare` has topics by their places in the outline.
fn ready_cues(
  evidence: Evidence,
  reasons: Reasons,
  witness: Id,
  planned: [Id],
  spare: Set<Int>,
) -> List<Cue> {
  proved require identical(reasons.future.evidence, evidence)
  proved require reasons.future.upcoming.first() == witness and reasons.future.skipped is none
  claim are_the_cues(reasons.future, planned, result)
  claim every cue in result {
    is_ready(evidence, cue.topic) and not evidence.is_admitted(cue.topic)
  }

  var cues = List<Cue>()
  for at, topic in evidence.outline.topics {
    invariant every cue in cues {
      is_labeled(reasons.future, planned, cue) and any done in evidence.outline.topics[..at] {
        done.id == cue.topic and is_worth_asking(reasons.future, planned, done)
      }
    }

    invariant every done in evidence.outline.topics[..at] {
      not is_worth_asking(reasons.future, planned, done) or any cue in cues { cue.topic == done.id }
    }

    if not (evidence.can_ask(witness, topic) and evidence.has_preliminaries(topic)) { continue }
    fit = fit_of(planned.has(topic.id), spare.has(at))
    reason = reasons.of_topic(topic.id)
    if reason is none and fit != :planned { continue }

    cues.push(Cue {
      topic: topic.id,
      kind: topic.kind,
      text: topic.text,
      minutes: topic.minutes,
      reason: reason else :time_fallback,
      fit,
    })
  }

  cues
}

fn doubts(evidence: Evidence, witness: Id) -> List<Doubt> {
  claim every doubt in result { is_ready(evidence, doubt.topic) }

  needed = needs.needed_topics(evidence, :all_claims)
  evidence.outline.topics
    .filter(topic => {
      evidence.mark_unless_early(witness, topic) == :uncertain
        and needed.has(topic.id)
        and not evidence.is_admitted(topic.id)
        and evidence.has_preliminaries(topic)
    })
    .map(topic => Doubt { topic: topic.id, kind: topic.kind, text: topic.text })
}

fn time_for(evidence: Evidence, forecast: Forecast, reasons: Reasons, witness: Witness) -> Time {
  proved require identical(reasons.future.evidence, evidence)

  left = evidence.minutes_left(witness)
  var wanted = 0, urgent = 0
  for topic in evidence.outline.topics {
    if not evidence.can_ask(witness.id, topic) or forecast.soonest_for([topic.id]) != 0 { continue }
    reason = reasons.of_topic(topic.id) else continue
    wanted += topic.minutes
    if reason.is_urgent { urgent += topic.minutes }
  }

  Time { left, wanted, urgent, is_short: wanted > max(left, 0) }
}

// The harm that the order of the prompts is there to prevent. Once nothing urgent is prompted, the
// witness can leave, and the later ones can still establish every claim that could be established.
// They can do so on each line that could have, so she still has her fallbacks if one lets her down.
pub proof fn leaving_after_the_urgent_loses_no_claim(
  evidence: Evidence,
  hearing: Hearing,
  asserted: Claim,
  line: Line,
) {
  require evidence.outline.claims.has(asserted) and asserted.lines.has(line)

  spec future = Future { evidence, upcoming: hearing.upcoming(evidence.outline) }

  require future.can_reach(line)
  require every cue in Prompt(evidence, hearing).topics { not cue.reason.is_urgent }

  claim any each in asserted.lines { future.without_first().can_reach(each) }
  claim evidence.establishes(asserted) or future.without_first().can_reach(line)

  rest = future.without_first()
  if asserted.lines.first_where(each => every id in each { evidence.established.has(id) })
      is some(done) {
    prove every id in done { rest.reaches(id, rest.upcoming.size) } by {
      supply.established_is_reached(rest, id, rest.upcoming.size)
    }
  } else if asserted.lines.find_where(each => future.can_reach(each)) is some(at) {
    main = asserted.lines[at]
    prove future.is_main_line(asserted, at)
    prove every id in main { future.is_main_goal(asserted.is_required, id) }
    prove every topic in evidence.outline.topics {
      if future.can_ask_now(topic) {
        not future.is_last_chance(asserted.is_required, topic.id)
          and not future.is_precaution(asserted.is_required, topic.id)
      }
    }

    prove every id in main { rest.reaches(id, rest.upcoming.size) } by {
      supply.all_can_wait(future, id, future.upcoming.size)
    }

    if line != main { supply.fallback_can_wait(future, asserted, at, line) }
  }
}
