// The plan that the team sees: who is to be asked what, and which claims there's time for.
import json { Json }
import ./evidence { Evidence }
import ./forecast { Forecast }
import ./hearing { Hearing }
import ./outline { Claim, Id }
import ./schedule { Schedule }
import ./supply { Future }

// A claim that's open is either `planned`, or left out with `no_time`.
pub type Status = established | planned | no_time | blocked

// `topics` is in the order to ask them, and `spare` is the time that the witness has over.
pub data Slot { id: Id, topics: List<Id>, spare: Int }

// `line` is empty unless the claim is planned.
pub data ClaimPlan { id: Id, status: Status, line: List<Id> = [] }

pub data Timetable is Json { witnesses: List<Slot>, claims: List<ClaimPlan> }

// The statuses are right as far as they can be without looking at minutes.
pub spec fn is_claim_plan(future: Future, asserted: Claim, plan: ClaimPlan) -> Bool {
  is_established = future.evidence.establishes(asserted)
  plan.id == asserted.id
    and (plan.status == :established) == is_established
    and (plan.status == :blocked)
      == not (is_established or any line in asserted.lines { future.can_reach(line) })
    and (plan.status == :planned or plan.line.is_empty())
}

pub fn Timetable.new(evidence: Evidence, hearing: Hearing) -> Timetable {
  spec future = Future { evidence, upcoming: hearing.upcoming(evidence.outline) }
  claim result.witnesses.map(slot => slot.id) == future.upcoming
  claim result.claims.size == evidence.outline.claims.size
    and every at, each in evidence.outline.claims { is_claim_plan(future, each, result.claims[at]) }
  claim result.can_be_followed(evidence)

  forecast = Forecast(evidence, hearing)
  Timetable.of(evidence, forecast, Schedule(evidence, forecast))
}

pub fn Timetable.of(evidence: Evidence, forecast: Forecast, schedule: Schedule) -> Timetable {
  proved require identical(forecast.future.evidence, evidence)
  claim result.can_be_followed(evidence)

  timetable = Timetable {
    witnesses: List.filled_by(forecast.upcoming.size, turn => Slot {
      id: forecast.upcoming[turn],
      topics: schedule.layout.given_to(turn).map(at => evidence.outline.topics[at].id),
      spare: schedule.layout.spare[turn],
    }),
    claims: evidence.outline.claims.map(each => claim_plan(evidence, forecast, schedule, each)),
  }

  // The search isn't proved, so its answer is checked.
  if not timetable.is_sound(evidence) { panic("a plan can be followed") }
  timetable
}

// The topics for the witness in the box, or else for the next to be called.
pub fn Timetable.first_topics(self) -> List<Id> {
  claim @witnesses.is_empty() or result == @witnesses[0].topics

  if @witnesses.first() is some(slot) { slot.topics } else { [] }
}

fn claim_plan(
  evidence: Evidence,
  forecast: Forecast,
  schedule: Schedule,
  asserted: Claim,
) -> ClaimPlan {
  proved require identical(forecast.future.evidence, evidence)
  claim is_claim_plan(forecast.future, asserted, result)

  id = asserted.id
  if evidence.establishes(asserted) { return ClaimPlan { id, status: :established } }
  if not asserted.lines.any(line => forecast.can_establish(line)) {
    return ClaimPlan { id, status: :blocked }
  }

  line = schedule.line_for(asserted) else return ClaimPlan { id, status: :no_time }
  ClaimPlan { id, status: :planned, line }
}

// ## Checking a plan

// All of its topics, in the order that they're to be asked.
pub fn Timetable.topics(self) -> List<Id> { @witnesses.flat_map(slot => slot.topics) }

// If its topics are admitted in order and at their minutes, nothing comes before its preliminaries,
// every planned claim is established, and no witness needs more than their time.
pub spec fn Timetable.can_be_followed(self, evidence: Evidence) -> Bool {
  asked = @topics()
  (every at, id in asked {
    evidence.outline.topic(id) is some(topic)
      and every needed in topic.preliminaries { evidence.would_establish(asked, at, needed) }
  })
    and @claims.size == evidence.outline.claims.size
    and (every at, plan in @claims {
      plan.status != :planned
        or ((any line in evidence.outline.claims[at].lines { line == plan.line })
          and every id in plan.line { evidence.would_establish(asked, asked.size, id) })
    })
    and every slot in @witnesses { slot.keeps_time(evidence) }
}

// Each topic is one to put to this witness, and together they leave just the time that's `spare`.
pub fn Slot.keeps_time(self, evidence: Evidence) -> Bool {
  witness = evidence.outline.witness(@id) else return false
  var left = max(evidence.minutes_left(witness), 0)
  for id in @topics {
    topic = evidence.outline.topic(id) else return false
    if not evidence.can_ask(@id, topic) { return false }
    left -= topic.minutes
  }

  left >= 0 and left == @spare
}

fn Timetable.is_sound(self, evidence: Evidence) -> Bool {
  claim result == @can_be_followed(evidence)

  asked = @topics()
  established = evidence.rehearse(asked)
  for at, id in asked {
    topic = evidence.outline.topic(id) else return false
    if not are_all_before(established, topic.preliminaries, at) { return false }
  }

  if @claims.size != evidence.outline.claims.size { return false }
  for at, plan in @claims {
    if plan.status != :planned { continue }
    if not evidence.outline.claims[at].lines.any(line => line == plan.line) { return false }
    if not are_all_before(established, plan.line, asked.size) { return false }
  }

  @witnesses.all(slot => slot.keeps_time(evidence))
}

fn are_all_before(established: Map<Text, Int>, ids: [Id], end: Int) -> Bool {
  ids.all(id => established.get(id) is some(at) and at < end)
}
