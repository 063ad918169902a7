// The plan: who is to be asked what, and which claims there's time for. plan_search.stet chooses
// the lines, with layout.stet to give their topics out to the witnesses, and the result is checked
// here.
import json { Json }
import ./evidence { Evidence }
import ./forecast { Forecast }
import ./hearing { Hearing }
import ./outline { Claim, Id }
import ./plan_search { PlanSearch }
import ./supply { Future }

// A claim that's open is either `planned`, or left out with `no_time`.
pub type Status = established | planned | no_time | blocked

// `topics` is in the order to ask them, and `spare` is the time that the witness has over.
pub data Slot { id: Id, topics: List<Id>, spare: Int }

// `line` is empty unless the claim is planned.
pub data ClaimPlan { id: Id, status: Status, line: List<Id> = [] }

pub data Plan is Json { witnesses: List<Slot>, claims: List<ClaimPlan> }

// The statuses are right as far as they can be without looking at minutes.
pub spec fn is_claim_plan(future: Future, asserted: Claim, entry: ClaimPlan) -> Bool {
  is_established = future.evidence.establishes(asserted)
  entry.id == asserted.id
    and (entry.status == :established) == is_established
    and (entry.status == :blocked)
      == not (is_established or any line in asserted.lines { future.can_reach(line) })
    and (entry.status == :planned or entry.line.is_empty())
}

pub fn Plan.new(evidence: Evidence, hearing: Hearing) -> Plan {
  spec future = Future { evidence, upcoming: hearing.upcoming(evidence.outline) }
  claim result.witnesses.map(slot => slot.id) == future.upcoming
  claim result.claims.size == evidence.outline.claims.size
    and every at, each in evidence.outline.claims { is_claim_plan(future, each, result.claims[at]) }
  claim result.can_be_followed(evidence)

  forecast = Forecast(evidence, hearing)
  Plan.of(evidence, forecast, PlanSearch(evidence, forecast))
}

pub fn Plan.of(evidence: Evidence, forecast: Forecast, search: PlanSearch) -> Plan {
  proved require identical(forecast.future.evidence, evidence)
  claim result.can_be_followed(evidence)

  plan = Plan {
    witnesses: List.filled_by(forecast.upcoming.size, turn => Slot {
      id: forecast.upcoming[turn],
      topics: search.layout.given_to(turn).map(at => evidence.outline.topics[at].id),
      spare: search.layout.spare[turn],
    }),
    claims: evidence.outline.claims.map(each => claim_plan(evidence, forecast, search, each)),
  }

  // The search isn't proved, so its answer is checked.
  if not plan.is_sound(evidence) { panic("a plan can be followed") }
  plan
}

// The topics for the witness in the box, or else for the next to be called.
pub fn Plan.first_topics(self) -> List<Id> {
  claim @witnesses.is_empty() or result == @witnesses[0].topics

  if @witnesses.first() is some(slot) { slot.topics } else { [] }
}

fn claim_plan(
  evidence: Evidence,
  forecast: Forecast,
  search: PlanSearch,
  asserted: Claim,
) -> ClaimPlan {
  proved require identical(forecast.future.evidence, evidence)
  claim is_claim_plan(forecast.future, asserted, result)

  id = asserted.id
  if evidence.establishes(asserted) { return ClaimPlan { id, status: :established } }
  if not asserted.lines.any(line => forecast.can_establish(line)) {
    return ClaimPlan { id, status: :blocked }
  }

  line = search.line_for(asserted) else return ClaimPlan { id, status: :no_time }
  ClaimPlan { id, status: :planned, line }
}

// ## Checking a plan

// All of its topics, in the order that they're to be asked.
pub fn Plan.topics(self) -> List<Id> { @witnesses.flat_map(slot => slot.topics) }

// If its topics are admitted in order and at their minutes, nothing comes before its preliminaries,
// every planned claim is established, and no witness needs more than their time.
pub spec fn Plan.can_be_followed(self, evidence: Evidence) -> Bool {
  asked = @topics()
  (every at, id in asked {
    evidence.outline.topic(id) is some(topic)
      and every needed in topic.preliminaries { evidence.would_establish(asked, at, needed) }
  })
    and @claims.size == evidence.outline.claims.size
    and (every at, entry in @claims {
      entry.status != :planned
        or ((any line in evidence.outline.claims[at].lines { line == entry.line })
          and every id in entry.line { evidence.would_establish(asked, asked.size, id) })
    })
    and every slot in @witnesses { slot.keeps_time(evidence) }
}

// Each topic is one to put to this witness, and together they leave just the time that's `spare`.
pub fn Slot.keeps_time(self, evidence: Evidence) -> Bool {
  witness = evidence.outline.witness(@id) else return false
  var left = max(evidence.minutes_left(witness), 0)
  for id in @topics {
    topic = evidence.outline.topic(id) else return false
    if not evidence.can_ask(@id, topic) { return false }
    left -= topic.minutes
  }

  left >= 0 and left == @spare
}

fn Plan.is_sound(self, evidence: Evidence) -> Bool {
  claim result == @can_be_followed(evidence)

  asked = @topics()
  established = evidence.rehearse(asked)
  for at, id in asked {
    topic = evidence.outline.topic(id) else return false
    if not are_all_before(established, topic.preliminaries, at) { return false }
  }

  if @claims.size != evidence.outline.claims.size { return false }
  for at, entry in @claims {
    if entry.status != :planned { continue }
    if not evidence.outline.claims[at].lines.any(line => line == entry.line) { return false }
    if not are_all_before(established, entry.line, asked.size) { return false }
  }

  @witnesses.all(slot => slot.keeps_time(evidence))
}

fn are_all_before(established: Map<Text, Int>, ids: [Id], end: Int) -> Bool {
  ids.all(id => established.get(id) is some(at) and at < end)
}
