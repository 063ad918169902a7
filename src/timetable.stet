// The plan that the team sees: who is to be asked what, and which claims there's time for.
import json { Json }
import ./evidence { Evidence }
import ./forecast { Forecast }
import ./hearing { Hearing }
import ./outline { Claim, Id }
import ./schedule { Schedule }

// A claim that's open is either `planned`, or left out with `no_time`.
pub type Status = established | planned | no_time | blocked

// `topics` is in the order to ask them, and `spare` is the time that the witness has over.
pub data Slot { id: Id, topics: List<Id>, spare: Int }

// `line` is empty unless the claim is planned.
pub data ClaimPlan { id: Id, status: Status, line: List<Id> = [] }

pub data Timetable is Json { witnesses: List<Slot>, claims: List<ClaimPlan> }

pub fn Timetable.new(evidence: Evidence, hearing: Hearing) -> Timetable {
  forecast = Forecast(evidence, hearing)
  Timetable.of(evidence, forecast, Schedule(evidence, forecast))
}

pub fn Timetable.of(evidence: Evidence, forecast: Forecast, schedule: Schedule) -> Timetable {
  Timetable {
    witnesses: List.filled_by(forecast.upcoming.size, turn => Slot {
      id: forecast.upcoming[turn],
      topics: schedule.layout.given_to(turn).map(at => evidence.outline.topics[at].id),
      spare: schedule.layout.spare[turn],
    }),
    claims: evidence.outline.claims.map(each => claim_plan(evidence, forecast, schedule, each)),
  }
}

// The topics for the witness in the box, or else for the next to be called.
pub fn Timetable.first_topics(self) -> List<Id> {
  if @witnesses.first() is some(slot) { slot.topics } else { [] }
}

fn claim_plan(
  evidence: Evidence,
  forecast: Forecast,
  schedule: Schedule,
  asserted: Claim,
) -> ClaimPlan {
  id = asserted.id
  if evidence.establishes(asserted) { return ClaimPlan { id, status: :established } }
  if not asserted.lines.any(line => forecast.can_establish(line)) {
    return ClaimPlan { id, status: :blocked }
  }

  line = schedule.line_for(asserted) else return ClaimPlan { id, status: :no_time }
  ClaimPlan { id, status: :planned, line }
}
