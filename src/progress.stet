// Where the whole case stands: which facts still need evidence, and which exhibits still need
// introducing.
import json { Json }
import ./evidence { Evidence }
import ./forecast { Forecast }
import ./hearing { Hearing, Stage }
import ./needs
import ./outline { Claim, Id, Kind, Topic }
import ./supply { Future }

// What's `blocked` can't be established by the remaining witnesses, in their present order.
pub type Status = established | open | blocked

pub data WitnessProgress { id: Id, name: Text, stage: Stage }

// `line` is the one that established the claim, or else the first that isn't blocked.
pub data ClaimProgress { id: Id, text: Text, is_required: Bool, status: Status, line: List<Id> }

// A topic is needed until it's established, or every claim that it could support is.
pub data TopicProgress {
  id: Id,
  text: Text,
  status: Status,
  is_needed: Bool,
  missing_preliminaries: List<Id>,
  witnesses_left: List<Id>,
}

pub data Progress is Json {
  witnesses: List<WitnessProgress>,
  claims: List<ClaimProgress>,
  facts: List<TopicProgress>,
  exhibits: List<TopicProgress>,
}

pub spec fn is_status(status: Status, is_established: Bool, can_be_reached: Bool) -> Bool {
  (status == :established) == is_established
    and (status == :blocked) == not (is_established or can_be_reached)
}

pub spec fn is_claim_status(future: Future, asserted: Claim, status: Status) -> Bool {
  is_status(status, future.evidence.establishes(asserted), any line in asserted.lines {
    future.can_reach(line)
  })
}

pub spec fn is_topic_status(future: Future, id: Id, status: Status) -> Bool {
  is_status(status, future.evidence.established.has(id), future.reaches(id, future.upcoming.size))
}

// These are the topics of this kind, each once and in the outline's order.
pub spec fn lists_all(topics: [Topic], kind: Kind, listed: [TopicProgress]) -> Bool {
  listed.map(each => each.id) == topics.filter(topic => topic.kind == kind).map(topic => topic.id)
}

pub fn Progress.new(evidence: Evidence, hearing: Hearing) -> Progress {
  spec future = Future { evidence, upcoming: hearing.upcoming(evidence.outline) }
  claim every fact in result.facts { is_topic_status(future, fact.id, fact.status) }
  claim every exhibit in result.exhibits { is_topic_status(future, exhibit.id, exhibit.status) }
  claim result.facts.size + result.exhibits.size == evidence.outline.topics.size
  claim lists_all(evidence.outline.topics, :fact, result.facts)
  claim lists_all(evidence.outline.topics, :exhibit, result.exhibits)
  claim every each in result.facts + result.exhibits {
    each.is_needed
      == (needs.needed_topics(evidence, :all_claims).has(each.id)
        and not evidence.established.has(each.id))
  }

  claim result.claims.size == evidence.outline.claims.size
    and every at, each in evidence.outline.claims {
      result.claims[at].id == each.id and is_claim_status(future, each, result.claims[at].status)
    }

  forecast = Forecast(evidence, hearing)
  needed = needs.needed_topics(evidence, :all_claims)
  var facts = List<TopicProgress>(), exhibits = List<TopicProgress>()
  for topic in evidence.outline.topics {
    progress = topic_progress(evidence, forecast, topic, needed.has(topic.id))
    match topic.kind {
      :fact => facts.push(progress)
      :exhibit => exhibits.push(progress)
    }
  }

  Progress {
    witnesses: evidence.outline.witnesses.map(witness => {
      WitnessProgress { id: witness.id, name: witness.name, stage: hearing.stage(witness.id) }
    }),
    claims: evidence.outline.claims.map(each => claim_progress(evidence, forecast, each)),
    facts,
    exhibits,
  }
}

table status_of(is_established: Bool, is_possible: Bool) -> Status {
  true  | _     => :established
  false | true  => :open
  false | false => :blocked
}

fn claim_progress(evidence: Evidence, forecast: Forecast, asserted: Claim) -> ClaimProgress {
  proved require identical(forecast.future.evidence, evidence)
  claim result.id == asserted.id and is_claim_status(forecast.future, asserted, result.status)

  line = asserted.lines.first_where(each => evidence.missing(each).is_empty())
    else asserted.lines.first_where(each => forecast.can_establish(each))

  ClaimProgress {
    id: asserted.id,
    text: asserted.text,
    is_required: asserted.is_required,
    status: status_of(evidence.establishes(asserted), line is not none),
    line: if line is some(ids) { ids } else { [] },
  }
}

fn topic_progress(
  evidence: Evidence,
  forecast: Forecast,
  topic: Topic,
  matters: Bool,
) -> TopicProgress {
  proved require identical(forecast.future.evidence, evidence)
  claim result.id == topic.id and is_topic_status(forecast.future, topic.id, result.status)

  is_established = evidence.established.has(topic.id)
  TopicProgress {
    id: topic.id,
    text: topic.text,
    status: status_of(is_established, forecast.can_establish([topic.id])),
    is_needed: matters and not is_established,
    missing_preliminaries: evidence.missing(topic.preliminaries),
    witnesses_left: forecast.witnesses_left(topic.id),
  }
}
