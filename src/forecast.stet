// What can still be established, and how soon, if the remaining witnesses come in the outline's
// order and admit all that they're asked.
import ./evidence { Evidence }
import ./hearing { Hearing }
import ./outline { Id, Topic }
import ./supply { Future }

// A place in the order of the remaining witnesses. Turn 0 is the one in the box, or else the next
// to be called.
pub type Turn = Int

type Turns = Map<Id, List<Turn>>
type Soonest = Map<Id, Turn>

spec fn are_turns_for(future: Future, topic: Topic, turns: [Turn]) -> Bool {
  (every turn in turns { future.may_ask(topic, turn) })
    and (every turn in 0..future.upcoming.size {
      not future.may_ask(topic, turn) or turns.has(turn)
    })
    and every at, turn in turns {
      every earlier in 0..at { turns[earlier] <= turn }
    }
}

spec fn are_turns(future: Future, turns: Turns) -> Bool {
  every topic in future.evidence.outline.topics {
    turns.get(topic.id) is some(found) and are_turns_for(future, topic, found)
  }
}

spec fn is_soonest(future: Future, soonest: Soonest, id: Id) -> Bool {
  every turn in 0..=future.upcoming.size {
    future.reaches(id, turn) == (soonest.get(id) is some(first) and first <= turn)
  }
}

spec fn has_no_repeats(witnesses: [Id]) -> Bool {
  every at, id in witnesses {
    every earlier in 0..at { witnesses[earlier] != id }
  }
}

pub type Forecast {
  pub readonly future: ProofOnly<Future>,
  pub readonly upcoming: List<Id>,  // the witness for each turn
  pub readonly turns: Turns,        // the turns in which each topic can be asked, in order
  soonest: Soonest,                 // This leaves out the topics that can't be established.
}
  claim @future.upcoming == @upcoming and @future.skipped is none and has_no_repeats(@upcoming)
  claim are_turns(@future, @turns)
  claim every id: Id { is_soonest(@future, @soonest, id) }
  claim every _, turn in @soonest { 0 <= turn <= @upcoming.size }

pub fn Forecast.new(evidence: Evidence, hearing: Hearing) -> Forecast {
  claim identical(result.future, Future { evidence, upcoming: hearing.upcoming(evidence.outline) })

  forecast_for(evidence, hearing.upcoming(evidence.outline))
}

// The forecast if the first witness leaves now.
pub fn Forecast.without_first(self, evidence: Evidence) -> Forecast {
  proved require identical(@future.evidence, evidence)
  claim identical(result.future, @future.without_first())

  forecast_for(evidence, if @upcoming.is_empty() { [] } else { @upcoming[1..] })
}

fn forecast_for(evidence: Evidence, take upcoming: List<Id>) -> Forecast {
  proved require has_no_repeats(upcoming)
  claim identical(result.future, Future { evidence, upcoming })

  turns = find_turns(evidence, upcoming)
  spec future = Future { evidence, upcoming }
  soonest = find_soonest(evidence, turns, proof_only(future))
  Forecast { future: proof_only(future), upcoming, turns, soonest }
}

fn find_turns(evidence: Evidence, upcoming: List<Id>) -> Turns {
  proved require has_no_repeats(upcoming)
  claim are_turns(Future { evidence, upcoming }, result)

  var turn_of = Map<Id, Turn>(), turns = Turns()
  for turn, witness in upcoming {
    invariant every id, at in turn_of { 0 <= at < turn and upcoming[at] == id }
    invariant every at in 0..turn { turn_of.get(upcoming[at]) == at }

    turn_of[witness] = turn
  }

  spec future = Future { evidence, upcoming }
  for at, topic in evidence.outline.topics {
    invariant every done in evidence.outline.topics[..at] {
      turns.get(done.id) is some(found) and are_turns_for(future, done, found)
    }

    turns[topic.id] = turns_for(evidence, topic, turn_of, proof_only(future))
  }

  turns
}

fn turns_for(
  evidence: Evidence,
  topic: Topic,
  turn_of: Map<Id, Turn>,
  future: ProofOnly<Future>,
) -> List<Turn> {
  proved require identical(future.evidence, evidence) and future.skipped is none
  proved require every id, at in turn_of { future.upcoming.get(at) == id }
  proved require every at, id in future.upcoming { turn_of.get(id) == at }
  claim are_turns_for(future, topic, result)

  if evidence.is_admitted(topic.id) { return [] }
  unasked = topic.witnesses.filter(witness => not evidence.has_been_asked(witness, topic))
  unasked.filter_map(witness => turn_of.get(witness)).sorted()
}

fn find_soonest(evidence: Evidence, turns: Turns, future: ProofOnly<Future>) -> Soonest {
  proved require identical(future.evidence, evidence) and are_turns(future, turns)
  claim every id: Id { is_soonest(future, result, id) }
  claim every _, turn in result { 0 <= turn <= future.upcoming.size }

  var soonest = Soonest()
  for at, topic in evidence.outline.topics {
    invariant every done in evidence.outline.topics[..at] { is_soonest(future, soonest, done.id) }
    invariant every id, turn in soonest {
      0 <= turn <= future.upcoming.size
        and any done in evidence.outline.topics[..at] { done.id == id }
    }

    prove every id in topic.preliminaries { is_soonest(future, soonest, id) }
    if soonest_of(evidence, topic, turns[topic.id], soonest, future) is some(turn) {
      soonest[topic.id] = turn
    }
  }

  soonest
}

fn soonest_of(
  evidence: Evidence,
  topic: Topic,
  turns: [Turn],
  soonest: Soonest,
  future: ProofOnly<Future>,
) -> Turn? {
  proved require identical(future.evidence, evidence) and evidence.outline.topics.has(topic)
  proved require are_turns_for(future, topic, turns)
  proved require every id in topic.preliminaries { is_soonest(future, soonest, id) }
  proved require every _, turn in soonest { 0 <= turn <= future.upcoming.size }
  claim if result is some(first) { 0 <= first <= future.upcoming.size }
  claim every turn in 0..=future.upcoming.size {
    future.reaches(topic.id, turn) == (result is some(first) and first <= turn)
  }

  // A witness who leaves before the preliminaries can be established is no use for this topic.
  ready = try latest_of(soonest, topic.preliminaries, future)
  if evidence.is_admitted(topic.id) { ready } else { turns.first_where(turn => turn >= ready) }
}

fn latest_of(soonest: Soonest, topics: [Id], future: ProofOnly<Future>) -> Turn? {
  proved require every id in topics { is_soonest(future, soonest, id) }
  proved require every _, turn in soonest { 0 <= turn <= future.upcoming.size }
  claim if result is some(first) { 0 <= first <= future.upcoming.size }
  claim every turn in 0..=future.upcoming.size {
    future.reaches_all(topics, turn) == (result is some(first) and first <= turn)
  }

  var latest = 0
  for at, id in topics {
    invariant every turn in 0..=future.upcoming.size {
      (latest <= turn) == every i in 0..at { future.reaches(topics[i], turn) }
    }

    latest = max(latest, try soonest.get(id))
  }

  latest
}

// The first turn by which all of these topics can be established, if they can.
pub fn Forecast.soonest_for(self, topics: [Id]) -> Turn? {
  claim (result is not none) == @future.reaches_all(topics, @future.upcoming.size)
  claim (result == 0) == @future.reaches_all(topics, 0)

  latest_of(@soonest, topics, @future)
}

pub fn Forecast.can_establish(self, topics: [Id]) -> Bool { @soonest_for(topics) is not none }

// The remaining witnesses who can be asked about this topic, in order.
pub fn Forecast.witnesses_left(self, topic: Id) -> List<Id> {
  @turns[topic].map(turn => @upcoming[turn])
}

// The last turn in which each topic can be established without losing any of the goals, for the
// goals and their preliminaries. So a preliminary can be due before its own last witness comes.
// This leaves out what's established already. Each goal has to be one that can be established.
pub fn Forecast.deadlines(self, evidence: Evidence, goals: [Id]) -> Map<Id, Turn> {
  proved require identical(@future.evidence, evidence)
  proved require @future.reaches_all(goals, @future.upcoming.size)

  // A topic is due now just when a goal would be lost without it.
  claim every topic in evidence.outline.topics {
    evidence.is_admitted(topic.id)
      or ((result.get(topic.id) == 0) == not @future.skipping(topic.id).can_reach(goals)
        and result.has(topic.id)
          == any goal in goals { supply.leads_to(evidence.outline, topic.id, goal) })
  } by {
    supply.deadlines_are_exact(@future, goals, result, topic)
  }

  claim supply.covers(evidence, goals, result) and @future.keeps_to(result)
  claim every id, turn in result {
    0 <= turn <= @future.upcoming.size and @future.is_due(goals, id, turn)
  }

  spec topics = evidence.outline.topics
  var limits = Map<Id, Turn>(), deadlines = Map<Id, Turn>()
  for at, id in goals {
    invariant every other: Id { limits.has(other) == goals[..at].has(other) }
    invariant every _, limit in limits { limit == @upcoming.size }

    limits[id] = @upcoming.size
  }

  for at, topic in reverse evidence.outline.topics {
    invariant every id, turn in limits {
      0 <= turn <= @upcoming.size and @future.is_due(goals, id, turn)
    }

    invariant every id, turn in deadlines {
      0 <= turn <= @upcoming.size and @future.is_due(goals, id, turn)
    }

    invariant every id, _ in deadlines {
      any i in at..topics.size { topics[i].id == id }
    }

    invariant every id: Id {
      limits.has(id)
        == (goals.has(id) or any i in at..topics.size {
          deadlines.has(topics[i].id) and topics[i].preliminaries.has(id)
        })
    }

    invariant every i in at..topics.size {
      deadlines.has(topics[i].id)
        == (limits.has(topics[i].id) and not evidence.established.has(topics[i].id))
    }

    invariant every i in at..topics.size {
      if deadlines.get(topics[i].id) is some(turn) {
        (limits.get(topics[i].id) is some(limit) and turn <= limit)
          and (evidence.is_admitted(topics[i].id) or @future.may_ask(topics[i], turn))
          and every id in topics[i].preliminaries {
            limits.get(id) is some(earlier) and earlier <= turn
          }
      }
    }

    limit = limits.get(topic.id) else continue
    if evidence.established.has(topic.id) { continue }

    deadline = @deadline(evidence, topic, limit, proof_only(goals))
    deadlines[topic.id] = deadline
    bring_forward(edit limits, topic.preliminaries, deadline)
  }

  deadlines
}

// The last turn until `limit` in which this topic can be established.
fn Forecast.deadline(
  self,
  evidence: Evidence,
  topic: Topic,
  limit: Turn,
  goals: ProofOnly<List<Id>>,
) -> Turn {
  proved require identical(@future.evidence, evidence) and evidence.outline.topics.has(topic)
  proved require @future.reaches_all(goals, @future.upcoming.size)
  proved require 0 <= limit and @future.is_due(goals, topic.id, limit)
  claim 0 <= result <= limit and (evidence.is_admitted(topic.id) or @future.may_ask(topic, result))
  claim @future.is_due(goals, topic.id, result)
      and every id in topic.preliminaries { @future.is_due(goals, id, result) } by {
    supply.due_step(@future, goals, topic, limit, result)
  }

  if evidence.is_admitted(topic.id) { return limit }

  // This shows that the panic is never reached.
  prove @turns[topic.id].any(turn => turn <= limit) by {
    prove @future.skipping(none).reaches(topic.id, limit)
    supply.reaches_step(@future, topic, limit)
  }

  @turns[topic.id].last_where(turn => turn <= limit) else panic("each goal can be established")
}

fn bring_forward(edit limits: Map<Id, Turn>, ids: [Id], deadline: Turn) {
  claim every id: Id {
    if ids.has(id) {
      limits.get(id) == min(deadline, (old limits).get(id) else deadline)
    } else {
      limits.get(id) == (old limits).get(id)
    }
  }

  for id in ids { limits[id] = min(deadline, limits.get(id) else deadline) }
}
