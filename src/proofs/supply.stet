// Lemmas about what the remaining witnesses can supply.
part of supply

// The definition of `reaches`, for a topic that's in hand.
pub proof fn reaches_step(future: Future, topic: Topic, turn: Int) {
  require future.evidence.outline.topics.has(topic)
  claim future.reaches(topic.id, turn)
    == if was_admitted(future.evidence.answers, topic.id) {
      future.reaches_all(topic.preliminaries, turn)
    } else {
      any asked in 0..=turn {
        future.may_ask(topic, asked) and future.reaches_all(topic.preliminaries, asked)
      }
    }
}

pub proof fn stays_reached(future: Future, id: Id, turn: Int, later: Int) {
  decreases position(future.evidence.outline.topics, id)
  require future.reaches(id, turn) and turn <= later
  claim future.reaches(id, later)

  topic = future.evidence.outline.topics[position(future.evidence.outline.topics, id)]
  if was_admitted(future.evidence.answers, id) {
    prove every needed in topic.preliminaries { future.reaches(needed, later) } by {
      stays_reached(future, needed, turn, later)
    }
  }
}

pub proof fn established_is_reached(future: Future, id: Id, turn: Int) {
  decreases position(future.evidence.outline.topics, id)
  require future.evidence.established.has(id)
  claim future.reaches(id, turn)

  topic = future.evidence.outline.topics[position(future.evidence.outline.topics, id)]
  prove every needed in topic.preliminaries { future.reaches(needed, turn) } by {
    established_is_reached(future, needed, turn)
  }
}

proof fn reached_after_preliminaries(future: Future, topic: Topic, turn: Int) {
  require future.evidence.outline.topics.has(topic) and future.reaches(topic.id, turn)
  claim future.reaches_all(topic.preliminaries, turn)

  prove every asked in 0..=turn {
    every id in topic.preliminaries {
      if future.reaches(id, asked) { future.reaches(id, turn) }
    }
  } by {
    stays_reached(future, id, asked, turn)
  }
}

// It does no harm to put a question off until the last turn in which it can be asked.
proof fn reached_by_last_turn(
  future: Future,
  skipped: Id?,
  topic: Topic,
  limit: Int,
  deadline: Int,
) {
  require future.skipped is none and future.evidence.outline.topics.has(topic)
  require future.skipping(skipped).reaches(topic.id, limit)
  require if was_admitted(future.evidence.answers, topic.id) {
    deadline == limit
  } else {
    every turn in 0..=limit { not future.may_ask(topic, turn) or turn <= deadline }
  }

  claim future.skipping(skipped).reaches(topic.id, deadline)
  claim future.skipping(skipped).reaches_all(topic.preliminaries, deadline)

  reached_after_preliminaries(future.skipping(skipped), topic, deadline)
}

// ## Chains of preliminaries

pub proof fn goal_needs_all_that_leads_to_it(evidence: Evidence, id: Id, goal: Id) {
  decreases evidence.outline.topics.size - position(evidence.outline.topics, id)
  require leads_to(evidence.outline, id, goal) and not evidence.established.has(id)
  claim not evidence.established.has(goal)

  prove every topic in evidence.outline.topics {
    if topic.preliminaries.has(id) and leads_to(evidence.outline, topic.id, goal) {
      not evidence.established.has(goal)
    }
  } by {
    goal_needs_all_that_leads_to_it(evidence, topic.id, goal)
  }
}

proof fn chain_goes_on(outline: Outline, id: Id, needed: Id, topic: Topic) {
  decreases outline.topics.size - position(outline.topics, id)
  require outline.topics.has(topic)
    and topic.preliminaries.has(needed)
    and leads_to(outline, id, needed)
  claim leads_to(outline, id, topic.id)

  prove every next in outline.topics {
    if next.preliminaries.has(id) and leads_to(outline, next.id, needed) {
      leads_to(outline, next.id, topic.id)
    }
  } by {
    chain_goes_on(outline, next.id, needed, topic)
  }
}

pub proof fn only_what_leads_to_a_goal_matters(a: Evidence, b: Evidence, changed: Id, goal: Id) {
  decreases position(a.outline.topics, goal)
  require a.outline == b.outline and not leads_to(a.outline, changed, goal)
  require every id: Id {
    id == changed or was_admitted(a.answers, id) == was_admitted(b.answers, id)
  }

  claim a.established.has(goal) == b.established.has(goal)

  if a.outline.topics.get(position(a.outline.topics, goal)) is some(topic) {
    prove every id in topic.preliminaries { not leads_to(a.outline, changed, id) } by {
      if leads_to(a.outline, changed, id) { chain_goes_on(a.outline, changed, id, topic) }
    }

    prove every id in topic.preliminaries { a.established.has(id) == b.established.has(id) } by {
      only_what_leads_to_a_goal_matters(a, b, changed, id)
    }
  }
}

// ## Deadlines

// Whichever question is skipped, the goals are only reached if this topic is reached by that turn.
pub spec fn Future.is_due(self, goals: [Id], id: Id, turn: Int) -> Bool {
  every skipped: Id? {
    if @skipping(skipped).reaches_all(goals, @upcoming.size) {
      @skipping(skipped).reaches(id, turn)
    }
  }
}

// A topic that's due by `limit` is due by the last turn until then in which it can be asked, and so
// are its preliminaries.
pub proof fn due_step(future: Future, goals: [Id], topic: Topic, limit: Int, deadline: Int) {
  require future.skipped is none and future.evidence.outline.topics.has(topic)
  require future.is_due(goals, topic.id, limit)
  require if was_admitted(future.evidence.answers, topic.id) {
    deadline == limit
  } else {
    every turn in 0..=limit { not future.may_ask(topic, turn) or turn <= deadline }
  }

  claim future.is_due(goals, topic.id, deadline)
  claim every id in topic.preliminaries { future.is_due(goals, id, deadline) }

  prove every skipped: Id? {
    if future.skipping(skipped).reaches(topic.id, limit) {
      future.skipping(skipped).reaches(topic.id, deadline)
        and future.skipping(skipped).reaches_all(topic.preliminaries, deadline)
    }
  } by {
    reached_by_last_turn(future, skipped, topic, limit, deadline)
  }
}

// Each topic that has a turn can be asked in it, and its preliminaries come no later.
pub spec fn Future.keeps_to(self, schedule: Map<Id, Int>) -> Bool {
  every topic in @evidence.outline.topics {
    if schedule.get(topic.id) is some(turn) {
      (was_admitted(@evidence.answers, topic.id) or @may_ask(topic, turn))
        and every id in topic.preliminaries {
          @evidence.established.has(id) or (schedule.get(id) is some(earlier) and earlier <= turn)
        }
    }
  }
}

pub proof fn scheduled_is_reached(future: Future, schedule: Map<Id, Int>, id: Id, turn: Int) {
  decreases position(future.evidence.outline.topics, id)
  require future.keeps_to(schedule)
  require any topic in future.evidence.outline.topics { topic.id == id }
  require future.evidence.established.has(id) or (schedule.get(id) is some(due) and due <= turn)
  claim future.reaches(id, turn)

  if future.evidence.established.has(id) {
    established_is_reached(future, id, turn)
  } else {
    topic = future.evidence.outline.topics[position(future.evidence.outline.topics, id)]
    prove every needed in topic.preliminaries { future.reaches(needed, schedule[id]) } by {
      scheduled_is_reached(future, schedule, needed, schedule[id])
    }

    stays_reached(future, id, schedule[id], turn)
  }
}

// The schedule has just the goals and their preliminaries, apart from what's established.
pub spec fn covers(evidence: Evidence, goals: [Id], schedule: Map<Id, Int>) -> Bool {
  every topic in evidence.outline.topics {
    schedule.has(topic.id)
      == (not evidence.established.has(topic.id)
        and (goals.has(topic.id) or any later in evidence.outline.topics {
          schedule.has(later.id) and later.preliminaries.has(topic.id)
        }))
  }
}

pub proof fn covered_leads_to_a_goal(
  evidence: Evidence,
  goals: [Id],
  schedule: Map<Id, Int>,
  topic: Topic,
) {
  decreases evidence.outline.topics.size - position(evidence.outline.topics, topic.id)
  require covers(evidence, goals, schedule) and evidence.outline.topics.has(topic)
  require not evidence.established.has(topic.id)
  claim schedule.has(topic.id) == any goal in goals { leads_to(evidence.outline, topic.id, goal) }

  prove every later in evidence.outline.topics {
    if later.preliminaries.has(topic.id) {
      schedule.has(later.id) == any goal in goals { leads_to(evidence.outline, later.id, goal) }
    }
  } by {
    covered_leads_to_a_goal(evidence, goals, schedule, later)
  }
}

// A topic is due in turn 0 just when skipping it loses a goal. If it isn't, the deadlines
// themselves are a way to reach every goal without it.
pub proof fn deadlines_are_exact(
  future: Future,
  goals: [Id],
  deadlines: Map<Id, Int>,
  topic: Topic,
) {
  require future.skipped is none and future.can_reach(goals)
  require covers(future.evidence, goals, deadlines) and future.keeps_to(deadlines)
  require every id, turn in deadlines {
    0 <= turn <= future.upcoming.size and future.is_due(goals, id, turn)
  }

  require future.evidence.outline.topics.has(topic)
    and not was_admitted(future.evidence.answers, topic.id)
  claim (deadlines.get(topic.id) == 0) == not future.skipping(topic.id).can_reach(goals)
  claim deadlines.has(topic.id)
    == any goal in goals { leads_to(future.evidence.outline, topic.id, goal) }

  covered_leads_to_a_goal(future.evidence, goals, deadlines, topic)
  without = future.skipping(topic.id)
  if deadlines.get(topic.id) == 0 {
    reaches_step(without, topic, 0)
  } else {
    prove without.keeps_to(deadlines)
    prove every goal in goals { without.reaches(goal, future.upcoming.size) } by {
      scheduled_is_reached(without, deadlines, goal, future.upcoming.size)
    }
  }
}

// ## Leaving

// The last turn until `turn` in which the topic can be asked, or -1.
spec fn Future.last_turn(self, topic: Topic, turn: Int) -> Int {
  decreases max(turn + 1, 0)
  claim result == -1 or (result <= turn and @may_ask(topic, result))
  claim every later in result + 1..=turn { not @may_ask(topic, later) }

  if turn < 0 { -1 } else if @may_ask(topic, turn) { turn } else { @last_turn(topic, turn - 1) }
}

spec fn Future.survives_any_skip(self, id: Id, turn: Int) -> Bool {
  @reaches(id, turn) and every topic in @evidence.outline.topics {
    not @can_ask_now(topic) or @skipping(topic.id).reaches(id, turn)
  }
}

// Questions that can each wait can all wait at once.
pub proof fn all_can_wait(future: Future, id: Id, turn: Int) {
  decreases position(future.evidence.outline.topics, id)
  require future.skipped is none and turn >= 0 and future.survives_any_skip(id, turn)
  claim future.without_first().reaches(id, turn - 1)
  claim turn > 0 or future.evidence.established.has(id)

  topic = future.evidence.outline.topics[position(future.evidence.outline.topics, id)]
  asked = if was_admitted(future.evidence.answers, id) {
    turn
  } else {
    future.last_turn(topic, turn)
  }

  reaches_step(future, topic, turn)
  reached_by_last_turn(future, future.skipped, topic, turn, asked)
  prove every other in future.evidence.outline.topics {
    if future.can_ask_now(other) {
      future.skipping(other.id).reaches_all(topic.preliminaries, asked)
    }
  } by {
    reached_by_last_turn(future, other.id, topic, turn, asked)
  }

  prove every needed in topic.preliminaries {
    future.without_first().reaches(needed, asked - 1)
      and (asked > 0 or future.evidence.established.has(needed))
  } by {
    all_can_wait(future, needed, asked)
  }

  reaches_step(future.skipping(id), topic, turn)
  prove was_admitted(future.evidence.answers, id)
    or future.without_first().may_ask(topic, asked - 1)
  reaches_step(future.without_first(), topic, turn - 1)
}

// A goal that this witness can establish has a question that can be put to them now.
proof fn has_first_question(future: Future, id: Id, goal: Id) {
  decreases position(future.evidence.outline.topics, id)
  require future.reaches(id, 0) and not future.evidence.established.has(id)
  require leads_to(future.evidence.outline, id, goal)
  claim any topic in future.evidence.outline.topics {
    future.can_ask_now(topic) and leads_to(future.evidence.outline, topic.id, goal)
  }

  topic = future.evidence.outline.topics[position(future.evidence.outline.topics, id)]
  if topic.preliminaries.first_where(each => not future.evidence.established.has(each))
      is some(needed) {
    has_first_question(future, needed, goal)
  }
}

// With no precaution to take, a fallback is still there once this witness has left.
pub proof fn fallback_can_wait(future: Future, asserted: Claim, main: Int, line: Line) {
  require future.skipped is none and future.evidence.outline.claims.has(asserted)
  require future.is_main_line(asserted, main)
  require asserted.lines.has(line) and line != asserted.lines[main] and future.can_reach(line)
  require every topic in future.evidence.outline.topics {
    if future.can_ask_now(topic) { not future.is_precaution(asserted.is_required, topic.id) }
  }

  claim future.without_first().can_reach(line)

  rest = future.without_first()
  if not future.reaches_all(asserted.lines[main], 0) {
    prove every id in line { future.is_fallback_goal(asserted.is_required, id) }
    prove every id in line { rest.reaches(id, rest.upcoming.size) } by {
      all_can_wait(future, id, future.upcoming.size)
    }
  } else if future.is_pressing_line(asserted, main) {
    goal =
      asserted.lines[main].first_where(id => not future.evidence.established.has(id)) else return
    prove future.is_pressing_goal(asserted.is_required, goal)
    has_first_question(future, goal, goal)
  }
}
