// What the remaining witnesses can supply, in the terms of the spec. Nothing here runs: it's what
// forecast.stet and reasons.stet are proved against, so it mustn't share their code.
part proofs/supply

import ./evidence { Evidence, was_admitted }
import ./outline { Claim, Id, Line, Outline, position, Topic }

// The rest of a trial, in which the `upcoming` witnesses each take one turn, counted from 0, and
// admit all that they're asked. The first of them isn't asked about `skipped`.
pub data Future { evidence: Evidence, upcoming: List<Id>, skipped: Id? = none }

pub spec fn Future.skipping(self, id: Id?) -> Future { Future { ..self, skipped: id } }

// The trial if the first witness leaves now.
pub spec fn Future.without_first(self) -> Future {
  Future { evidence: @evidence, upcoming: if @upcoming.is_empty() { [] } else { @upcoming[1..] } }
}

pub spec fn Future.may_ask(self, topic: Topic, turn: Int) -> Bool {
  0 <= turn < @upcoming.size
    and topic.witnesses.has(@upcoming[turn])
    and not @evidence.counts_as_asked(@upcoming[turn], topic)
    and not was_admitted(@evidence.answers, topic.id)
    and not (turn == 0 and @skipped == topic.id)
}

pub spec fn Future.can_ask_now(self, topic: Topic) -> Bool {
  @may_ask(topic, turn: 0) and every id in topic.preliminaries { @evidence.established.has(id) }
}

// Whether this topic is established by the end of that turn.
pub spec fn Future.reaches(self, id: Id, turn: Int) -> Bool {
  decreases position(@evidence.outline.topics, id)

  topic = @evidence.outline.topics.get(position(@evidence.outline.topics, id)) else return false
  if was_admitted(@evidence.answers, id) {
    every needed in topic.preliminaries { @reaches(needed, turn) }
  } else {
    any asked in 0..=turn {
      @may_ask(topic, asked) and every needed in topic.preliminaries { @reaches(needed, asked) }
    }
  }
}

pub spec fn Future.reaches_all(self, ids: [Id], turn: Int) -> Bool {
  every id in ids { @reaches(id, turn) }
}

pub spec fn Future.can_reach(self, ids: [Id]) -> Bool { @reaches_all(ids, @upcoming.size) }

// Whether the goal is this topic, or rests on it through a chain of preliminaries.
pub spec fn leads_to(outline: Outline, id: Id, goal: Id) -> Bool {
  decreases outline.topics.size - position(outline.topics, id)

  id == goal or any topic in outline.topics {
    topic.preliminaries.has(id) and leads_to(outline, topic.id, goal)
  }
}

// ## Claims and their lines

// A claim that isn't established has one main line, which is its first that isn't blocked.
pub spec fn Future.is_main_line(self, asserted: Claim, at: Int) -> Bool {
  0 <= at < asserted.lines.size
    and not @evidence.establishes(asserted)
    and @can_reach(asserted.lines[at])
    and every earlier in 0..at { not @can_reach(asserted.lines[earlier]) }
}

// Its other lines that aren't blocked are kept open, unless this witness can settle the main line.
pub spec fn Future.is_open_fallback(self, asserted: Claim, at: Int) -> Bool {
  0 <= at < asserted.lines.size and @can_reach(asserted.lines[at]) and any main in 0..at {
    @is_main_line(asserted, main) and not @reaches_all(asserted.lines[main], 0)
  }
}

// If they can, they should do so now when a fallback would be lost once they'd left.
pub spec fn Future.is_pressing_line(self, asserted: Claim, at: Int) -> Bool {
  @is_main_line(asserted, at)
    and @reaches_all(asserted.lines[at], 0)
    and any later in at + 1..asserted.lines.size {
      @can_reach(asserted.lines[later]) and not @without_first().can_reach(asserted.lines[later])
    }
}

pub spec fn Future.has_on_main_line(self, asserted: Claim, id: Id) -> Bool {
  any at, line in asserted.lines { @is_main_line(asserted, at) and line.has(id) }
}

pub spec fn Future.has_on_open_fallback(self, asserted: Claim, id: Id) -> Bool {
  any at, line in asserted.lines { @is_open_fallback(asserted, at) and line.has(id) }
}

pub spec fn Future.has_on_pressing_line(self, asserted: Claim, id: Id) -> Bool {
  any at, line in asserted.lines { @is_pressing_line(asserted, at) and line.has(id) }
}

pub spec fn Future.is_main_goal(self, is_required: Bool, id: Id) -> Bool {
  opaque
  any each in @evidence.outline.claims {
    each.is_required == is_required and @has_on_main_line(each, id)
  }
}

pub spec fn Future.is_fallback_goal(self, is_required: Bool, id: Id) -> Bool {
  opaque
  any each in @evidence.outline.claims {
    each.is_required == is_required and @has_on_open_fallback(each, id)
  }
}

pub spec fn Future.is_pressing_goal(self, is_required: Bool, id: Id) -> Bool {
  opaque
  any each in @evidence.outline.claims {
    each.is_required == is_required and @has_on_pressing_line(each, id)
  }
}

// A main line would be lost if this witness weren't asked about this topic.
pub spec fn Future.is_last_chance(self, is_required: Bool, id: Id) -> Bool {
  any goal: Id {
    @is_main_goal(is_required, goal) and not @skipping(id).reaches(goal, @upcoming.size)
  }
}

// An open fallback would be.
pub spec fn Future.keeps_fallback(self, is_required: Bool, id: Id) -> Bool {
  any goal: Id {
    @is_fallback_goal(is_required, goal) and not @skipping(id).reaches(goal, @upcoming.size)
  }
}

pub spec fn Future.serves_pressing_line(self, is_required: Bool, id: Id) -> Bool {
  any goal: Id {
    @is_pressing_goal(is_required, goal) and leads_to(@evidence.outline, id, goal)
  }
}

pub spec fn Future.is_precaution(self, is_required: Bool, id: Id) -> Bool {
  @keeps_fallback(is_required, id) or @serves_pressing_line(is_required, id)
}

pub spec fn Future.serves_main_line(self, is_required: Bool, id: Id) -> Bool {
  any goal: Id {
    @is_main_goal(is_required, goal) and leads_to(@evidence.outline, id, goal)
  }
}
