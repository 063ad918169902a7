// Which topics are worth putting to the current witness, and why. Nothing here looks at minutes.
import ./evidence { Evidence }
import ./forecast { Forecast, Turn }
import ./outline { Claim, Id }
import ./supply { Future }

// Why a topic is worth asking, in the order that they're prompted. A last chance is a topic that no
// later witness can supply soon enough. A precaution is taken when a fallback would leave with this
// witness, since a later one may let down the line ahead of it. If this witness can settle that
// line, they're asked to, and otherwise they're asked the fallback. Last chances and precautions
// are both urgent: they can't be left to a later witness.
//
// A time fallback has none of the other reasons, but is in the plan for this witness. The prompt
// adds those.
pub table Reason       | is_urgent: Bool {
  required_last_chance | true
  required_precaution  | true
  optional_last_chance | true
  optional_precaution  | true
  time_fallback        | false
  required             | false
  optional             | false
}

// The deadlines of the topics on some claims' lines. A claim's main line is its first that isn't
// blocked. It's pressing if this witness can settle it, and a fallback would leave with them.
data Deadlines { main: Map<Id, Turn>, pressing: Map<Id, Turn>, fallback: Map<Id, Turn> }

spec fn Deadlines.are_right(self, future: Future, is_required: Bool) -> Bool {
  every topic in future.evidence.outline.topics {
    future.evidence.is_admitted(topic.id)
      or ((@main.get(topic.id) == 0) == future.is_last_chance(is_required, topic.id)
        and (@fallback.get(topic.id) == 0) == future.keeps_fallback(is_required, topic.id)
        and @pressing.has(topic.id) == future.serves_pressing_line(is_required, topic.id)
        and @main.has(topic.id) == future.serves_main_line(is_required, topic.id))
  }
}

fn Deadlines.is_precaution(self, topic: Id) -> Bool {
  @fallback.get(topic) == 0 or @pressing.has(topic)
}

// `later` is the forecast if this witness leaves now.
fn Deadlines.new(
  evidence: Evidence,
  forecast: Forecast,
  later: Forecast,
  is_required: Bool,
) -> Deadlines {
  proved require identical(forecast.future.evidence, evidence)
  proved require identical(later.future, forecast.future.without_first())
  claim result.are_right(forecast.future, is_required)

  spec future = forecast.future
  spec claims = evidence.outline.claims
  var main = List<Id>(), pressing = List<Id>(), fallback = List<Id>()
  for done, each in evidence.outline.claims {
    invariant every id: Id {
      main.has(id) == any i in 0..done {
        claims[i].is_required == is_required and future.has_on_main_line(claims[i], id)
      }
    }

    invariant every id: Id {
      fallback.has(id) == any i in 0..done {
        claims[i].is_required == is_required and future.has_on_open_fallback(claims[i], id)
      }
    }

    invariant every id: Id {
      pressing.has(id) == any i in 0..done {
        claims[i].is_required == is_required and future.has_on_pressing_line(claims[i], id)
      }
    }

    if each.is_required == is_required {
      add_goals(evidence, forecast, later, each, edit main, edit pressing, edit fallback)
    }
  }

  prove every id: Id { main.has(id) == future.is_main_goal(is_required, id) }
  prove every id: Id { fallback.has(id) == future.is_fallback_goal(is_required, id) }
  prove every id: Id { pressing.has(id) == future.is_pressing_goal(is_required, id) }
  prove future.can_reach(main) and future.can_reach(pressing) and future.can_reach(fallback)
  prove every id: Id {
    future.is_last_chance(is_required, id) == not future.skipping(id).can_reach(main)
  }

  prove every id: Id {
    future.keeps_fallback(is_required, id) == not future.skipping(id).can_reach(fallback)
  }

  Deadlines {
    main: forecast.deadlines(evidence, main),
    pressing: forecast.deadlines(evidence, pressing),
    fallback: forecast.deadlines(evidence, fallback),
  }
}

fn add_goals(
  evidence: Evidence,
  forecast: Forecast,
  later: Forecast,
  asserted: Claim,
  edit main: List<Id>,
  edit pressing: List<Id>,
  edit fallback: List<Id>,
) {
  proved require identical(forecast.future.evidence, evidence)
  proved require identical(later.future, forecast.future.without_first())
  claim every id: Id {
    main.has(id) == ((old main).has(id) or forecast.future.has_on_main_line(asserted, id))
  }

  claim every id: Id {
    fallback.has(id)
      == ((old fallback).has(id) or forecast.future.has_on_open_fallback(asserted, id))
  }

  claim every id: Id {
    pressing.has(id)
      == ((old pressing).has(id) or forecast.future.has_on_pressing_line(asserted, id))
  }

  if evidence.establishes(asserted) { return }
  first = asserted.lines.find_where(line => forecast.can_establish(line)) else return
  main.extend(asserted.lines[first])

  // If this witness can settle the main line, their answers will show whether a fallback is needed.
  if forecast.soonest_for(asserted.lines[first]) == 0 {
    if asserted.lines[first + 1..].any(
      line => forecast.can_establish(line) and not later.can_establish(line)
    ) {
      pressing.extend(asserted.lines[first])
    }

    return
  }

  for at in first + 1..asserted.lines.size {
    invariant every id: Id {
      fallback.has(id)
        == ((old fallback).has(id) or any i in first + 1..at {
          forecast.future.can_reach(asserted.lines[i]) and asserted.lines[i].has(id)
        })
    }

    if forecast.can_establish(asserted.lines[at]) { fallback.extend(asserted.lines[at]) }
  }
}

// Each topic's reason, as the trial stands.
pub type Reasons {
  pub readonly future: ProofOnly<Future>,
  required: Deadlines,
  optional: Deadlines,
}
  claim @required.are_right(@future, is_required: true)
  claim @optional.are_right(@future, is_required: false)

pub fn Reasons.new(evidence: Evidence, forecast: Forecast) -> Reasons {
  proved require identical(forecast.future.evidence, evidence)
  claim identical(result.future, forecast.future)

  later = forecast.without_first(evidence)
  Reasons {
    future: forecast.future,
    required: Deadlines(evidence, forecast, later, is_required: true),
    optional: Deadlines(evidence, forecast, later, is_required: false),
  }
}

// What README.md says of each reason.
pub spec fn reason_for(future: Future, id: Id) -> Reason? {
  if future.is_last_chance(is_required: true, id: id) { return :required_last_chance }
  if future.is_precaution(is_required: true, id: id) { return :required_precaution }
  if future.is_last_chance(is_required: false, id: id) { return :optional_last_chance }
  if future.is_precaution(is_required: false, id: id) { return :optional_precaution }
  if future.serves_main_line(is_required: true, id: id) { return :required }
  if future.serves_main_line(is_required: false, id: id) { :optional } else { none }
}

// The first reason to establish this topic now, or none if it's needless.
pub fn Reasons.of_topic(self, topic: Id) -> Reason? {
  proved require any each in @future.evidence.outline.topics { each.id == topic }
  proved require not @future.evidence.is_admitted(topic)
  claim result == reason_for(@future, topic)

  Reason.all.first_where(reason => match reason {
    :required_last_chance => @required.main.get(topic) == 0
    :required_precaution => @required.is_precaution(topic)
    :optional_last_chance => @optional.main.get(topic) == 0
    :optional_precaution => @optional.is_precaution(topic)
    :time_fallback => false
    :required => @required.main.has(topic)
    :optional => @optional.main.has(topic)
  })
}
