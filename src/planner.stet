// Which topics are worth putting to the current witness, and why.
import ./evidence { Evidence }
import ./forecast { Forecast, Turn }
import ./outline { Id }

// Why a topic is worth asking, with the most pressing first. A last chance is a topic that no later
// witness can supply in time. A precaution is a last chance on a fallback line, which is taken
// because the line ahead of it has to wait for a later witness, who may let it down.
pub table Reason       | is_last_chance: Bool {
  required_last_chance | true
  required_precaution  | true
  optional_last_chance | true
  optional_precaution  | true
  required             | false
  optional             | false
}

// The deadlines of the topics on some claims' lines. A claim's main line is its first that isn't
// blocked.
data Deadlines { main: Map<Text, Turn>, fallback: Map<Text, Turn> }

fn Deadlines.new(evidence: Evidence, forecast: Forecast, is_required: Bool) -> Deadlines {
  var main = List<Id>(), fallback = List<Id>()
  for each in evidence.outline.claims {
    if each.is_required != is_required or evidence.establishes(each) { continue }

    lines = each.lines.filter(line => forecast.can_establish(line))
    main_line = lines.first() else continue
    main.extend(main_line)

    // If this witness can settle the main line, their answers will show whether a fallback is
    // needed.
    if forecast.soonest_for(main_line) != 0 {
      for line in lines[1..] { fallback.extend(line) }
    }
  }

  Deadlines {
    main: forecast.deadlines(evidence, main),
    fallback: forecast.deadlines(evidence, fallback),
  }
}

pub type Plan { required: Deadlines, optional: Deadlines }

pub fn Plan.new(evidence: Evidence, forecast: Forecast) -> Plan {
  Plan {
    required: Deadlines(evidence, forecast, is_required: true),
    optional: Deadlines(evidence, forecast, is_required: false),
  }
}

// The most pressing reason to establish this topic now, or none if it's needless.
pub fn Plan.reason(self, topic: Id) -> Reason? {
  Reason.all.first_where(reason => match reason {
    :required_last_chance => @required.main.get(topic) == 0
    :required_precaution => @required.fallback.get(topic) == 0
    :optional_last_chance => @optional.main.get(topic) == 0
    :optional_precaution => @optional.fallback.get(topic) == 0
    :required => @required.main.has(topic)
    :optional => @optional.main.has(topic)
  })
}
