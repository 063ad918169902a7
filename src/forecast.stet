// What can still be established, and how soon, if the remaining witnesses come in the outline's
// order and admit all that they're asked.
import ./evidence { Evidence }
import ./hearing { Hearing }
import ./outline { Id }

// A place in the order of the remaining witnesses. Turn 0 is the one in the box, or else the next
// to be called.
pub type Turn = Int

pub type Forecast {
  upcoming: List<Id>,            // the witness for each turn
  turns: Map<Text, List<Turn>>,  // the turns in which each topic can be asked, in order
  soonest: Map<Text, Turn>,      // This leaves out the topics that can't be established.
}

pub fn Forecast.new(evidence: Evidence, hearing: Hearing) -> Forecast {
  upcoming = hearing.upcoming(evidence.outline)
  var turn_of = Map<Text, Turn>()
  for turn, witness in upcoming { turn_of[witness] = turn }

  var forecast = Forecast { upcoming, turns: Map(), soonest: Map() }
  for topic in evidence.outline.topics {
    is_admitted = evidence.is_admitted(topic.id)
    unasked = topic.witnesses.filter(
      witness => not is_admitted and evidence.mark(witness, topic.id) is none
    )
    turns = unasked.filter_map(witness => turn_of.get(witness)).sorted()
    forecast.turns[topic.id] = turns

    // A witness who leaves before the preliminaries can be established is no use for this topic.
    ready = forecast.soonest_for(topic.preliminaries) else continue
    soonest = if is_admitted {
      ready
    } else {
      turns.first_where(turn => turn >= ready) else continue
    }

    forecast.soonest[topic.id] = soonest
  }

  forecast
}

// The first turn by which all of these topics can be established, if they can.
pub fn Forecast.soonest_for(self, topics: [Id]) -> Turn? {
  var latest = 0
  for id in topics { latest = max(latest, try @soonest.get(id)) }
  latest
}

pub fn Forecast.can_establish(self, topics: [Id]) -> Bool { @soonest_for(topics) is not none }

// The remaining witnesses who can be asked about this topic, in order.
pub fn Forecast.witnesses_left(self, topic: Id) -> List<Id> {
  @turns[topic].map(turn => @upcoming[turn])
}

// The last turn in which each topic can be established without losing any of the goals, for the
// goals and their preliminaries. So a preliminary can be due before its own last witness comes.
// This leaves out what's established already. Each goal has to be one that can be established.
pub fn Forecast.deadlines(self, evidence: Evidence, goals: [Id]) -> Map<Text, Turn> {
  var limits = Map<Text, Turn>(), deadlines = Map<Text, Turn>()
  for id in goals { limits[id] = @upcoming.size }

  for topic in reverse evidence.outline.topics {
    limit = limits.get(topic.id) else continue
    if evidence.established.has(topic.id) { continue }

    deadline = if evidence.is_admitted(topic.id) {
      limit
    } else {
      @turns[topic.id].last_where(turn => turn <= limit) else panic("each goal can be established")
    }

    deadlines[topic.id] = deadline
    for id in topic.preliminaries { limits[id] = min(deadline, limits.get(id) else deadline) }
  }

  deadlines
}
