// Lays work out over the remaining witnesses' time. One prompt can try 15,000 layouts, so a topic
// is known here by its place in the outline, and a witness by their turn, which fits in a byte.
import ./evidence { Evidence }
import ./forecast { Forecast }
import ./outline { Id }

const unneeded: u8 = 255

// Some topics that are still to be asked. `due` has the turn at which each of the outline's topics
// is due, or `unneeded` if it's no part of this work.
pub type Work { due: List<u8> }

// The more that rests on a topic, the sooner it's due. So in two pieces of work together, it's due
// at the sooner of its turns in each, and there's no need to go through the preliminaries again.
simd fn Work.add(edit self, other: Work) {
  require other.due.size == @due.size

  for at in 0..@due.size { @due[at] = min(@due[at], other.due[at]) }
}

pub fn Work.plus(self, other: Work) -> Work {
  var both = copy self
  both.add(other)
  both
}

// The soonest due first, and then in the outline's order. That puts a topic after all it rests on.
fn Work.in_order(self) -> List<Int> {
  var order = List<Int>()
  for at, turn in @due {
    if turn != unneeded { order.push(at) }
  }

  order.sort_by_int(at => @due[at])
  order
}

// The latest of the turns that this work has been given, among the first `given.size` topics.
simd fn Work.latest_turn(self, given: [u8]) -> u8 {
  due = @due[..given.size]
  var latest: u8 = 0
  for at in 0..given.size {
    turn = given[at]
    latest = max(latest, if due[at] == unneeded { 0 } else { turn })
  }

  latest
}

// `takers` has the turns of the witnesses who can take the topic, in order.
data Task { minutes: Int, is_admitted: Bool, preliminaries: List<Int>, takers: List<u8> }

// The work of a line that has just this topic, or none if some of it isn't due anywhere.
fn work_for(tasks: [Task], goal: Int, turn_count: u8) -> Work? {
  var limits = List.filled(tasks.size, unneeded), due = List.filled(tasks.size, unneeded)
  limits[goal] = turn_count
  for at, task in reverse tasks[..goal + 1] {
    if limits[at] == unneeded { continue }

    // A topic that's admitted is no work, but its preliminaries may still be.
    if not task.is_admitted {
      due[at] = try task.takers.last_where(turn => turn <= limits[at])
    }

    limit = min(limits[at], due[at])
    for needed in task.preliminaries { limits[needed] = min(limits[needed], limit) }
  }

  Work { due }
}

// All that there is to ask, and the time that there is to ask it in.
pub type Workload {
  times: List<Int>,  // for each turn
  places: Map<Id, Int>,
  tasks: List<Task>,
  works: List<Work?>,  // what `work_for` gives for each topic
}

pub fn Workload.new(evidence: Evidence, forecast: Forecast) -> Workload {
  times = forecast.upcoming.map(id => {
    witness = evidence.outline.witness(id) else panic("a remaining witness is in the outline")
    max(evidence.minutes_left(witness), 0)
  })

  var places = Map<Id, Int>(), tasks = List<Task>()
  for at, topic in evidence.outline.topics {
    places[topic.id] = at
    tasks.push(Task {
      minutes: topic.minutes,
      is_admitted: evidence.is_admitted(topic.id),
      preliminaries: topic.preliminaries.map(id => places[id]),
      takers: forecast.turns[topic.id]
        .filter(turn => times[turn] >= topic.minutes)
        .map(turn => u8(turn)),
    })
  }

  works = List.filled_by(tasks.size, at => work_for(tasks, at, u8(times.size)))
  Workload { times, places, tasks, works }
}

pub fn Workload.no_work(self) -> Work { Work { due: List.filled(@tasks.size, unneeded) } }

// None if some of the line's work isn't due anywhere. Then it can't fit, whatever is added to it.
pub fn Workload.work_of(self, line: [Id]) -> Work? {
  var work = @no_work()
  for id in line { work.add(try @works[@places[id]]) }

  work
}

pub fn Workload.minutes_of(self, work: Work) -> Int {
  work.in_order().sum(at => @tasks[at].minutes)
}

// `order` has the topics as they were given out, and `turns` says who got each, by its place.
// `spare` is the time that each witness has over.
pub type Layout { order: List<Int>, turns: List<u8>, pub readonly spare: List<Int> }

// None if the work doesn't fit.
pub fn Workload.lay_out(self, work: Work) -> Layout? {
  order = work.in_order()
  var turns = List.filled(@tasks.size, u8(0)), spare = copy @times
  for at in order {
    task = @tasks[at]
    some(rests_on) = @works[at] else panic("a topic is only in some work if its own is due")
    ready = rests_on.latest_turn(turns[..at])
    turn = try task.takers.first_where(each => each >= ready and spare[Int(each)] >= task.minutes)
    turns[at] = turn
    spare[Int(turn)] -= task.minutes
  }

  Layout { order, turns, spare }
}

// The places of the topics that this turn's witness gets, in the order that they were given out.
pub fn Layout.given_to(self, turn: Int) -> List<Int> { @order.filter(at => @turns[at] == turn) }
