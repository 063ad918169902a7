// Lays work out over the remaining witnesses' time. One prompt can try 15,000 layouts, so a topic
// is known here by its place in the outline and a witness by their turn, and the inner loops are
// ones that can be vectorized.
import ./evidence { Evidence }
import ./forecast { Forecast }
import ./outline { Id }

const unneeded: u8 = 255
const unaffordable = i32.max_value()

// A list of turns by topic is padded to whole vectors, since a loop is slow over what's left over.
fn padded(topic_count: Int) -> Int { topic_count.round_up(32) }

// Some topics that are still to be asked. `due` has the turn at which each of the outline's topics
// is due, or `unneeded` if it's no part of this work.
pub type Work { due: List<u8> }

fn Work.empty(topic_count: Int) -> Work { Work { due: List.filled(padded(topic_count), unneeded) } }

// The more that rests on a topic, the sooner it's due. So in two pieces of work together, it's due
// at the sooner of its turns in each, and there's no need to go through the preliminaries again.
simd fn Work.add(edit self, other: Work) {
  require other.due.size == @due.size

  for at in 0..@due.size { @due[at] = min(@due[at], other.due[at]) }
}

pub fn Work.plus(self, other: Work) -> Work {
  var both = copy self
  both.add(other)
  both
}

// The soonest due first, and then in the outline's order. That puts a topic after all it rests on.
fn Work.in_order(self) -> List<Int> {
  var order = List<Int>()
  for at, turn in @due {
    if turn != unneeded { order.push(at) }
  }

  order.sort_by_int(at => @due[at])
  order
}

// The latest of the turns that this work has been given, among the first `given.size` topics.
inline fn Work.latest_turn(self, given: [u8]) -> Int {
  due = @due[..given.size]
  var latest: u8 = 0
  for at in 0..given.size {
    turn = given[at]
    latest = max(latest, if due[at] == unneeded { 0 } else { turn })
  }

  latest
}

// `costs` has the topic's minutes for each turn whose witness can take it, and otherwise
// `unaffordable`.
data Task { minutes: Int, is_admitted: Bool, preliminaries: List<Int>, costs: List<i32> }

// The work of a line that has just this topic, or none if some of it isn't due anywhere.
fn work_for(tasks: [Task], goal: Int, turn_count: Int) -> Work? {
  // Each topic has to be established before the turn in `ends`.
  var ends = List.filled(tasks.size, unneeded), work = Work.empty(tasks.size)
  ends[goal] = u8(turn_count)
  for at, task in reverse tasks[..goal + 1] {
    var end = ends[at]
    if end == unneeded { continue }

    // A topic that's admitted is no work, but its preliminaries may still be.
    if not task.is_admitted {
      work.due[at] = u8(try task.costs[..end].find_last_where(cost => cost != unaffordable))
      end = work.due[at] + 1
    }

    for needed in task.preliminaries { ends[needed] = min(ends[needed], end) }
  }

  work
}

// All that there is to ask, and the time that there is to ask it in.
pub type Workload {
  times: List<i32>,  // for each turn
  places: Map<Id, Int>,
  tasks: List<Task>,
  works: List<Work?>,  // what `work_for` gives for each topic
}

pub fn Workload.new(evidence: Evidence, forecast: Forecast) -> Workload {
  times = forecast.upcoming.map(id => {
    witness = evidence.outline.witness(id) else panic("a remaining witness is in the outline")
    i32(max(evidence.minutes_left(witness), 0))
  })

  var places = Map<Id, Int>(), tasks = List<Task>()
  for at, topic in evidence.outline.topics {
    var costs = List.filled(times.size, unaffordable)
    for turn in forecast.turns[topic.id] {
      if times[turn] >= topic.minutes { costs[turn] = i32(topic.minutes) }
    }

    places[topic.id] = at
    tasks.push(Task {
      minutes: topic.minutes,
      is_admitted: evidence.is_admitted(topic.id),
      preliminaries: topic.preliminaries.map(id => places[id]),
      costs,
    })
  }

  works = List.filled_by(tasks.size, at => work_for(tasks, at, times.size))
  Workload { times, places, tasks, works }
}

pub fn Workload.no_work(self) -> Work { Work.empty(@tasks.size) }

// None if some of the line's work isn't due anywhere. Then it can't fit, whatever is added to it.
pub fn Workload.work_of(self, line: [Id]) -> Work? {
  var work = @no_work()
  for id in line { work.add(try @works[@places[id]]) }

  work
}

pub fn Workload.minutes_of(self, work: Work) -> Int {
  work.in_order().sum(at => @tasks[at].minutes)
}

// `order` has the topics as they were given out, and `turns` says who got each, by its place.
// `spare` is the time that each witness has over.
pub type Layout { order: List<Int>, turns: List<u8>, pub readonly spare: List<i32> }

// None if the work doesn't fit.
pub simd fn Workload.lay_out(self, work: Work) -> Layout? {
  order = work.in_order()
  var turns = List.filled(work.due.size, u8(0)), spare = copy @times
  for at in order {
    task = @tasks[at]
    some(own) = @works[at] else panic("a topic is only in some work if its own is due")
    ready = if task.preliminaries.is_empty() { 0 } else { own.latest_turn(turns[..padded(at)]) }
    turn = ready + try first_with_room(task.costs[ready..], spare[ready..])
    turns[at] = u8(turn)
    spare[turn] -= task.costs[turn]
  }

  Layout { order, turns, spare }
}

inline fn first_with_room(costs: [i32], spare: [i32]) -> Int? {
  require costs.size == spare.size

  for at in 0..spare.size {
    if costs[at] <= spare[at] { return at }
  }

  none
}

// The places of the topics that this turn's witness gets, in the order that they were given out.
pub fn Layout.given_to(self, turn: Int) -> List<Int> { @order.filter(at => @turns[at] == turn) }
