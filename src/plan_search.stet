// Chooses a line for as many of the open claims as it can fit into the court's time. It's greedy,
// so a better choice may exist.
import ./evidence { Evidence }
import ./forecast { Forecast }
import ./layout { Layout, Work, Workload }
import ./outline { Claim, Id, Line }

data Candidate { line: Line, work: Work, minutes: Int }

// A claim that isn't established, with those of its lines that could fit. A blocked one has none.
data Goal { id: Id, is_required: Bool, candidates: List<Candidate> }

fn Goal.new(workload: Workload, asserted: Claim) -> Goal {
  candidates = asserted.lines.filter_map(line => {
    work = try workload.work_of(line)
    Candidate { line, minutes: workload.minutes_of(work), work }
  })

  Goal { id: asserted.id, is_required: asserted.is_required, candidates }
}

// `lines` has each planned claim's line, and `work` is the work of them all.
data Choice { lines: Map<Id, Line>, work: Work, required: Int = 0, optional: Int = 0 }

// Each goal in turn gets the first of its lines that fits, trying the lowest `rank` first.
fn choose(workload: Workload, goals: [Goal], rank: fn(Candidate) -> Int) -> Choice {
  var choice = Choice { lines: Map(), work: workload.no_work() }
  for goal in goals {
    for candidate in goal.candidates.sorted_by(each => rank(each)) {
      work = choice.work.plus(candidate.work)
      if workload.lay_out(work) is none { continue }

      choice.lines[goal.id] = candidate.line
      choice.work = work
      if goal.is_required { choice.required += 1 } else { choice.optional += 1 }
      break
    }
  }

  choice
}

pub type PlanSearch {
  workload: Workload,
  goals: List<Goal>,
  choice: Choice,
  pub readonly layout: Layout,
}

pub fn PlanSearch.new(evidence: Evidence, forecast: Forecast) -> PlanSearch {
  workload = Workload(evidence, forecast)
  var goals = List<Goal>()
  for each in evidence.outline.claims {
    if not evidence.establishes(each) { goals.push(Goal(workload, each)) }
  }

  // Every required claim is decided before any optional one is looked at, so it can't lose to one.
  goals.sort_by(goal => not goal.is_required)

  preferred = choose(workload, goals, _ => 0)
  shortest = choose(workload, goals, candidate => candidate.minutes)
  is_shortest_better =
    (shortest.required, shortest.optional) > (preferred.required, preferred.optional)
  choice = if is_shortest_better { shortest } else { preferred }
  laid_out = workload.lay_out(choice.work) else panic("a line is only chosen if it all fits")
  PlanSearch { workload, goals, choice, layout: laid_out }
}

pub fn PlanSearch.line_for(self, asserted: Claim) -> read Line? { @choice.lines.get(asserted.id) }

// The places of the topics that the first witness could get, if some one line of an open claim were
// added to the plan. That may be a topic from another line, which the new work displaces.
pub fn PlanSearch.spare_topics(self) -> Set<Int> {
  var places = Set<Int>()
  for goal in @goals {
    for candidate in goal.candidates {
      laid_out = @workload.lay_out(@choice.work.plus(candidate.work)) else continue
      places.extend(laid_out.given_to(0))
    }
  }

  places
}
