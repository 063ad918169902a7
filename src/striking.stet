// What's lost and what's regained by a ruling, which strikes an answer out or reinstates it.
import format
import json { Json }
import ./evidence { Answer, Evidence, stands, was_admitted }
import ./outline { Id }
import ./supply { leads_to }

// The ids of some topics and claims, in the outline's order.
pub data Conclusions is Json { topics: List<Text>, claims: List<Text> }

// What was established and no longer is, and what wasn't and now is.
pub data Changes is Json { reopened: Conclusions, restored: Conclusions }

// These are just what `one` establishes and `other` doesn't.
pub spec fn Conclusions.are_only_in(self, one: Evidence, other: Evidence) -> Bool {
  (every id: Text {
    @topics.has(id) == (one.established.has(id) and not other.established.has(id))
  })
    and every id: Text {
      @claims.has(id) == any each in one.outline.claims {
        each.id == id and one.establishes(each) and not other.establishes(each)
      }
    }
}

pub fn changes(before: Evidence, after: Evidence) -> Changes {
  claim result.reopened.are_only_in(before, after)
  claim result.restored.are_only_in(after, before)

  Changes { reopened: only_in(before, after), restored: only_in(after, before) }
}

fn only_in(one: Evidence, other: Evidence) -> Conclusions {
  claim result.are_only_in(one, other)

  Conclusions {
    topics: one.established.keys().filter(id => not other.established.has(id)),
    claims: one.outline.claims
      .filter(each => one.establishes(each) and not other.establishes(each))
      .map(each => each.id),
  }
}

// The evidence once the answer at this position is struck out, or reinstated if `is_struck` is
// false.
pub fn after_ruling(before: Evidence, at: Int, is_struck: Bool) -> Evidence {
  require 0 <= at < before.answers.size
  claim result.outline == before.outline
  claim result.answers
    == before.answers.with_item_at(at, Answer { ..before.answers[at], is_struck })
  claim if is_struck { is_strike(before, result, at) }

  var answers = copy before.answers
  answers[at].is_struck = is_struck
  Evidence(before.outline, answers)
}

// What the team is told of a strike or a reinstatement. `same_reference` has the numbers of the
// answers that may be copies of this one, which the closing still quotes.
pub data Ruling is Json { number: Int, changes: format.Flat<Changes>, same_reference: List<Int> }

// `at` is the position of the answer that's ruled on.
pub fn Ruling.new(before: Evidence, at: Int, is_struck: Bool) -> Ruling {
  require 0 <= at < before.answers.size

  spec ruled = after_ruling(before, at, is_struck)
  claim result.number == at + 1 and identical(result.changes.value, changes(before, ruled))
  claim are_the_copies(result.same_reference, ruled.answers, at)

  after = after_ruling(before, at, is_struck)
  Ruling {
    number: at + 1,
    changes: format.Flat(changes(before, after)),
    same_reference: same_reference(after.answers, at),
  }
}

// The answer with this number is another of the same witness's, is unstruck, and has the reference
// of the one at `at`.
spec fn may_be_a_copy(answers: [Answer], number: Int, at: Int) -> Bool {
  number != at + 1
    and answers.get(at) is some(ruled)
    and answers.get(number - 1) is some(other)
    and not other.is_struck
    and other.witness == ruled.witness
    and other.reference == ruled.reference
    and not ruled.reference.is_empty()
}

pub spec fn are_the_copies(numbers: [Int], answers: [Answer], at: Int) -> Bool {
  (every i in 1..numbers.size { numbers[i - 1] < numbers[i] })
    and every number: Int { numbers.has(number) == may_be_a_copy(answers, number, at) }
}

fn same_reference(answers: [Answer], at: Int) -> List<Int> {
  require 0 <= at < answers.size
  claim are_the_copies(result, answers, at)

  Answer { witness, reference, .. } = answers[at]
  if reference.is_empty() { return [] }

  var numbers = List<Int>()
  for other, answer in answers {
    invariant every number: Int {
      numbers.has(number) == (number <= other and may_be_a_copy(answers, number, at))
    }

    is_copy = other != at and answer.witness == witness and answer.reference == reference
    if is_copy and not answer.is_struck { numbers.push(other + 1) }
  }

  numbers
}

// A struck answer counts for nothing: the same topics and claims are established as if it had
// never been given.
pub proof fn struck_is_as_if_never_given(struck: Evidence, never_given: Evidence, at: Int) {
  require 0 <= at < struck.answers.size and struck.answers[at].is_struck
  require never_given.answers == struck.answers.without(at)
  require never_given.outline == struck.outline
  claim every topic in struck.outline.topics {
    struck.established.has(topic.id) == never_given.established.has(topic.id)
  }

  claim every each in struck.outline.claims {
    struck.establishes(each) == never_given.establishes(each)
  }

  // The same topics were admitted, so the rest follows topic by topic, in the outline's order.
  prove every id: Text {
    was_admitted(struck.answers, id) == was_admitted(never_given.answers, id)
  }

  first_topics_agree(struck, never_given, struck.outline.topics.size)
}

// The two differ only in that the answer at this position has been struck out.
pub spec fn is_strike(before: Evidence, after: Evidence, at: Int) -> Bool {
  0 <= at < before.answers.size
    and after.outline == before.outline
    and after.answers
      == before.answers.with_item_at(at, Answer { ..before.answers[at], is_struck: true })
}

// Once a topic's only admission is struck out, nothing that rests on that topic is established.
pub proof fn sole_support_takes_all_with_it(before: Evidence, after: Evidence, at: Int, goal: Id) {
  require is_strike(before, after, at)

  spec topic = before.answers[at].topic

  require every other, answer in before.answers {
    other == at or answer.topic != topic or answer.mark != :admitted or answer.is_struck
  }

  require leads_to(after.outline, topic, goal)

  claim not after.established.has(goal)

  supply.goal_needs_all_that_leads_to_it(after, topic, goal)
}

// A strike makes no difference to a topic that doesn't rest on the answer's.
pub proof fn the_rest_is_untouched(before: Evidence, after: Evidence, at: Int, goal: Id) {
  require is_strike(before, after, at)
  require not leads_to(before.outline, before.answers[at].topic, goal)
  claim after.established.has(goal) == before.established.has(goal)

  supply.only_what_leads_to_a_goal_matters(before, after, before.answers[at].topic, goal)
}

// Nothing is reopened while another admission of the same topic stands.
pub proof fn other_support_keeps_everything(
  before: Evidence,
  after: Evidence,
  at: Int,
  other: Int,
) {
  require is_strike(before, after, at) and other != at and stands(before.answers, other)
  require before.answers[other].topic == before.answers[at].topic
  require before.answers[other].mark == :admitted
  claim every id: Text { after.established.has(id) == before.established.has(id) }

  first_topics_agree(before, after, before.outline.topics.size)
}

proof fn first_topics_agree(a: Evidence, b: Evidence, count: Int) {
  require a.outline == b.outline and 0 <= count <= a.outline.topics.size
  require every id: Text { was_admitted(a.answers, id) == was_admitted(b.answers, id) }
  claim every i in 0..count {
    a.established.has(a.outline.topics[i].id) == b.established.has(a.outline.topics[i].id)
  }

  if count > 0 { first_topics_agree(a, b, count - 1) }
}
