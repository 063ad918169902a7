// What's lost when an answer is struck out.
import json { Json }
import ./evidence { Evidence, was_admitted }

// The ids of what was established, and no longer is.
pub data Reopened is Json { topics: List<Text>, claims: List<Text> }

pub fn reopened(before: Evidence, after: Evidence) -> Reopened {
  claim every id: Text {
    result.topics.has(id) == (before.established.has(id) and not after.established.has(id))
  }

  Reopened {
    topics: before.established.keys().filter(id => not after.established.has(id)),
    claims: before.outline.claims
      .filter(each => before.establishes(each) and not after.establishes(each))
      .map(each => each.id),
  }
}

// A struck answer counts for nothing: the same topics are established as if it had never been
// given.
pub proof fn struck_is_as_if_never_given(struck: Evidence, never_given: Evidence, at: Int) {
  require 0 <= at < struck.answers.size and struck.answers[at].is_struck
  require never_given.answers == struck.answers.without(at)
  require never_given.outline == struck.outline
  claim every topic in struck.outline.topics {
    struck.established.has(topic.id) == never_given.established.has(topic.id)
  }

  // The same topics were admitted, so the rest follows topic by topic, in the outline's order.
  prove every id: Text {
    was_admitted(struck.answers, id) == was_admitted(never_given.answers, id)
  }

  first_topics_agree(struck, never_given, struck.outline.topics.size)
}

proof fn first_topics_agree(a: Evidence, b: Evidence, count: Int) {
  require a.outline == b.outline and 0 <= count <= a.outline.topics.size
  require every id: Text { was_admitted(a.answers, id) == was_admitted(b.answers, id) }
  claim every i in 0..count {
    a.established.has(a.outline.topics[i].id) == b.established.has(a.outline.topics[i].id)
  }

  if count > 0 { first_topics_agree(a, b, count - 1) }
}
