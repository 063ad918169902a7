// Which topics still matter to a claim. Once a claim is established, its other lines don't.
import ./evidence { Evidence }
import ./outline { Claim, Id, Topic }

pub type Scope = all_claims | required_claims

// The topics on any line of a claim in this scope that isn't established, and their preliminaries.
pub fn needed_topics(evidence: Evidence, scope: Scope) -> Set<Text> {
  claim every id: Id {
    result.has(id)
      == ((any each in evidence.outline.claims {
        (scope == :all_claims or each.is_required)
          and not evidence.establishes(each)
          and any line in each.lines { line.has(id) }
      })
        or any topic in evidence.outline.topics {
          result.has(topic.id) and topic.preliminaries.has(id)
        })
  }

  open = evidence.outline.claims.filter(each => {
    (scope == :all_claims or each.is_required) and not evidence.establishes(each)
  })

  with_preliminaries(evidence.outline.topics, topics_on_lines(open))
}

fn topics_on_lines(claims: [Claim]) -> Set<Text> {
  claim every id: Id {
    result.has(id) == any each in claims {
      any line in each.lines { line.has(id) }
    }
  }

  var ids = Set<Text>()
  for each in claims {
    for line in each.lines { ids.extend(line) }
  }

  ids
}

fn with_preliminaries(topics: [Topic], goals: Set<Text>) -> Set<Text> {
  proved require outline.is_in_order(topics)
  claim every id: Id {
    result.has(id)
      == (goals.has(id)
        or any topic in topics { result.has(topic.id) and topic.preliminaries.has(id) })
  }

  var ids = copy goals
  for at, topic in reverse topics {
    invariant every id: Id {
      ids.has(id)
        == (goals.has(id)
          or any i in at..topics.size { ids.has(topics[i].id) and topics[i].preliminaries.has(id) })
    }

    if ids.has(topic.id) { ids.extend(topic.preliminaries) }
  }

  ids
}
