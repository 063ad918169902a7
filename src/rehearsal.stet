// What would be established if some more topics were admitted, in order.
part of evidence

// Whether this topic is established once the first `end` of those that are `asked` are admitted.
pub spec fn Evidence.would_establish(self, asked: [Id], end: Int, id: Id) -> Bool {
  decreases position(@outline.topics, id)

  topic = @outline.topics.get(position(@outline.topics, id)) else return false
  @would_admit(asked, end, id)
    and every needed in topic.preliminaries { @would_establish(asked, end, needed) }
}

pub spec fn Evidence.would_admit(self, asked: [Id], end: Int, id: Id) -> Bool {
  was_admitted(@answers, id) or any at, each in asked { at < end and each == id }
}

// For each topic that would be established, the position in `asked` by which it would be. That's -1
// for one that's established already.
pub fn Evidence.rehearse(self, asked: [Id]) -> Map<Text, Int> {
  claim every id: Id {
    every end in 0..=asked.size {
      (result.get(id) is some(at) and at < end) == @would_establish(asked, end, id)
    }
  }

  admitted = @admitted_with(asked)
  established = find_established(@outline.topics, admitted)
  prove every id: Id {
    every end in 0..=asked.size {
      is_before(established, id, end) == @would_establish(asked, end, id)
    }
  } by {
    rehearsal_is_exact(self, asked, admitted, established, id, end)
  }

  established
}

fn Evidence.admitted_with(self, asked: [Id]) -> Since {
  claim every id: Id {
    result.get(id) == if was_admitted(@answers, id) { some(-1) } else { asked.find(id) }
  }

  var admitted = Since()
  for at, id in asked {
    invariant every each: Id { admitted.get(each) == asked[..at].find(each) }

    _ = admitted.get_or_insert(id, at)
  }

  for id, _ in @admitted {
    invariant every each: Id {
      admitted.get(each)
        == if @admitted.has(each) and not _rest.has(each) { some(-1) } else { asked.find(each) }
    }

    admitted[id] = -1
  }

  admitted
}

proof fn rehearsal_is_exact(
  evidence: Evidence,
  asked: [Id],
  admitted: Since,
  established: Since,
  id: Id,
  end: Int,
) {
  decreases position(evidence.outline.topics, id)
  require every each: Id {
    is_before(admitted, each, end) == evidence.would_admit(asked, end, each)
  }

  require every topic in evidence.outline.topics { follows_from(established, admitted, topic) }
  require every each, _ in established {
    any topic in evidence.outline.topics { topic.id == each }
  }

  claim is_before(established, id, end) == evidence.would_establish(asked, end, id)

  topic = evidence.outline.topics.get(position(evidence.outline.topics, id)) else return
  prove every needed in topic.preliminaries {
    is_before(established, needed, end) == evidence.would_establish(asked, end, needed)
  } by {
    rehearsal_is_exact(evidence, asked, admitted, established, needed, end)
  }
}

// A rehearsal tells the truth. Once those topics really are admitted, by any witnesses, all that it
// said would be established is.
pub proof fn rehearsal_comes_true(
  before: Evidence,
  after: Evidence,
  asked: [Id],
  end: Int,
  id: Id,
) {
  decreases position(before.outline.topics, id)

  spec start = before.answers.size

  require after.outline == before.outline and 0 <= end <= asked.size
  require after.answers.size == start + end and after.answers[..start] == before.answers
  require every at in start..after.answers.size {
    after.answers[at].topic == asked[at - start]
      and after.answers[at].mark == :admitted
      and not after.answers[at].is_struck
  }

  require before.would_establish(asked, end, id)

  claim after.established.has(id)

  if after.answers[start..].find_last_where(answer => answer.topic == id) is some(at) {
    prove stands(after.answers, start + at)
  }

  topic = before.outline.topics[position(before.outline.topics, id)]
  prove every needed in topic.preliminaries { after.established.has(needed) } by {
    rehearsal_comes_true(before, after, asked, end, needed)
  }
}
