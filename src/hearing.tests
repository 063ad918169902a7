import tasks
import ./outline { Claim, Claims, Draft, Line, Lines, Topic, Topics, Witness }

// One witness knows 2,000 topics, and every one is required.
fn largest_examination() -> Evidence {
  ids = List.filled_by(2_000, at => Id("t{at.zero_pad(4)}"))
  topics = ids.map(id => Topic { id, text: "A topic", witnesses: ["clerk"] })
  claims = List.filled_by(20, at => {
    Claim { id: ids[at], text: "A claim", lines: [Line(ids[100 * at..100 * at + 100])] }
  })

  witnesses = [Witness { id: "clerk", name: "Cara Clerk", minutes: 10 }]
  Evidence(Outline(Draft { witnesses, topics: Topics(topics), claims: Claims(claims) }), [])
}

// Every other team's writes wait for this. The list is as long as a request's can be.
test "finishing takes little longer than reading the list of what's left unasked" {
  found = largest_examination()
  leave_unasked = List.filled(22_000, Id("other")) + found.outline.topics.map(topic => topic.id)
  finishing = tasks.isolated(limits: tasks.Limits { cpu: :total(50ms) }, () => {
    var hearing = Hearing()
    hearing.call(found.outline, "clerk")
    hearing.finish(found, "clerk", leave_unasked)
  })

  expect finishing.is_finished and finishing.unasked.size == 2_000
}
