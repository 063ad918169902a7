// Outlines that many tests share.
import json
import ./evidence { Answer, Evidence, Mark }
import ./hearing { Hearing }
import ./outline {
  Claim, Claims, Draft, Id, Ids, Lines, Minutes, Outline, Topic, Topics, Witness, Witnesses,
  Wording,
}

// The sale can be shown by the contract, which the clerk has to recognize first, or else by a
// handshake that only the driver saw. Two witnesses know of the delivery.
pub const sale_json = `
  {
    "witnesses": [
      {"id": "clerk", "name": "Cara Clerk", "minutes": 10},
      {"id": "driver", "name": "Dev Driver", "minutes": 10}
    ],
    "topics": [
      {"id": "delivered", "text": "The goods arrived", "witnesses": ["clerk", "driver"]},
      {"id": "late", "text": "They arrived late", "witnesses": ["clerk"]},
      {"id": "signature", "text": "She knows the signature", "witnesses": ["clerk"]},
      {"id": "contract", "kind": "exhibit", "text": "The contract", "witnesses": ["clerk"],
        "preliminaries": ["signature"], "minutes": 3},
      {"id": "price", "text": "It names a price", "witnesses": ["clerk"],
        "preliminaries": ["contract"]},
      {"id": "handshake", "text": "They shook hands on it", "witnesses": ["driver"]}
    ],
    "claims": [
      {"id": "sale", "text": "There was a sale", "lines": [["price"], ["handshake"]]},
      {"id": "delivery", "text": "It was delivered", "lines": [["delivered"]]},
      {"id": "delay", "text": "It was late", "is_required": false, "lines": [["late"]]}
    ]
  }
  `

// The clerk is the only witness, and the contract is the only way to show the sale.
pub const contract_json = `
  {
    "witnesses": [{"id": "clerk", "name": "Cara Clerk", "minutes": 10}],
    "topics": [
      {"id": "signature", "text": "She knows the signature", "witnesses": ["clerk"]},
      {"id": "contract", "kind": "exhibit", "text": "The contract", "witnesses": ["clerk"],
        "preliminaries": ["signature"]}
    ],
    "claims": [{"id": "sale", "text": "There was a sale", "lines": [["contract"]]}]
  }
  `

pub fn outline_of(text: Str) -> Outline { Outline(json.decode<Draft>(text)) }

// The witnesses are a, b and so on, and are allowed these minutes.
pub fn draft_of(minutes: [Int], topics: [Topic], claims: [Claim]) -> Draft {
  witnesses = List.filled_by(minutes.size, at => {
    Witness { id: Id("abc"[at..at + 1]), name: "A witness", minutes: Minutes(minutes[at]) }
  })

  Draft { witnesses: Witnesses(witnesses), topics: Topics(topics), claims: Claims(claims) }
}

pub fn fact(id: Id, minutes: Minutes, witnesses: Ids, after: Ids = []) -> Topic {
  Topic { id, text: "A topic", witnesses, preliminaries: after, minutes }
}

pub fn exhibit(id: Id, minutes: Minutes, witnesses: Ids, after: Ids = []) -> Topic {
  Topic { ..fact(id, minutes, witnesses, after), kind: :exhibit }
}

pub fn required(id: Id, lines: Lines) -> Claim { Claim { id, text: "A claim", lines } }

pub fn optional(id: Id, lines: Lines) -> Claim {
  Claim { ..required(id, lines), is_required: false }
}

// Reads an answer such as "clerk admitted signature", which may end in " struck".
pub fn answer_of(line: Str) -> Answer {
  words = line.words().list()
  mark = Mark.from_name(words[1]) else panic("the second word is a mark")
  Answer { witness: words[0], topic: words[2], mark, minutes: 1, is_struck: words.has("struck") }
}

// The sale's evidence after these answers.
pub fn sale_after(answers: [Str]) -> Evidence {
  Evidence(outline_of(sale_json), answers.map(line => answer_of(line)))
}

// Calls these witnesses in turn, and leaves the last one in the box.
pub fn hearing_after(found: Evidence, called: [Id]) -> Hearing {
  var hearing = Hearing()
  for witness in called {
    if hearing.in_the_box is some(current) {
      _ = hearing.finish(found, copy current, found.outline.topics.map(topic => topic.id))
    }

    hearing.call(found.outline, witness)
  }

  hearing
}
