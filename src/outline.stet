// What a barrister prepares: her witnesses, the topics that each can speak to, and the claims that
// those topics support.
import error
import json { Json }
import server/store

const id_characters = ascii_set_where(c => c is 'a'..='z' | 'A'..='Z' | '0'..='9' | '-' | '_')

// The barrister chooses each id, so that her junior can type it.
pub type Id = Text
  where 1 <= it.size <= 40 and it.bytes.all(c => id_characters.has(c)),
    "must be 1 to 40 letters, digits, hyphens or underscores"

pub type Wording = Text
  where not it.is_blank() and it.char_count() <= 1_000, "must be 1 to 1000 characters"

pub type Minutes = Int where 0 <= it <= 100_000
pub type Ids = List<Id> where it.size <= 100, "must have at most 100 ids"

// `minutes` is the court time that's allowed for examining them.
pub data Witness { id: Id, name: Wording, minutes: Minutes }

pub type Kind = fact | exhibit

// A fact to ask about, or an exhibit to introduce, through any one of `witnesses`. Its
// `preliminaries` have to be established first. For a fact, those may include the exhibit that
// shows it.
pub data Topic {
  id: Id,
  kind: Kind = :fact,
  text: Wording,
  witnesses: Ids,
  preliminaries: Ids = [],
  minutes: Minutes = 1,
}

// One way to establish a claim, which takes all of these topics.
pub type Line = List<Id> where 1 <= it.size <= 100, "must have 1 to 100 topics"
pub type Lines = List<Line> where 1 <= it.size <= 10, "must have 1 to 10 lines"

// Any one line is enough. The first is preferred, and the others are its fallbacks.
pub data Claim { id: Id, text: Wording, is_required: Bool = true, lines: Lines }

pub type Witnesses = List<Witness> where it.size <= 100, "must have at most 100 witnesses"
pub type Topics = List<Topic> where it.size <= 2_000, "must have at most 2000 topics"
pub type Claims = List<Claim> where it.size <= 500, "must have at most 500 claims"

// An outline whose ids haven't been checked. Witnesses are in the order that they'll be called.
pub data Draft is Json { witnesses: Witnesses, topics: Topics, claims: Claims }

pub type Outline {
  pub readonly witnesses: Witnesses = [],
  pub readonly topics: Topics = [],
  pub readonly claims: Claims = [],
} where first_misplaced(topics) is none

pub Outline is store.Row

// Each topic has an id of its own, and comes after its preliminaries. So no topic can depend on
// itself, and one pass through the list can work out what follows from what.
pub spec fn is_in_order(topics: [Topic]) -> Bool {
  every at, topic in topics {
    (every earlier in 0..at { topics[earlier].id != topic.id })
      and every id in topic.preliminaries {
        any earlier in 0..at { topics[earlier].id == id }
      }
  }
}

pub spec fn position(topics: [Topic], id: Id) -> Int {
  topics.find_where(topic => topic.id == id) else topics.size
}

fn first_misplaced(topics: [Topic]) -> Int? {
  claim (result is none) == is_in_order(topics)

  var seen = Set<Text>()
  for at, topic in topics {
    invariant is_in_order(topics[..at])
    invariant every id: Text {
      seen.has(id) == any earlier in 0..at { topics[earlier].id == id }
    }

    if seen.has(topic.id) or not topic.preliminaries.all(id => seen.has(id)) { return at }
    seen.add(topic.id)
  }

  none
}

pub fn Outline.empty() -> Outline { Outline {} }

// Fails with a 400 that names the first field at fault.
pub fn Outline.new(take draft: Draft) -> Outline {
  Draft { witnesses, topics, claims } = take draft
  witness_ids = distinct_ids("witnesses", witnesses.map(witness => witness.id))
  topic_ids = distinct_ids("topics", topics.map(topic => topic.id))
  _ = distinct_ids("claims", claims.map(each => each.id))

  for at, topic in topics {
    check_references("topics[{at}].witnesses", topic.witnesses, witness_ids)
    check_references("topics[{at}].preliminaries", topic.preliminaries, topic_ids)
  }

  for at, each in claims {
    for number, line in each.lines {
      check_references("claims[{at}].lines[{number}]", line, topic_ids)
    }
  }

  if first_misplaced(topics) is some(at) {
    fail fault("topics[{at}].preliminaries", "must be listed before the topic that needs them")
  }

  Outline { witnesses, topics, claims }
}

fn fault(field: Str, take reason: error.Sentence) -> error.Error {
  error.with_field(error.bad_request(reason, code: "bad_outline"), field)
}

fn distinct_ids(field: Str, ids: [Id]) -> Set<Text> {
  var seen = Set<Text>()
  for at, id in ids {
    if seen.has(id) { fail fault("{field}[{at}]", "repeats an earlier id") }
    seen.add(id)
  }

  seen
}

fn check_references(field: Str, ids: [Id], known: Set<Text>) {
  _ = distinct_ids(field, ids)
  if ids.find_where(id => not known.has(id)) is some(at) {
    fail fault("{field}[{at}]", "isn't in the outline")
  }
}

pub fn Outline.to_draft(self) -> Draft {
  Draft { witnesses: @witnesses, topics: @topics, claims: @claims }
}

pub fn Outline.witness(self, id: Str) -> read Witness? {
  @witnesses.first_where(witness => witness.id == id)
}

pub fn Outline.topic(self, id: Str) -> read Topic? { @topics.first_where(topic => topic.id == id) }

// What an answer on a topic is taken to be about. state/rewording.stet keeps that from changing.
pub data Meaning { kind: Kind, text: Wording }

pub fn Topic.meaning(self) -> Meaning { Meaning { kind: @kind, text: @text } }
pub fn Outline.meaning(self, id: Str) -> Meaning? { (try @topic(id)).meaning() }
