# Witness Examination Planner

This HTTP service tells a barrister what to ask her witness next. She saves an outline of her case,
and her junior marks each answer as admitted, denied or uncertain. The service drops needless
questions, opens fallback lines, favors what no later witness can supply, fits it all to the court's
time, and assembles the references for her closing speech.

## What you can rely on

These things are proved, for any outline and any answers:
- An exhibit is never prompted before its preliminaries are established.
- Finishing with a witness always warns of the required points that they haven't been asked.
- Striking out an answer reopens just what depended solely on it, and the closing doesn't cite it.
- No route loses or rewrites an answer while its case exists, or lets the words of its topic change
  while it's unstruck.
- Someone who isn't on a case's team can't change it, or learn anything of it from its routes.

Every plan is checked before it's shown, to see that it can be followed in the time. Which plan is
chosen, the counts of minutes, the reading and writing of JSON, retries and surviving a crash are
only tested. [The last section](#whats-proved-and-whats-tested) says just where the proofs stop.

## Trying it

Build the server, and start it on an empty folder. It prints `ready` once it's listening.

```sh
stet build
DATA=$(mktemp -d) tmp/main
```

Then run this in another terminal. It needs curl 7.82 or later.

```sh
api=http://127.0.0.1:8080
field() { sed "s/.*\"$1\":\"\([^\"]*\)\".*/\1/"; }
token=$(curl -s $api/join --json '{"name": "ann", "password": "a long password"}' | field token)
ann() { curl -s -w '\n' -H "Authorization: Bearer $token" "$@"; }
case=$api/cases/$(ann $api/cases --json '{"title": "Hale v Marsh"}' | field id)

ann -X PUT $case/outline --json '{
  "witnesses": [
    {"id": "clerk", "name": "Cara Clerk", "minutes": 10},
    {"id": "driver", "name": "Dev Driver", "minutes": 10}],
  "topics": [
    {"id": "signature", "text": "She knows the signature", "witnesses": ["clerk"]},
    {"id": "contract", "kind": "exhibit", "text": "The contract", "witnesses": ["clerk"],
     "preliminaries": ["signature"], "minutes": 3},
    {"id": "handshake", "text": "They shook hands on it", "witnesses": ["driver"]}],
  "claims": [
    {"id": "sale", "text": "There was a sale", "lines": [["contract"], ["handshake"]]}]}'

ann -X POST $case/witnesses/clerk/call
ann $case/prompt                              # next is the signature
ann $case/answers --json '{"witness": "clerk", "topic": "signature", "mark": "admitted"}'
ann $case/prompt                              # next is the contract
ann $case/witnesses/clerk/finish --json '{}'  # 409: the contract is still unasked
ann $case/answers --json '{"witness": "clerk", "topic": "contract", "mark": "admitted",
  "reference": "Day 1, p. 14", "words": "That is the one"}'
ann $case/closing                             # the sale is established
ann -X POST $case/answers/1/strike            # reopens the signature, the contract and the sale
ann -X POST $case/answers/1/reinstate         # restores them
```

## Running it

The server listens on `HOST` and `PORT`, which default to 127.0.0.1 and 8080. It keeps its data in
the folder `DATA`, which defaults to `data`.

Members are trusted, so there's no quota on the memory that their cases share. Set `JOIN_CODE` to a
secret that's hard to guess, and give it only to people you trust. It needs at least 16 characters,
and a shorter or empty one stops the server from starting. If it isn't set, anyone who can reach the
server may join.

### Memory

**Give the server 1 GB**, with `STET_MEMORY=1G`, and keep its stored cases under half of what you
give it. Without that setting, it may use all that its container or machine has. These figures were
measured on four cores, with a full team of 21 all asking for each report at once:

| What was stored | At rest | At the peak | What was enough |
|-|-|-|-|
| 50 cases, each with 20 witnesses, 300 topics, 100 claims and 1,000 answers of 200 characters | 90 MB | 110 MB | 256 MB |
| One case at [the limits](#limits), with 10,000 answers of the greatest length | 85 MB | 700 MB | 1 GB |

With too little memory, reports get 500, 503 or 507. For the case at the limits, that happened to
most of the closings with 512 MB, and to most reports of every kind with 256 MB. Outlines count
too, since one of 2 MB can take 17 MB once it's stored.

### Older data

The server opens data that an earlier release saved, but there are three things to know.
- **Take a backup before you upgrade.** A release from before early refusals were stored refuses to
  start on today's data.
- **A rewording from before reinstating was added isn't known of.** So check the topic's words
  before you reinstate an answer that was struck out then.
- **An answer from before early refusals were stored is judged by the second of
  [their two tests](#early-refusals) alone.** So a reinstatement or a new outline can still make it
  count as asked.

## The outline

- **Witnesses** are in the order that they'll be called, each with the `minutes` allowed for them.
- **Topics** are facts, or exhibits if `kind` is `exhibit`. Each lists the `witnesses` who know it
  and any `preliminaries`, which are topics that come earlier in the list. A fact that's drawn from
  a document has that exhibit as a preliminary. A topic takes 1 minute unless it has `minutes`.
- **Claims** have `lines`, each a list of topics that together establish the claim. The first is
  preferred, and the rest are fallbacks. A claim is required unless `is_required` is false. List
  them in order of importance.

The outline can be replaced during the trial, as long as it keeps each witness who is in the box or
finished, and each topic that has an answer. A topic that has an unstruck answer also has to keep
its `text` and its `kind`, even to mend a typo. An outline that changes either gets 409
`topic_in_use`, with a message that names the topic's id, and nothing is saved. The topic's other
fields and its place in the list may change, and so may its words once its answers are struck out.

A witness may be renamed at any time, but **answers follow the id**, and not the name. If you swap
two witnesses' ids, or give one's id to someone else, their answers are put down to that person.

## Witnesses

One witness is in the box at a time. They can be called in any order, and recalled.

Finishing with a witness lists as `unasked` the required points that they know and haven't been
asked, and that nobody has admitted. The reply is a 409, and the witness stays, unless the body's
`leave_unasked` has the id of each. A *required point* is a topic on any line of a required claim
that isn't established, or a preliminary that such a line rests on. That includes fallback lines and
blocked ones, so the warning can name a topic that was never prompted.

Uncalling empties the box with no warning. The witness is waiting again as if they'd never been
called, even if they'd been finished with and recalled. Any other id gets 409 `not_in_the_box`, and
a witness who has an answer, struck or not, gets 409 `has_answers`.

## Answers

Each marking is an answer of its own, and a witness's last unstruck answer on a topic is the one
that *stands*. A topic is *established* when an admission of it stands and its preliminaries are
established, in whichever order they were marked. One witness's denial doesn't undo another's
admission, since that's for the court to weigh, and the closing shows both.

An answer takes its topic's minutes unless it's marked with its own. A witness's time is used up by
those minutes, even if the answer is struck out. The clock plays no part, so an adjournment uses
none.

### Striking out and reinstating

Striking out an answer lets that witness's earlier one stand again, so to correct a slip, strike it
out before you mark it again. The reply lists the `topics` and `claims` that are `reopened`, and
those that are `restored`.

Reinstating undoes a strike, and replies in the same way. The answer uses no more minutes, and keeps
all that was marked, its number and its place, so a later one still stands over it. If it isn't
struck out, nothing changes. It can't be reinstated while its topic has another `text` or `kind`
than when it was given, which gets 409 `topic_reworded`. Put both back exactly, or mark it again.

An answer may be marked twice, and striking out one copy leaves the other in the closing. So both
replies have `same_reference`, even if nothing changed. It lists, in ascending order, the numbers of
that witness's other unstruck answers, on any topic, whose `reference` is exactly this one's. It's
empty if the reference is. Nothing else is struck. **A copy with no reference, or a differently
typed one, isn't found.**

### Early refusals

A *refusal* is a denied or uncertain answer, on a fact or an exhibit. It counts as asked, so that
its topic isn't prompted again for that witness, only if it passes both of these tests:
1. Just before it was marked, all the preliminaries that its topic then had were established. No
   later strike, reinstatement or outline changes whether that was so.
2. Earlier admissions that still stand establish all of its preliminaries in the current outline.

Otherwise it's *early*. The prompt, the plan, the progress report and the warning on finishing treat
the topic as not yet put to that witness, and it isn't listed to `revisit`. The answer still uses
its minutes, and the closing still cites it.

## The prompt

`GET /prompt` is for the `witness` in the box, or else the next to be called. `topics` has all that
is worth asking them now, best first, and `next` is the first of those. `revisit` has what they were
uncertain of and still matters.

To say what's blocked or a last chance, the service supposes that the waiting witnesses come in the
outline's order, that nobody is recalled, and that each admits every topic that they're listed for
and haven't been asked. **That ignores their minutes**, so a claim can be open with no time left.

Each topic has a `fit`. It's `planned` if [the plan](#the-plan) gives the topic to this witness,
`spare` if it would with some one line of an open claim added, and otherwise `no_time`. Those with
`no_time` go last, even if they're last chances. Within each of the two groups, topics are in the
order of their `reason`, which is the first of these that fits, and then in the outline's order:

| `reason` | The topic is |
|-|-|
| `required_last_chance` | On a required claim's first line that isn't blocked, and no later witness can supply it soon enough, whatever their minutes |
| `required_precaution` | Guarding against the loss of a required claim's fallback, which would leave with this witness. It's on the line ahead of that if they can settle it, and otherwise it's a last chance on the fallback |
| `optional_last_chance`, `optional_precaution` | The same, for an optional claim |
| `time_fallback` | Planned for this witness, though it has none of the other reasons |
| `required`, `optional` | On a claim's first line that isn't blocked, but a later witness could supply it |

`minutes` compares the witness's time with what's worth asking them. It's null if no witness is
left.

| Field | What it is |
|-|-|
| `left` | The minutes that the outline allows them, less those of all their answers. It's negative once they've overrun |
| `planned` | The minutes of all that's worth asking them, including topics that aren't prompted yet because they wait on preliminaries that this witness can give. **Despite its name, it doesn't come from the plan**: it counts topics that there's no time for, and leaves out a `time_fallback` |
| `last_chances` | The part of `planned` that can't be left to a later witness, which is the last chances and the precautions too |
| `is_short` | Whether `planned` is more than `left`, counting an overrun as 0 |

## The plan

`GET /plan` fits the open claims into the time that the witnesses have left. **It isn't always the
best possible**, since another choice of lines or of witnesses may fit more. When time is short the
earlier claims win, so list claims in order of importance. The plan is made afresh each time, so **a
planned claim can become `no_time` even when every prompt is followed and admitted on time**.

- `witnesses` has the one in the box and then those waiting, as `{id, topics, spare}`. `topics` is
  in the order to ask them, and `spare` is the minutes that they'd have over.
- `claims` has each claim as `{id, status, line}`. The status is `established`, `planned`, `no_time`
  if it's open but left out, or `blocked`. Only a planned claim has a `line`.

A line's *work* is its topics and every preliminary that they rest on, less what's admitted. A
witness can take a topic if they're among its `witnesses_left` and their minutes left cover it,
counting an overrun as 0. It's *due* at the last who can, and no later than the work that rests on
it. Topics are given out soonest due first, and then in the outline's order. Each goes to the first
witness who can take it, still has the minutes, and comes no earlier than the work that it rests on.
The work *fits* if every topic gets a witness.

The required claims, and then the optional ones, each get their first line whose work fits with all
that's been chosen. A second plan tries each claim's lines from the fewest minutes of work to the
most. It's used only if it has more required claims, or as many and more optional ones.

## Routes

`POST /join` and `POST /login` take `{name, password}` and return a bearer token. `POST /logout`
ends the session, and `DELETE /me` deletes the account, along with the cases that it's the barrister
of. `POST /cases` takes `{title}` and makes the caller that case's barrister, and `GET /cases` lists
the cases that they're on.

When `JOIN_CODE` is set, `POST /join` needs a `Join-Code` header with exactly that value. Without
it, the reply is 403 `bad_join_code`, whether or not the name is taken. Logging in needs no code.

| Under `/cases/:id` | Who | What it does |
|-|-|-|
| `GET` | team | Shows the title and the team |
| `DELETE` | barrister | Deletes the case |
| `POST /juniors` | barrister | Adds the member called `{name}` |
| `DELETE /juniors/:junior` | barrister, or that junior | Removes a junior, by id |
| `PUT /outline` | barrister | Saves the outline |
| `GET /outline` | team | Shows it |
| `POST /witnesses/:witness/call` | barrister | Calls or recalls a witness |
| `POST /witnesses/:witness/uncall` | barrister | Undoes a call |
| `POST /witnesses/:witness/finish` | barrister | Finishes with a witness, after the warning |
| `POST /answers` | team | Marks `{witness, topic, mark}`, with an optional `reference`, `words` and `minutes` |
| `GET /answers` | team | Lists the answers by number |
| `POST /answers/:number/strike` | team | Strikes one out |
| `POST /answers/:number/reinstate` | team | Undoes a strike |
| `GET /prompt` | team | Shows [the prompt](#the-prompt) |
| `GET /plan` | team | Shows [the plan](#the-plan) |
| `GET /progress` | team | Shows whether each claim, fact and exhibit is `established`, `open` or `blocked`, and which are still needed |
| `GET /closing` | team | Shows each claim's best line, and the answers for and against each topic |

The lists of cases and answers come in pages, so pass a reply's `next` as `?from=` to get the next
one. An error is `{error, message}`, with the `field` at fault.

### Retrying a write

A write that's retried within a day, with the same `Idempotency-Key` header, is done only once. The
retry gets the first reply, except in these cases:
- A write that was refused runs again, so it may succeed this time. A finish that got 409 gets 200
  once its points have been asked.
- A reply of over 1 MiB isn't kept, so its retry gets 409 `already_done`. If the server's memory is
  half full, the same goes for one of over 2,000 bytes.
- Once the caller is off the case, or it's deleted, the retry gets 404. But a retried removal of a
  junior or a case still gets its 204.

## Limits

- A barrister has at most 100 cases, and a case has at most 20 juniors and 10,000 answers.
- An outline has at most 100 witnesses, 2,000 topics and 500 claims. A claim has at most 10 lines,
  and any list of ids in an outline has at most 100.
- An outline is at most 2 MB as it's sent. Reading one fills in its defaults, so one that's within
  5% of the limit may be too large to send back as it is.
- An id has 1 to 40 letters, digits, hyphens or underscores. A title has at most 200 characters and
  a reference 100. An outline's names and texts, and an answer's words, have at most 1,000.
- Any `minutes` is from 0 to 100,000. A page has 50 items, unless `?limit=` asks for 1 to 200.

## What's proved, and what's tested

The gate is `stet prove --thorough` and then `stet test --thorough --scripts`.
`stet prove --list-claims` prints the claims themselves.

### Proved

- **Conclusions.** What's established, and what counts as asked, are exactly as described above. The
  progress report is exact about what's established, blocked and needed, and lists each topic once.
- **The prompt** has just the topics that can be asked now and have a reason, each with the right
  one, and in the order of their groups and reasons. Nothing is prompted or offered to `revisit`
  before its preliminaries, and no reason but `time_fallback` depends on minutes. A topic's `fit` is
  `planned` exactly when the plan gives it to this witness. If the witness leaves when no last
  chance or precaution is prompted, that blocks no line of an open claim.
- **The plan** lists the remaining witnesses and the claims in order, and is exact about which
  claims are established or blocked.
- **Witnesses.** The warning lists exactly the required points that it should, including those that
  were only refused early. A witness is finished with exactly when each is named, and by no other
  route. Uncalling is refused exactly when it should be. Calling, uncalling or finishing with one
  witness changes nobody else's stage.
- **Strikes and reinstatements** are refused exactly when they should be, and change just that
  answer. `reopened`, `restored` and `same_reference` are exact. A struck answer establishes no more
  than if it had never been given, and reinstating it at once leaves the case as it was.
- **The closing** cites each unstruck answer once, as it was marked, and no struck one. It shows
  each claim on its first line with the fewest topics missing, and has admissions to cite for the
  rest.
- **The stored data.** No route or job lets anyone change what their role may not, or leaves rows of
  a deleted case. An answer is stored as it was marked, under the next number, and only whether it's
  struck out ever changes. A witness who has an answer never goes back to waiting. The outline keeps
  the called witnesses and the answered topics, and an unstruck answer's topic has the text and kind
  that it was given for, with the exception under [Older data](#older-data). The store also takes
  every outline, call, uncall, finish, answer and ruling that it should.
- **Outsiders.** No reply or refusal under `/cases/:id` depends on a case that the caller isn't on,
  even on whether it exists. `GET /cases` lists only the caller's cases, and `POST /cases` touches
  no other. Only `POST /join` signs anyone up with a password, and only once the join code matches.

### Where the proofs stop

- They trust the store to keep its tables, and sign-in to say who is calling. They say nothing of
  timing, of a request that panics, or of data that's edited outside the server.
- They start once a request is read, and end before the reply is sent. So it's only tested that each
  route passes on what it was sent and refuses no more, that an outline is saved just as it was
  sent, and that a report is made from the case's stored answers and witnesses.
- They're about the tables, and not the files. **A deleted case's words can stay in the `DATA`
  folder** for a day, or for two if they're in a reply that was stored for retries.
- src/privacy.stet lists its routes by hand, so a new one isn't proved until it's added there.

### Checked on every call

- Every plan is checked before it's shown or prompted from, and the request fails if it's wrong.
  Each topic has to be one to put to its witness, and has to fit their time. It's proved that if a
  plan passes, and its topics are admitted in order, then nothing comes before its preliminaries and
  every planned claim is established. That plans do pass is only tested.
- The limits on cases, juniors and outlines are checked, and so is that an outline's ids fit
  together and that a report has read all of its case's answers in order.

### Only tested

- Random trials compare every report in full with a slow model, both directly and through the
  server. They have up to 5 witnesses and 9 topics. They and some examples are all that checks which
  claims are planned, on which lines and with which witnesses, `spare` against `no_time`, the counts
  of minutes, what's to be revisited, the witnesses left, the progress report's lines, the reports'
  wording, and any order that isn't named as proved above.
- Other trials show that optional claims never lessen how many required ones are planned. They also
  show that an early refusal changes no later prompt, plan, progress report or warning, if it takes
  no minutes and is the witness's first answer on the topic.
- Tests of the server cover its JSON, members' names, retries, crashes, races and the largest case,
  and that the pages and ids of cases give nothing away. They cover reading the join code, that it
  reaches no reply, log or file, and that no route makes an account in another way.
- A prompt or a plan takes under 0.1 seconds with 20 witnesses, 300 topics and 100 claims, and under
  ten at the limits. slow/plan_speed.stet times that, and is run by hand.
