# Witness Examination Planner

An HTTP service that prompts a barrister's next topic from the answers just given. She saves an
outline, and her junior marks each answer as admitted, denied or uncertain. The service drops
needless questions, opens fallback lines, favors what no later witness can supply, fits it all to
the court's time, and assembles the references for her closing speech.

## Running it

`stet build` writes the server to `tmp/main`. It listens on `HOST` and `PORT` (127.0.0.1:8080), and
keeps its data in the folder `DATA` (`data`).

Any member can use up the memory that all cases share. So set `JOIN_CODE` to a secret that's hard to
guess, and give it only to people you trust. It needs at least 16 characters, and a shorter or empty
one stops the server from starting. If it isn't set, anyone who can reach the server may join.

```sh
api=http://127.0.0.1:8080
field() { sed "s/.*\"$1\":\"\([^\"]*\)\".*/\1/"; }
token=$(curl -s $api/join --json '{"name": "ann", "password": "a long password"}' | field token)
ann() { curl -s -w '\n' -H "Authorization: Bearer $token" "$@"; }
case=$api/cases/$(ann $api/cases --json '{"title": "Hale v Marsh"}' | field id)

ann -X PUT $case/outline --json '{
  "witnesses": [
    {"id": "clerk", "name": "Cara Clerk", "minutes": 10},
    {"id": "driver", "name": "Dev Driver", "minutes": 10}],
  "topics": [
    {"id": "signature", "text": "She knows the signature", "witnesses": ["clerk"]},
    {"id": "contract", "kind": "exhibit", "text": "The contract", "witnesses": ["clerk"],
     "preliminaries": ["signature"], "minutes": 3},
    {"id": "handshake", "text": "They shook hands on it", "witnesses": ["driver"]}],
  "claims": [
    {"id": "sale", "text": "There was a sale", "lines": [["contract"], ["handshake"]]}]}'

ann -X POST $case/witnesses/clerk/call
ann $case/prompt                              # next is the signature
ann $case/answers --json '{"witness": "clerk", "topic": "signature", "mark": "admitted"}'
ann $case/prompt                              # next is the contract
ann $case/witnesses/clerk/finish --json '{}'  # 409: the contract is still unasked
ann $case/answers --json '{"witness": "clerk", "topic": "contract", "mark": "admitted",
  "reference": "Day 1, p. 14", "words": "That is the one"}'
ann $case/closing                             # the sale is established
ann -X POST $case/answers/1/strike            # reopens the signature, the contract and the sale
ann -X POST $case/answers/1/reinstate         # restores them
```

## The outline

- **Witnesses** are in the order that they'll be called, each with the `minutes` allowed for them.
- **Topics** are facts, or exhibits if `kind` is `exhibit`. Each lists the `witnesses` who know it
  and any `preliminaries`, which are topics that come earlier in the list. A fact that's drawn from
  a document has that exhibit as a preliminary. A topic takes 1 minute unless `minutes` says more.
- **Claims** have `lines`, each a list of topics that together establish the claim. The first is
  preferred, and the rest are fallbacks. A claim is required unless `is_required` is false. List
  them in order of importance.

The outline can be replaced during the trial. But a topic that has an unstruck answer has to keep
its `text` and its `kind`, even to mend a typo. An outline that changes either gets 409
`topic_in_use`, with a message that names the topic's id, and nothing is saved. The topic's other
fields and its place in the list may change, and so may its words once its answers are struck out.

An answer can't be reinstated while its topic has another `text` or `kind` than when it was given.
That gets 409 `topic_reworded`, and it stays struck out. Put both back exactly, or mark the answer
again. **A rewording from before reinstating was added isn't known of**, so check the topic's words
before you reinstate an answer that was struck out then.

A witness may be renamed at any time, but **answers follow the id**, and not the name. If you swap
two witnesses' ids, or give one's id to someone else, their answers are put down to that person.

## Answers

Each marking is an answer of its own, and a witness's last unstruck answer on a topic is the one that
*stands*. Striking it out lets their earlier one stand again, so to correct a slip, strike it out
before you mark it again. A reinstated answer keeps its place, so a later one still stands over it.

A topic is *established* when an admission of it stands and its preliminaries are established, in
whichever order they were marked. One witness's denial doesn't undo another's admission, since
that's for the court to weigh, and the closing shows both. A denied or uncertain answer counts as
asked, so its topic isn't prompted again for that witness, unless it came too early.

A witness's time is used up by the minutes of their answers, struck ones included. The clock plays no
part, so an adjournment uses none.

## Routes

`POST /join` and `POST /login` take `{name, password}` and return a bearer token. `POST /logout`
ends the session, and `DELETE /me` deletes the account, along with the cases that it's the barrister
of. `POST /cases` takes `{title}` and makes the caller that case's barrister, and `GET /cases` lists
the cases that they're on.

When `JOIN_CODE` is set, `POST /join` needs a `Join-Code` header with exactly that value. Without
it, the reply is 403 `bad_join_code`, whether or not the name is taken. Logging in needs no code.

| Under `/cases/:id` | Who | What it does |
|-|-|-|
| `GET` | team | Shows the title and the team |
| `DELETE` | barrister | Deletes the case |
| `POST /juniors` | barrister | Adds the member called `{name}` |
| `DELETE /juniors/:junior` | barrister, or that junior | Removes a junior, by id |
| `PUT /outline` | barrister | Saves the outline |
| `GET /outline` | team | Shows it |
| `POST /witnesses/:witness/call` | barrister | Calls or recalls a witness |
| `POST /witnesses/:witness/uncall` | barrister | Empties the box, with no warning. The witness is waiting again as if they'd never been called, even if they'd been finished with and recalled. Any other id gets 409 `not_in_the_box`, and a witness who has an answer, struck or not, gets 409 `has_answers` |
| `POST /witnesses/:witness/finish` | barrister | Lists the required points still `unasked`. It's a 409, and the witness stays, unless `{leave_unasked}` has the id of each |
| `POST /answers` | team | Marks `{witness, topic, mark}`, with an optional `reference`, `words` and `minutes` |
| `GET /answers` | team | Lists the answers by number |
| `POST /answers/:number/strike` | team | Strikes one out, and lists the `topics` and `claims` that are `reopened`, and those that are `restored` because an earlier answer stands again. `same_reference` lists the answers that may be copies of it |
| `POST /answers/:number/reinstate` | team | Undoes a strike, and replies as one does. The answer keeps its number, its place and all that was marked, and uses no more minutes. If it isn't struck out, nothing changes |
| `GET /prompt` | team | The `next` topic, all the `topics` worth asking now, uncertain answers to `revisit`, and the `minutes` left and planned |
| `GET /plan` | team | The `topics` that fit each remaining witness's time, and the claims that those would establish |
| `GET /progress` | team | Whether each claim, fact and exhibit is `established`, `open` or `blocked`, and which are still needed |
| `GET /closing` | team | Each claim's best line, and the answers for and against each topic |

The two lists come in pages: pass a reply's `next` as `?from=`. A write that's retried with the same
`Idempotency-Key` header is done once, and gets its first reply while the caller is still on the
case. After that it gets 404, except that a retried removal of a junior or a case still gets its
204. An error is `{error, message}`, with the `field` at fault.

An answer may be marked twice, and striking out one copy leaves the other in the closing. So the
reply to a strike or a reinstatement has `same_reference`, even if nothing changed. It lists, in
ascending order, the numbers of that witness's other unstruck answers, on any topic, whose
`reference` is exactly this one's. It's empty if the reference is. Nothing else is struck. **A copy
with no reference, or a differently typed one, isn't found.**

Each prompt has a `fit`. It's `planned` if [the plan](#the-plan) gives the topic to this witness,
`spare` if it would with some one line of an open claim added, and otherwise `no_time`. Those with
`no_time` go last, even if they're last chances. Within each of the two groups, prompts are in the
order of their `reason`, and then of the outline:

| `reason` | The topic is |
|-|-|
| `required_last_chance` | On a required claim's first line that isn't blocked, and no later witness can supply it soon enough, whatever their minutes |
| `required_precaution` | Guarding against the loss of a required claim's fallback, which would leave with this witness. It's on the line ahead of that if they can settle it, and otherwise it's a last chance on the fallback |
| `optional_last_chance`, `optional_precaution` | The same, for an optional claim |
| `time_fallback` | Planned for this witness, though it has none of the other reasons. The prompt's `minutes` leave it out |
| `required`, `optional` | On a claim's first line that isn't blocked, but a later witness could supply it |

A denied or uncertain answer, on a fact or an exhibit, only counts as asked if both are true:
1. Just before it was marked, all the preliminaries that its topic then had were established. No
   later strike, reinstatement or outline changes whether that was so.
2. Earlier admissions that still stand establish all of its preliminaries in the current outline.

Otherwise the prompt, the plan, the progress report and the warning on finishing treat the topic as
not yet put to that witness, and it isn't listed to `revisit`. The answer still uses its minutes,
and the closing still cites it. **An answer that was saved before the first test was added is judged
by the second alone**, so a reinstatement or a new outline can still make it count as asked.

## The plan

`GET /plan` fits the open claims into the time that the witnesses have left. It's worked out afresh
each time, and **it isn't always the best possible**: another choice of lines or of witnesses may
fit more. When time is short the earlier claims win, so **list claims in order of importance**.

- `witnesses` has the one in the box and then those waiting, as `{id, topics, spare}`. `topics` is
  in the order to ask them, and `spare` is the minutes that they'd have over.
- `claims` has each claim as `{id, status, line}`. The status is `established`, `planned`, `no_time`
  if it's open but left out, or `blocked`. Only a planned claim has a `line`.

A line's *work* is its topics and every preliminary that they rest on, less what's admitted. A
witness can take a topic if they're among its `witnesses_left` and their minutes left cover it,
counting an overrun as 0. It's *due* at the last who can, and no later than the work that rests on
it. Topics are given out soonest due first, and then in the outline's order. Each goes to the first
witness who can take it, still has the minutes, and comes no earlier than the work that it rests on.
The work *fits* if every topic gets a witness.

The required claims, and then the optional ones, each get their first line whose work fits with all
that's been chosen. A second plan tries each claim's lines from the fewest minutes of work to the
most. It's used only if it has more required claims, or as many and more optional ones.

## Limits

- A barrister has at most 100 cases, and a case has at most 20 juniors and 10,000 answers.
- An outline has at most 100 witnesses, 2,000 topics and 500 claims. A claim has at most 10 lines,
  and any list of ids in an outline has at most 100.
- An outline is at most 2 MB as it's sent. Reading one fills in its defaults, so one that's within
  5% of the limit may be too large to send back as it is.
- Members are trusted, so there's no quota on the memory that their cases share. An outline of 2 MB
  can take 17 MB there.

## What's proved, and what's tested

### Proved, for any outline and any list of answers

To say what's blocked or a last chance, the service supposes that the remaining witnesses come in
order, that nobody is recalled, and that each admits every topic that they're listed for and haven't
been asked. **That ignores their minutes**, so a claim can be open with no time left for it. With
nobody in the box, the prompt is for the next of them.

What's established:
- A topic is established exactly when an admission of it stands and its preliminaries are
  established. A claim is established exactly when every topic on one of its lines is.
- A witness counts as asked about a topic exactly when an answer of theirs on it stands, unless it's
  denied or uncertain and fails either of the two tests above. The first test's result is worked out
  from the stored outline and answers as the answer is marked, and is stored with it.
- The progress report calls a claim or a topic established exactly when it is, and blocked exactly
  when the remaining witnesses can't establish it.
- It lists each fact and each exhibit once, under its own kind. One is needed exactly when it isn't
  established, and is on a line of a claim that isn't, or is a preliminary that such a line rests on.

The prompt:
- No exhibit or fact is prompted, or offered for revisiting, before its preliminaries are
  established. A topic that's been admitted isn't prompted.
- It has every topic that can be put to this witness now and has a `reason`, and no other. Each has
  the first reason in the table above that fits. A topic is a last chance exactly when an open
  claim's first line that isn't blocked would be lost if this witness weren't asked about it.
- No reason but `time_fallback` depends on anyone's minutes, so lack of time hides no other prompt.
- A prompt is `planned` exactly when the plan gives it to this witness. Those with `no_time` come
  last, and each of the two groups is in the order of its reasons. Telling `spare` from `no_time`
  is only tested.
- If the witness leaves when no last chance or precaution is prompted, that blocks no claim, and no
  line of an open claim. The later witnesses may still lack the time for it.

The plan:
- It lists the remaining witnesses and the claims, in order. A claim is `established` exactly when
  it is, and `blocked` exactly when the remaining witnesses can't establish it. Which of the others
  are planned, on which lines and with which witnesses, is only tested.

Finishing with a witness:
- The warning lists exactly the required points that they know and haven't been asked, and that
  nobody has admitted. A *required point* is a topic on any line of a required claim that isn't
  established, or a preliminary that such a line rests on.
- That includes a required topic that they only denied or were uncertain of before anyone had
  admitted one of its preliminaries. It also includes one whose answers from them all failed the
  first test, under any later outline and whatever is struck out by then.
- They're finished with exactly when the barrister has named every point in the warning. Calling
  another witness doesn't replace them, and no other route can finish with one.
- Calling a witness or finishing with one changes nobody else's stage, so nobody is put down as
  finished without that warning.

Uncalling:
- It's refused exactly when the witness isn't in the box, or has an answer. Otherwise they're
  waiting, and nobody else's stage changes. Nor do the outline and the answers.

Striking out:
- The answer with that number is struck, and nothing else that's stored changes. What's reported as
  reopened is exactly the topics and claims that were established and no longer are, and what's
  reported as restored is exactly those that weren't and now are.
- `same_reference` has exactly the numbers that it should, in ascending order.
- The same topics and claims are established as if the answer had never been given.
- If it was its topic's only admission, no topic that rests on that one is established. Topics that
  don't rest on it are untouched, and nothing is reopened while another admission of it stands.

Reinstating:
- It's refused exactly when there's no such answer, or the answer is struck out and its topic has
  another text or kind than it was given for. Otherwise the answer is unstruck, and nothing else
  that's stored changes. What's reopened and restored, and `same_reference`, are exact too.
- An answer that's only just been struck out can always be reinstated. The outline, the answers and
  the witnesses are then as they were, and those are all that reports and warnings are made from.

The closing:
- It cites every unstruck answer on the outline's topics once, as it was marked, and no struck one.
  One that stands is listed under its own mark, and any other as superseded.
- Each claim is shown as established exactly when it is. Its `line` is the first with the fewest
  topics missing, and `missing` lists just those. The rest of the line has admissions to cite.

### Proved of the stored data, for every route and job

These are checked on every write too, except for the last.
- Only a case's barrister changes its team, its outline or who is in the box, though a junior can
  leave. Only its team marks, strikes or reinstates its answers. A deleted case leaves no rows.
- While its case exists, an answer is never removed, and nothing about it changes except whether
  it's struck out. Answers are numbered with no gaps, and each is from a witness who was called.
- A witness leaves the box only by being finished with, or by being uncalled while they have no
  answer. Nobody else goes back to waiting. Answered topics, and witnesses who are in the box or
  finished, stay in the outline.
- A topic keeps its text and its kind while it has an answer that isn't struck out.
- An unstruck answer's topic has the text and kind that it had when the answer was marked, whatever
  was struck, reworded or reinstated in between. For an answer that was struck out before
  reinstating was added, that's the text and kind that it had at the upgrade.

An answer is stored with the witness, topic, mark, reference and words that its route was given, and
a strike or a reinstatement falls on the number that it was given. Finishing gets 200 just when the
witness has left.

Those rules aren't kept by refusing everything: the stored data is proved to take every outline,
call, uncall, finish, answer and strike that it should. That the routes refuse no more is only
tested.

### Proved of outsiders

- No reply or refusal from a route under `/cases/:id` depends on a case that the caller isn't on,
  or on whether it exists. No such route copies anything from one to where they could see it.
- `GET /cases` lists only the caller's cases, and `POST /cases` touches no other. That their pages
  and ids give nothing away is only tested.
- The access check lets the barrister do anything, lets her juniors do all that isn't reserved for
  her, and refuses everyone else.
- Only `POST /join` signs anyone up with a password, and only after the join code's check passes.
  It passes exactly when the server has no code, or the check is given the same bytes. Reading the
  setting and the header is only tested, and so is that no route makes an account in another way.

### Where the proofs stop

- They trust the store to keep its tables, and sign-in to say who is calling. They say nothing of
  timing, of a request that panics, or of data that's edited outside the server.
- They start once a request is read. That the outline is saved just as it was sent, with all of its
  preliminaries and lines, is only tested. So is that each route passes on what it was sent.
- They end before the reply is sent. That a report is made from the case's stored answers and
  witnesses, and the JSON that's sent, are only tested. So are the members' names in
  `GET /cases/:id`, and the stored reply to a retried write.
- They're about the tables, and not the files. **A deleted case's words can stay in the `DATA`
  folder** for a day, or for two if they're in a reply that was stored for retries.
- src/privacy.stet lists its routes by hand, so a new one isn't proved until it's added there.

### Only checked as it runs

The limits on a barrister's cases, on a case's juniors and on an outline's size, and that an
outline's ids fit together. That a report has read all of its case's answers, in the order of their
numbers, is checked on every call.

Every plan is checked before it's shown or prompted from, and the request fails if it's wrong. Each
topic has to be one to put to its witness, and their minutes have to fit that witness's time and
leave just what's `spare`. It's proved that if a plan passes, and its topics are admitted in order,
then nothing comes before its preliminaries and every planned claim is established. That plans do
pass, and the count of the minutes that a witness has used, are only tested.

That proof is about one plan, followed to its end. The plan is made again after each answer, so **a
planned claim can become `no_time` even when every prompt is followed and admitted on time**.

### Only tested

- The minutes, which answers are to be revisited, the order of prompts that have the same reason and
  of what's reopened and restored, the witnesses left, the progress report's lines, and the
  reports' wording, such as a topic's text in the closing. Random trials compare every report in
  full with a slow model, both directly and through the server. They have up to 5 witnesses and 9
  topics, replace the outline, undo calls, mark answers late, and strike and reinstate them.
- That the plan and each prompt's `fit` follow the rules above, in those trials and in others where
  time is short. So is that optional claims never lessen how many required ones are planned.
- That slipping an early denial or doubt into a trial changes no prompt, plan, progress report or
  warning, whatever is later struck, reinstated or saved. That's if it takes no minutes, and is the
  witness's first answer on the topic.
- That a short join code stops the server, that a refused join tells nothing of the name, and that
  the code reaches no reply, log or file.
- That answers survive crashes and races, and the largest case.
- That a prompt or a plan takes under 0.1 seconds with 20 witnesses, 300 topics and 100 claims, and
  under ten at the limits. slow/plan_speed.stet times that, and is run by hand.
