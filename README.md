# Witness Examination Planner

An HTTP service that prompts a barrister's next topic from the answers just given. She saves an
outline, and her junior marks each answer as admitted, denied or uncertain. The service drops
needless questions, opens fallback lines, favors what no later witness can supply, and assembles
the references for her closing speech.

## Running it

`stet build` writes the server to `tmp/main`. It listens on `HOST` and `PORT` (127.0.0.1:8080), and
keeps its data in the folder `DATA` (`data`). Anyone who can reach it can join.

```sh
api=http://127.0.0.1:8080
field() { sed "s/.*\"$1\":\"\([^\"]*\)\".*/\1/"; }
token=$(curl -s $api/join --json '{"name": "ann", "password": "a long password"}' | field token)
ann() { curl -s -w '\n' -H "Authorization: Bearer $token" "$@"; }
case=$api/cases/$(ann $api/cases --json '{"title": "Hale v Marsh"}' | field id)

ann -X PUT $case/outline --json '{
  "witnesses": [
    {"id": "clerk", "name": "Cara Clerk", "minutes": 10},
    {"id": "driver", "name": "Dev Driver", "minutes": 10}],
  "topics": [
    {"id": "signature", "text": "She knows the signature", "witnesses": ["clerk"]},
    {"id": "contract", "kind": "exhibit", "text": "The contract", "witnesses": ["clerk"],
     "preliminaries": ["signature"], "minutes": 3},
    {"id": "handshake", "text": "They shook hands on it", "witnesses": ["driver"]}],
  "claims": [
    {"id": "sale", "text": "There was a sale", "lines": [["contract"], ["handshake"]]}]}'

ann -X POST $case/witnesses/clerk/call
ann $case/prompt                              # next is the signature
ann $case/answers --json '{"witness": "clerk", "topic": "signature", "mark": "admitted"}'
ann $case/prompt                              # next is the contract
ann $case/witnesses/clerk/finish --json '{}'  # 409: the contract is still unasked
ann $case/answers --json '{"witness": "clerk", "topic": "contract", "mark": "admitted",
  "reference": "Day 1, p. 14", "words": "That is the one"}'
ann $case/closing                             # the sale is established
ann -X POST $case/answers/1/strike            # reopens the signature, the contract and the sale
```

## The outline

- **Witnesses** are in the order that they'll be called, each with the `minutes` allowed for them.
- **Topics** are facts, or exhibits if `kind` is `exhibit`. Each lists the `witnesses` who know it
  and any `preliminaries`, which are topics that come earlier in the list. A fact that's drawn from
  a document has that exhibit as a preliminary. A topic takes 1 minute unless `minutes` says more.
- **Claims** have `lines`, each a list of topics that together establish the claim. The first is
  preferred, and the rest are fallbacks. A claim is required unless `is_required` is false.

## Routes

`POST /join` and `POST /login` take `{name, password}` and return a bearer token. `POST /logout`
ends the session, and `DELETE /me` deletes the account. `POST /cases` takes `{title}` and makes the
caller that case's barrister, and `GET /cases` lists the cases that they're on.

| Under `/cases/:id` | Who | What it does |
|-|-|-|
| `GET` | team | Shows the title and the team |
| `DELETE` | barrister | Deletes the case |
| `POST /juniors` | barrister | Adds the member called `{name}` |
| `DELETE /juniors/:junior` | barrister, or that junior | Removes a junior, by id |
| `PUT /outline` | barrister | Saves the outline |
| `GET /outline` | team | Shows it |
| `POST /witnesses/:witness/call` | barrister | Calls or recalls a witness |
| `POST /witnesses/:witness/finish` | barrister | Lists the required points still `unasked`. It's a 409, and the witness stays, unless `{leave_unasked}` has the id of each |
| `POST /answers` | team | Marks `{witness, topic, mark}`, with an optional `reference`, `words` and `minutes` |
| `GET /answers` | team | Lists the answers by number |
| `POST /answers/:number/strike` | team | Strikes one out, and lists what's `reopened` |
| `GET /prompt` | team | The `next` topic, all the `topics` worth asking now, uncertain answers to `revisit`, and the `minutes` left and planned |
| `GET /progress` | team | Whether each claim, fact and exhibit is `established`, `open` or `blocked`, and which are still needed |
| `GET /closing` | team | Each claim's best line, and the answers for and against each topic |

The two lists come in pages: pass a reply's `next` as `?from=`. A write that's retried with the same
`Idempotency-Key` header is done once. An error is `{error, message}`, with the `field` at fault.

Prompts are in the order of their `reason`, and then of the outline:

| `reason` | The topic is |
|-|-|
| `required_last_chance` | On a required claim's first line that isn't blocked, and no later witness can supply it in time |
| `required_precaution` | A last chance on a fallback, when the line ahead of it has to wait for a later witness |
| `optional_last_chance`, `optional_precaution` | The same, for an optional claim |
| `required`, `optional` | On a claim's first line that isn't blocked, but a later witness could supply it |

## What's proved, and what's tested

Proved, for any outline and any list of answers:
- A topic is established exactly when some witness's last unstruck answer admits it and its
  preliminaries are established. A claim is established exactly when all of one of its lines is.
- A struck answer counts for nothing: the same topics are established as if it had never been given.
- No exhibit or fact is prompted, or offered for revisiting, before its preliminaries are
  established. A topic that's been admitted isn't prompted.
- Finishing with a witness lists exactly the required points that they know and haven't answered,
  and that nobody has admitted. They leave the box exactly when the barrister has named them all,
  and calling another witness doesn't replace them.
- Topics that are marked as last chances come before the others. Which they are is only tested.
- Every closing reference matches an unstruck answer on its topic, and one that's listed as admitted
  is an admission that stands. That none is left out is only tested.
- The access check passes for the barrister, and for her juniors in all but her own actions, and
  refuses everyone else. That each route asks it the right question is only tested.

Checked on every write: only a case's team changes it, an answer is never lost or rewritten except
to strike it out, and a deleted case leaves no rows behind.

Only tested:
- Which topics are prompted and why, and what's reported as established or blocked. These are
  compared on random trials with a slow model that plays each trial through.
- The minutes, the rest of the reports, and the code that loads a case and sends the replies.
- That answers survive crashes and races, that teams are kept apart, and the largest case.
