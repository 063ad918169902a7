# Reviews

## 2027-01-09, at d9064a8

**No bug found.** All of this was tried over HTTP, on the built server:
- 2,200 random trials, with up to 100 witnesses and 270 topics, against a model written from
  README.md. Every plan, `fit`, warning, and reply to a strike or a reinstatement agreed with it.
- 67,000 small trials in which the barrister just follows `next`. See 2 below.
- Odd answer numbers, cursors, JSON and text. Strangers, juniors, join codes, retries, a deleted
  account whose name is taken again, and four callers at once followed by a kill.
- Data from the previous build, data reached through a link, a journal that's cut short, and a
  second server on the same folder. The last two stop the server from starting, and it says why.
- Outlines of 2 MB, with 10,000 answers of the greatest length. The slowest prompt took 3 seconds,
  or 5 with six at once, and no write took over a quarter of a second.

### For the owner to decide
Each of these was seen, and could hurt. All but the last follow from the rules as they're written.

1. **Reinstating a preliminary can silently drop an exhibit that was refused while it was struck
   out.** Use the ticket's outline, where the exhibit `x` needs `s`. Mark `s` admitted, strike 1,
   and mark `x` denied, as when the judge refuses it for lack of foundation. `x` is still planned.
   Now reinstate 1. The reply only lists `s` and `two` as restored, but nothing is prompted, `one`
   is `blocked`, and finishing with `{}` gets 200 with no warning. Marking `s` again instead has `x`
   prompted. The answer keeps its place, as the ticket asks, but this is the harm that rule 11 in
   NOTES.md is there to prevent. Should a refusal during the strike count as too early?
2. **Following the prompt can lose a required claim that was planned.** The only witness has 3
   minutes, and knows `r` (1 minute), `q` (2) and `s` (2). The required claims are `one` with the
   lines [q, r] and [s], `two` with [s], and `three` with [r]. The plan is `r` and then `s`, for all
   three claims. Once `r` is admitted, the plan and `next` change to `q`, and `two` is `no_time`,
   though `s` still fits and would give both. She's only warned of `s` on finishing, with no time
   left. 20 of the 67,000 trials ended with fewer required claims than were planned at the start.
   Should a plan be kept while it still fits, unless the new one is better?
3. **An old strike can be reinstated under other words** (NOTES.md's second question). On the
   previous build, admit "The light was green", strike it, and reword it to "The light was red".
   After the upgrade, reinstating gets 200, and the closing cites the admission for "red".
4. **A fact that's asked too early is used up,** unlike an exhibit. The fact `d` is drawn from the
   exhibit `x`. Mark `d` uncertain, and then `x` admitted. `d` is offered to `revisit`, but it isn't
   prompted, and finishing gives no warning of it.
5. **Marking the wrong witness isn't noticed.** An admission from someone who isn't listed for the
   topic gets 201 and establishes it, so the witness who does know it gets no prompt or warning.
6. **Swapping two witnesses' ids** gets 204, and puts one's answers and place in the box down to the
   other.
7. **A deleted case isn't erased at once.** An answer's words were still in the data folder after
   its case was deleted and the server restarted. The store takes a day or two to erase them.
8. **Two limits that few will meet.** An outline of just under 2 MB gets 413 if it's read and sent
   back. And a finish whose reply is over 1 MiB, as with 2,000 unasked topics of 900 characters,
   gets 409 `already_done` when it's retried, where README.md promises the first reply. That's the
   server library's limit, and the witness is finished with just once.

## 2027-01-09, a second look, at 0968034

**No bug found.** This read the code again, and tried what the first review doesn't list, over HTTP:
- Rewording a topic that has 10,000 struck answers, all of the greatest length, and then restarting,
  putting it back and reinstating. Deleting that barrister's account, with a kill straight after.
- 30 kills and SIGTERMs among writes, six of them while the journal was being rewritten, and a
  journal that can't grow. No answer that got 201 was lost, and no retried one was stored twice.
- 1,240 races: rewording against reinstating, an empty outline against a call, deleting a case
  against marking, and deleting an account against being made a junior. Also many callers at the
  limits on cases and juniors, and 16 with one `Idempotency-Key`.
- Misspelled, null and repeated fields, names in another case, a key that's used for another route
  or case, a finish with an out-of-date list, and paging while a case is deleted.
- Five more shapes of outline that are built to be slow. A prompt took at most 0.05 seconds with 300
  topics, and 2.2 at the limits. With slow/plan_speed.stet's largest, it took 5 among 16 busy
  callers, and a team of 21 who all asked at once waited 10. Another case was still served promptly.

### For the owner to decide
Each of these was seen, and is how README.md, NOTES.md or the server library says it works. The
numbers go on from the list above. Except in 10, the outline is the ticket's: `a` has 10 minutes,
and knows the fact `s` and the exhibit `x`, which needs `s`. `one` needs `x`, and `two` needs `s`.

9. **Removing a preliminary can silently drop an exhibit that was refused too early.** Mark `x`
   denied, and it's still planned. Save the outline without its preliminary, as when the other side
   agrees the foundation. That gets 204, but `x` isn't prompted and `one` is `blocked`. Once `s` is
   admitted, finishing with `{}` gets 200 with no warning. README.md does say "in the current
   outline", but like 1, this is the harm that rule 11 is there to prevent. Should a refusal be
   judged by the preliminaries that the exhibit had at the time too?
10. **Calling the wrong witness can't be undone, and it empties the right one's prompt.** `a` knows
    `s`, and `b` knows `x`. The only claim is `one`, and `s` is a last chance. Call `b` by mistake.
    The only way on is to finish with him, leaving `x`, and call `a`. Now nothing is prompted and
    `one` is `blocked`, since the plan recalls nobody. Only the warning on finishing names `s`.
    Striking `s` after `a` has finished blocks `one` too, and nothing suggests recalling her.
    Should the barrister be able to say that a finished witness will be back (rule 8)?
11. **If an answer is marked twice, the closing still quotes it after the strike.** Mark `s`
    admitted twice with the same reference and words, as two juniors might, and strike 2. Nothing is
    reopened, `x` is still prompted, and the closing cites the same words as answer 1. The reply's
    empty lists are the only sign. Should a strike name the answers that have the same reference?
12. **A slip in an answer's minutes can't be corrected.** Mark `s` with 20 minutes in place of 2,
    strike it, and mark it again. `minutes.left` is -12, and `one` is `no_time`. The only cure is
    for the barrister to give the witness more minutes in the outline.
13. **When memory is short, a large case gets no prompt.** With `STET_MEMORY=512M`, one member saved
    25 outlines of 2 MB. A prompt for one of them then got 500 `over_cpu`, and 503 after a restart,
    though a small case still worked. With 256M, eight prompts at once for a case at the limits had
    two such 500s. README.md doesn't say how much memory to give the server.
14. **A write that was refused runs again when it's retried,** where README.md says that it gets its
    first reply. A finish that got 409 got 200 under the same key, once the points had been asked.
    That's the server library's way, and nothing is done twice.
