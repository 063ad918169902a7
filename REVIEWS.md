# Reviews

## 2027-01-09, at d9064a8

**No bug found.** All of this was tried over HTTP, on the built server:
- 2,200 random trials, with up to 100 witnesses and 270 topics, against a model written from
  README.md. Every plan, `fit`, warning, and reply to a strike or a reinstatement agreed with it.
- 67,000 small trials in which the barrister just follows `next`. See 2 below.
- Odd answer numbers, cursors, JSON and text. Strangers, juniors, join codes, retries, a deleted
  account whose name is taken again, and four callers at once followed by a kill.
- Data from the previous build, data reached through a link, a journal that's cut short, and a
  second server on the same folder. The last two stop the server from starting, and it says why.
- Outlines of 2 MB, with 10,000 answers of the greatest length. The slowest prompt took 3 seconds,
  or 5 with six at once, and no write took over a quarter of a second.

### For the owner to decide
Each of these was seen, and could hurt. All but the last follow from the rules as they're written.

1. **Reinstating a preliminary can silently drop an exhibit that was refused while it was struck
   out.** Use the ticket's outline, where the exhibit `x` needs `s`. Mark `s` admitted, strike 1,
   and mark `x` denied, as when the judge refuses it for lack of foundation. `x` is still planned.
   Now reinstate 1. The reply only lists `s` and `two` as restored, but nothing is prompted, `one`
   is `blocked`, and finishing with `{}` gets 200 with no warning. Marking `s` again instead has `x`
   prompted. The answer keeps its place, as the ticket asks, but this is the harm that rule 11 in
   NOTES.md is there to prevent. Should a refusal during the strike count as too early?
2. **Following the prompt can lose a required claim that was planned.** The only witness has 3
   minutes, and knows `r` (1 minute), `q` (2) and `s` (2). The required claims are `one` with the
   lines [q, r] and [s], `two` with [s], and `three` with [r]. The plan is `r` and then `s`, for all
   three claims. Once `r` is admitted, the plan and `next` change to `q`, and `two` is `no_time`,
   though `s` still fits and would give both. She's only warned of `s` on finishing, with no time
   left. 20 of the 67,000 trials ended with fewer required claims than were planned at the start.
   Should a plan be kept while it still fits, unless the new one is better?
3. **An old strike can be reinstated under other words** (NOTES.md's second question). On the
   previous build, admit "The light was green", strike it, and reword it to "The light was red".
   After the upgrade, reinstating gets 200, and the closing cites the admission for "red".
4. **A fact that's asked too early is used up,** unlike an exhibit. The fact `d` is drawn from the
   exhibit `x`. Mark `d` uncertain, and then `x` admitted. `d` is offered to `revisit`, but it isn't
   prompted, and finishing gives no warning of it.
5. **Marking the wrong witness isn't noticed.** An admission from someone who isn't listed for the
   topic gets 201 and establishes it, so the witness who does know it gets no prompt or warning.
6. **Swapping two witnesses' ids** gets 204, and puts one's answers and place in the box down to the
   other.
7. **A deleted case isn't erased at once.** An answer's words were still in the data folder after
   its case was deleted and the server restarted. The store takes a day or two to erase them.
8. **Two limits that few will meet.** An outline of just under 2 MB gets 413 if it's read and sent
   back. And a finish whose reply is over 1 MiB, as with 2,000 unasked topics of 900 characters,
   gets 409 `already_done` when it's retried, where README.md promises the first reply. That's the
   server library's limit, and the witness is finished with just once.
