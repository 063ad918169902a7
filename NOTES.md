# Notes

## Open questions about the spec
None.

## Rules that must always hold
1. An exhibit is never prompted before its listed preliminaries are established.
2. Finishing with a witness always warns me of the required points that I haven't asked them.
3. When an answer is struck out, every conclusion that depended solely on it is open again, and
   whatever has other support stays established.
4. My closing speech never cites an answer while it's struck out.
5. Among the prompts that there's time for, and again among those that there isn't, what no later
   witness can supply comes before what can wait. I'm never told that a line can wait if that would
   cost me its fallback.
6. An answer that was marked is never lost while its case exists, and nothing about it ever changes,
   except whether it's struck out.
7. Nobody outside my team can see or change my case, or tell from any reply that it exists.
8. Nobody is put down as finished without the warning. A witness leaves the box only by being
   finished with or uncalled, and only uncalling makes them wait again. One who has an answer, even
   a struck one, never goes back to waiting.
9. The outline keeps each witness who is in the box or finished, and each topic that has an answer.
10. A case's answers are numbered from 1 with no gaps, and each is from a witness who was called.
11. A topic that was denied or uncertain before its preliminaries never drops out of my prompts or
    warnings because of that answer, whatever is later struck, reinstated or saved. But a
    `time_fallback` may go once it's no longer planned, even if that answer used the minutes.
12. While an answer is unstruck, its topic keeps its words and its kind. So it's only reinstated
    under the ones that it was given for.
13. When a join code is set, nobody gets an account without it.
14. If the plan's topics are admitted in its order and at their minutes, every planned claim is
    established, nothing comes before its preliminaries, and no witness needs more than their time.
15. Lack of time never hides a prompt or a warning. But a `time_fallback` may go once it's no longer
    planned, whatever used the minutes.
16. Optional claims never lessen how many required ones are planned.
17. If I strike out an unstruck answer and reinstate it straight away, my answers, prompt, plan,
    progress report, warnings and closing are all as they were before the strike.

## Other rules
- A witness's last unstruck answer on a topic is the one that stands, so striking it out lets their
  earlier one stand again. Each marking is an answer of its own, so to correct a slip, strike it out
  before marking it again. A reinstated answer keeps its place, so a later one still stands over it.
- A denied or uncertain answer counts as asked, and isn't prompted again for that witness unless
  it's struck out. README.md gives the exception, for one that comes too early.
- Only admissions that still stand lay a topic's foundation. So if a witness repeats the only
  admission of a preliminary after the topic was denied or uncertain, the topic is offered again.
- Only the answer that stands is judged. So one that's too early has its topic offered again, even
  if the same witness had already refused it in good time.
- An answer is taken from any witness who has been called, even one who has finished or isn't listed
  for that topic. One that's admitted before its preliminaries counts once they're established.
- Any witness's admission counts for a preliminary. To insist on the witness who is shown the
  exhibit, list a preliminary that only they know.
- One witness's denial doesn't undo another's admission, since that's for the court to weigh. The
  fact stays established, and the closing references show both answers.
- The required points are every topic on any line of a required claim that isn't established yet,
  with its preliminaries. That includes fallback lines and blocked ones, so the warning can name a
  topic that was never prompted.
- A topic that no open claim leads to is never prompted, even if it's an exhibit.
- The plan supposes that the waiting witnesses come in the outline's order, and that nobody is
  recalled. With nobody in the box, the prompt is for the next of them.
- Minutes decide a prompt's `fit`, and whether a `time_fallback` is added, but no other reason. So
  a topic that a later witness knows isn't a last chance, even if they're allowed 0 minutes.
- In the plan, a topic still rests on the preliminaries of a preliminary that was admitted early.
- The second plan ranks a line by the minutes of all its work, including any that it shares with
  the lines chosen so far.
- Court time is the sum of a witness's answers' minutes, struck ones included, and not the clock's,
  so an adjournment uses none. Running out is reported, and hides no topic.
- The outline can be replaced during the trial, as long as it keeps rules 9 and 12.
- Members are trusted, so there's no quota on the memory that their cases share. An outline of 2 MB
  can take 17 MB there.
- Wrong join codes aren't counted or slowed down. A code that begins or ends with whitespace can't
  be sent in a header, so nobody can join with it.
- Any member can be made a junior by name, without being asked, and can leave. Deleting an account
  deletes the cases that it's the barrister of.
- Retrying a write to a case gets 404 once the caller is off it, or it's deleted. But a retried
  removal of a junior or a case still gets its 204.
- A barrister has at most 100 cases. A case has at most 20 juniors and 10,000 answers, and an
  outline of 2 MB with 100 witnesses, 2,000 topics and 500 claims. A claim has at most 10 lines, and
  any list of ids in an outline at most 100. The 2 MB is as it's sent. Reading an outline fills in
  its defaults, so one that's within 5% of the limit may be too large to send back as it is.
