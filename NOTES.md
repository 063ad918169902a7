# Notes

## Open questions about the spec
None.

## Rules that must always hold
1. An exhibit is never prompted before its listed preliminaries are established.
2. Finishing with a witness always warns me of the required points that I haven't asked them, and
   nobody is put down as finished without that warning.
3. When an answer is struck out, every conclusion that depended solely on it is open again, and
   whatever has other support stays established. My closing speech never cites it while it's struck.
4. If I strike out an unstruck answer and reinstate it straight away, my answers, prompt, plan,
   progress report, warnings and closing are all as they were before the strike.
5. An answer that was marked is never lost while its case exists, and nothing about it ever changes,
   except whether it's struck out. A case's answers are numbered from 1 with no gaps.
6. Each answer is from a witness who was called, and who never goes back to waiting, even if it's
   struck out. A witness leaves the box only by being finished with or uncalled, and only uncalling
   makes them wait again.
7. The outline keeps each witness who is in the box or finished, and each topic that has an answer.
8. While an answer is unstruck, its topic keeps its words and its kind. So it's only reinstated
   under the ones that it was given for.
9. Among the prompts that there's time for, and again among those that there isn't, what no later
   witness can supply comes before what can wait. I'm never told that a line can wait if that would
   cost me its fallback.
10. Lack of time never hides a prompt or a warning. Nor does an answer that was denied or uncertain
    before its topic's preliminaries, whatever is later struck, reinstated or saved. But a
    `time_fallback` may go once it's no longer planned, whatever used the minutes.
11. If the plan's topics are admitted in its order and at their minutes, every planned claim is
    established, nothing comes before its preliminaries, and no witness needs more than their time.
12. Optional claims never lessen how many required ones are planned.
13. Nobody outside my team can see or change my case, or tell from any reply that it exists.
14. When a join code is set, nobody gets an account without it.

## Other rules
- An answer is taken from any witness who has been called, even one who has finished or isn't listed
  for that topic.
- Any witness's admission counts for a preliminary. To insist on the witness who is shown the
  exhibit, list a preliminary that only they know.
- Only the answers that stand are judged for whether a refusal was early. So a topic is offered
  again if its witness refuses it early after refusing it in good time, or if a witness repeats the
  only admission of its preliminary after the refusal.
- A topic that no open claim leads to is never prompted, even if it's an exhibit.
- In the plan, a topic still rests on the preliminaries of a preliminary that was admitted early.
- The second plan ranks a line by the minutes of all its work, including any that it shares with
  the lines chosen so far.
- Wrong join codes aren't counted or slowed down. A code that begins or ends with whitespace can't
  be sent in a header, so nobody can join with it.
- Any member can be made a junior by name, without being asked.
