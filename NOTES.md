# Notes

## Open questions about the spec
- **Must an exhibit's preliminaries come from the witness who is shown it?** For now any witness's
  admission counts. To insist on one witness, list a preliminary that only they know.
- **Does one witness's denial undo another's admission?** For now it doesn't, since that's for the
  court to weigh. The fact stays established, and the closing references show both answers.
- **Which points are "required"?** For now, every topic on any line of a required claim that isn't
  established yet, with its preliminaries. That includes fallback lines and blocked ones, so the
  warning can name a topic that was never prompted. One warning too many seemed the lesser harm.

## Rules that must always hold
1. An exhibit is never prompted before its listed preliminaries are established.
2. Finishing with a witness always warns me of the required points that I haven't asked them.
3. When an answer is struck out, every conclusion that depended solely on it is open again, and
   whatever has other support stays established.
4. My closing speech never cites an answer that was struck out.
5. What no later witness can supply is prompted before what can wait.
6. An answer that was marked is never lost or rewritten while its case exists. It can only be
   struck out.
7. Nobody outside my team can see or change my case.
