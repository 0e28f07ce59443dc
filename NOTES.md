# Notes

## Open questions
- **Does a dancer have to accept an offer?** The spec says that passages are "offered", but gives a
  passage only three ends: reassigned, cut or unfilled. So an offer takes effect at once, and the
  director can overrule it.
- **Does crossing time bind the original choreography?** The spec asks it of reassignments. So a
  dancer's own passages are never refused or dropped for their skills or for a crossing between two
  of them.
- **What if a dancer withdraws a skill, or needs longer to cross, after a reassignment?** Their word
  wins: the passage is listed as unfilled from then on. Nobody is notified.
- **Is one service one company?** It's taken to be. Every director can change every touring copy.

## Rules that must always hold
1. Nobody is given two passages that overlap.
2. Nobody is made their own partner.
3. Nobody takes over a passage that needs a skill they haven't listed.
4. Whoever takes over a passage has the time they asked for to cross the stage, before and after it.
5. Every passage of a removed role is reassigned, cut by a director or listed as unfilled, and
   everyone who stays keeps their own passages.
6. The original piece never changes.
7. Only a dancer says what they can do, and other dancers don't see it.
