# Reviews

## 2027-01-08, at 1a4e2f7

### What was tried
All of it ran against the built server, on Postgres. Only the slow removal below went wrong.
- 1,200 made-up pieces with two copies each, through 48,000 removals, returns, decisions and
  restatings. They had many ties, unsorted passages, and names and skills such as `null`, `{x,y}` and
  `a"b\`. Every copy, sheet and refusal agreed with a separate model, which tries every set of passages.
- Strangers, removed dancers and dancers outside the cast. Malformed bodies, odd ids and paging, the
  longest names, and an idempotency key that's repeated or reused.
- 300 races over two servers, each with two returns, a removal, a decision and two restatings.
- A kill during a restating, and whole casts restating at once, with up to 400 copies of 500 passages.
- An upgrade from 151d20d, with hidden characters and unsaved losses, and then a return.

### Bugs
**1. A removal within the limits runs out of time and gets 500, so the role can't be removed.**
It takes an unusual piece, and nothing is lost.
- Input: a piece of 40 roles. Moon has 500 passages that need no skill, and the others have none. For
  i from 0 to 499, passage i starts at 10 × i. An even one lasts 6 seconds and goes from left to right,
  and an odd one lasts 5 and goes from right to left. The second role's dancer states a
  `crossing_seconds` of 86400, as someone who can't cross backstage would, and no limits. Every other
  dancer states a crossing of 10 and a `max_stage_seconds` of 0. Make a copy, and remove Moon.
- Right: 200, with all 500 passages given to the second role, since each starts on the side where the
  last one ended. NOTES.md allows this size, and README.md says that a removal succeeds when its role
  is in the cast with another.
- Seen: 500 after 5 seconds, each of three times, with "this needs more CPU time than a request's limit
  of 5000 ms". Moon is still in the cast. A crossing of 5000 gets 500 too.
- For scale: with 200, 300 and 400 passages it succeeds, in 0.4, 1.3 and 3.0 seconds. With all 500,
  it takes at most 0.3 seconds if the crossing is 30 or 600, or if the sides and lengths are random.

### For the owner to decide
README.md or NOTES.md gives each of these, so they aren't counted as bugs. Each was tried.
1. **Should a passage that a return takes from another dancer be marked?** Wind has "gust" (0–10, left
   to left) and crosses in 30. It has taken Moon's "carry" (10–20, left to right) and Sea's "solo"
   (25–325, right to right). When Moon comes back, the five-minute solo is unfilled, with no `lost_by`
   and no warning, so it looks like one that was never filled. Removing Moon again doesn't restore it.
   This is the open question in NOTES.md.
2. **Should more invisible characters be refused?** "tilt" followed by U+FE0F, U+034F, U+3164 or a
   joiner is accepted as a skill. A dancer who restated with the U+FE0F spelling lost their passage, and
   the director saw `lacks_skill` "tilt". Correcting it didn't bring the passage back. A piece can also
   have three roles that all read "Zoë", and a name can be U+200B alone.
3. **Should a dancer be told what a restating costs them?** The reply is an empty 204, even if a
   mistyped skill has just cost them passages in every copy. Only a director can give those back, one
   copy at a time.
4. **Should a dancer who's shut out still be given passages?** One whose token had been ended was given
   one by the next removal, though they could no longer read their sheet or restate.
5. **May a partner tell that a dancer has a limit?** When Wind lowered theirs from 60 to 59, Sea's
   sheet went from `new_pairing` to `partner_missing`. The passage needed no skill and no crossing, so
   only a limit or a director could have caused that.

The owner has already settled two more, which behave as described. A director who signed in as a
dancer could withdraw their limit and list a skill for them. A removal gave a dancer with a limit of
100 one passage of 60 seconds, where two of 50 would have fitted.
