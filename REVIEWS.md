# Reviews

## 2027-01-08, at 1a4e2f7

### What was tried
All of it ran against the built server, on Postgres. Only the slow removal below went wrong.
- 1,200 made-up pieces with two copies each, through 48,000 removals, returns, decisions and
  restatings. They had many ties, unsorted passages, and names and skills such as `null`, `{x,y}` and
  `a"b\`. Every copy, sheet and refusal agreed with a separate model, which tries every set of passages.
- Strangers, removed dancers and dancers outside the cast. Malformed bodies, odd ids and paging, the
  longest names, and an idempotency key that's repeated or reused.
- 300 races over two servers, each with two returns, a removal, a decision and two restatings.
- A kill during a restating, and whole casts restating at once, with up to 400 copies of 500 passages.
- An upgrade from 151d20d, with hidden characters and unsaved losses, and then a return.

### Bugs
**1. A removal within the limits runs out of time and gets 500, so the role can't be removed.**
It takes an unusual piece, and nothing is lost.
- Input: a piece of 40 roles. Moon has 500 passages that need no skill, and the others have none. For
  i from 0 to 499, passage i starts at 10 × i. An even one lasts 6 seconds and goes from left to right,
  and an odd one lasts 5 and goes from right to left. The second role's dancer states a
  `crossing_seconds` of 86400, as someone who can't cross backstage would, and no limits. Every other
  dancer states a crossing of 10 and a `max_stage_seconds` of 0. Make a copy, and remove Moon.
- Right: 200, with all 500 passages given to the second role, since each starts on the side where the
  last one ended. NOTES.md allows this size, and README.md says that a removal succeeds when its role
  is in the cast with another.
- Seen: 500 after 5 seconds, each of three times, with "this needs more CPU time than a request's limit
  of 5000 ms". Moon is still in the cast. A crossing of 5000 gets 500 too.
- For scale: with 200, 300 and 400 passages it succeeds, in 0.4, 1.3 and 3.0 seconds. With all 500,
  it takes at most 0.3 seconds if the crossing is 30 or 600, or if the sides and lengths are random.

### For the owner to decide
README.md or NOTES.md gives each of these, so they aren't counted as bugs. Each was tried.
1. **Should a passage that a return takes from another dancer be marked?** Wind has "gust" (0–10, left
   to left) and crosses in 30. It has taken Moon's "carry" (10–20, left to right) and Sea's "solo"
   (25–325, right to right). When Moon comes back, the five-minute solo is unfilled, with no `lost_by`
   and no warning, so it looks like one that was never filled. Removing Moon again doesn't restore it.
   This is the open question in NOTES.md.
2. **Should more invisible characters be refused?** "tilt" followed by U+FE0F, U+034F, U+3164 or a
   joiner is accepted as a skill. A dancer who restated with the U+FE0F spelling lost their passage, and
   the director saw `lacks_skill` "tilt". Correcting it didn't bring the passage back. A piece can also
   have three roles that all read "Zoë", and a name can be U+200B alone.
3. **Should a dancer be told what a restating costs them?** The reply is an empty 204, even if a
   mistyped skill has just cost them passages in every copy. Only a director can give those back, one
   copy at a time.
4. **Should a dancer who's shut out still be given passages?** One whose token had been ended was given
   one by the next removal, though they could no longer read their sheet or restate.
5. **May a partner tell that a dancer has a limit?** When Wind lowered theirs from 60 to 59, Sea's
   sheet went from `new_pairing` to `partner_missing`. The passage needed no skill and no crossing, so
   only a limit or a director could have caused that.

The owner has already settled two more, which behave as described. A director who signed in as a
dancer could withdraw their limit and list a skill for them. A removal gave a dancer with a limit of
100 one passage of 60 seconds, where two of 50 would have fitted.

## 2027-01-09, at 027b0f4

### What was tried
This looked where the review above didn't, against the built server on Postgres. The code is the same,
so that review's bug and questions are still open. Only the ended token below went wrong.
- A token that's ended while its request is still arriving, or while its connection is kept open.
- The database's connection cut 181 times, before and after each message of a restating, removal,
  return, decision, new copy and new token, with and without an idempotency key. Nothing was half
  saved, and every request that saved and then failed said that it may have been done.
- A copy's row locked for 40 seconds, 200 deletions that raced a restating and a return, and a key
  that's repeated after a deletion, or used on another copy or by another dancer.
- 40 removals at once on one copy, over two servers, and then 40 returns. Removals while 20 dancers
  restated without a pause.
- Pieces of up to 4 MB with skills in ten spellings, such as Greek, Korean and stacked accents. Paging
  through 2,001 accounts. A copy with 8,664 rehearsals, whose reply is 30 MB, read by 40 callers at once.
- Restating in 5,000 copies of 40 passages (0.6 s), and in 3,000 copies of 500 (11 s). Removals from
  60 random pieces of 500 passages, of which the slowest took 0.1 s.
- Misspelled, repeated and escaped JSON fields, and odd values of `ADMIN_TOKEN`.
- Timing a sheet. It takes about 1 ms longer if another dancer lists 100 long skills. Whether they had
  limits made no more difference than there was between two runs.

Not tried: restoring a backup, or a database that isn't UTF-8. The development database's user may not
create another.

### Bugs
**1. A director who has been shut out can issue themselves a new token, and so can't be kept out.**
An ended token still counts for about 3 seconds, for a request that it had begun. Staying in takes a
script that's already running, as a thief or a director who expects to be dismissed could have.
- Input: add a director, here with the id 2, and issue their token, OLD.
  1. On a raw connection, send `POST /accounts/2/token` with OLD, `content-type: application/json`,
     `content-length: 2`, and only the `{` of its body.
  2. As the admin, call `POST /accounts/2/token`, and keep its token, NEW. `GET /me` with OLD now gets 401.
  3. Within 2.5 seconds of step 1, send the `}`.
- Right: the held request is refused, and NEW stays the account's token. README.md says that issuing a
  token "ends the last one", and NOTES.md that a director shuts out anyone but the admin that way.
- Seen: 201 with a third token, which works as a director's, and NEW gets 401. A script that began such
  a request every 0.2 seconds, and finished one when its token stopped working, was back in after each
  of 20 shut-outs at random moments. It could then read `GET /accounts`, with everyone's abilities.
- Other requests that were held for 0.8 seconds also succeeded after their token had been ended:
  `POST /accounts` for a new director, `DELETE /tours/:id`, a removal, `POST /pieces`, `POST /tours`,
  `PUT /me/abilities` and `GET /accounts`.
- For scale: held for 3.5 seconds or more, the request gets 503 and "nothing was done". With a token
  that hasn't been ended, it still succeeds after 35.
