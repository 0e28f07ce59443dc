# Notes

## Rules that must always hold
1. Nobody is given two passages that overlap, or is made their own partner.
2. Whoever has taken a passage over has listed its skills, has their crossing time and their rest
   before and after it, and is within their most time on stage. A director can't overrule any of that.
3. Every passage of a removed role is reassigned, cut by a director or listed as unfilled. A role
   that's in the cast has all of its own passages, and one that has just come back has no others.
4. The original piece never changes.
5. Only a director's removal, decision or return adds a passage to a sheet or brings a role back, and
   it changes no other copy.
6. A dancer whose passages all still fit what they now state loses none, and nobody loses one by
   another dancer's restating.
7. No passage is lost in silence. One that a restating or a return takes off a sheet has `lost_by`,
   unless it went back to its own role, and a restating's reply counts exactly what it cost that dancer.
8. Only a dancer states or withdraws their skills, crossing time and limits, and other dancers don't
   see them. Directors issue the tokens, and are trusted not to sign in as a dancer.
9. An account has at most one token that works. Nothing is done or shown for one that has ended, so
   whoever is shut out stays out.

These also hold when a dancer restates just as a director changes one of their copies.

## Other rules
- One service is one company, so every director can change every touring copy.
- An offer takes effect at once. Its dancer needn't accept it, and a director can overrule it.
- A remaining role's own passages are never dropped, whatever its dancer states. If they don't fit, the
  director gets warnings, which block nothing. A dancer whose own passages exceed their most time on
  stage takes nothing over.
- `skills` and `crossing_seconds` are always required. A limit that a request leaves out stays as last
  stated, and `null` withdraws it.
- Crossing isn't rest, so where a dancer changes sides the gap has to cover both. Only the
  neighboring passages on their sheet count.
- The most time on stage is for each copy, and counts the dancer's own passages. Exactly that much
  is allowed.
- `needs_rest` is given only if no other obstacle but `over_limit` applies, and `over_limit` only if
  none does. That goes for a whole request of decisions too. A refusal for either names a passage
  that the request gave out, if one has that obstacle.
- A sheet may name a dancer's new partner, though that shows that the partner has the passage's
  skills. Rule 8 allows it, and README.md lists what can be worked out.
- A dancer has one role in a piece, and a copy starts with the piece's cast. To recast or correct a
  piece, add it again.
- Partners have to share at least a second on stage. It's enough for one to name the other.
- Unless its dancer needs rest, a passage may start in the second that another ends. Coming back on
  the same side takes no time.
- A dancer who hasn't stated their abilities is offered nothing, not even a passage with no skills.
- Skills and names are matched by their exact spelling, so "fußarbeit" isn't "fussarbeit". Skills
  have to be in lower case, with their accents composed (NFC).
- A skill that's listed again counts as new. So a dancer whose saved list has a hidden character has
  to take it out when they next restate, and loses any passage that needs that very spelling.
- Passages with the fewest takers are offered first. Among those with equally many, the longer goes
  first, and then the earlier. Each goes to the taker with the least time on stage, or on a tie to
  the earlier role. A removal needn't find the best arrangement. It places them one at a time, so a
  director may find one that fills more. A dancer whose limits rule a passage out isn't a taker.
- A removal offers all that the role danced, including what it had taken over. It doesn't offer what
  was already cut or unfilled, and nor does a dancer's new skill.
- A role that comes back has its place in the piece's order again, and all of its own passages,
  whatever became of them and whatever its dancer has stated. It doesn't get back what it had taken
  over, and nothing is offered. A `lost_by` ends on its own passages, and stays on any other, even one
  that names this role.
- The last role can't be removed, and a remaining role's own passages can't be cut or moved.
- The decisions in one request are made together or not at all. Taking a passage away is refused if
  it carried its dancer across to another that they took over, unless that one goes too.
- A dancer who restates their abilities keeps the set of their passages that fits all that they now
  state, limits included, and has the most seconds on stage. Between two such sets, they keep the one
  with the latest passage that the other lacks. Easing a limit brings nothing back.
- A copy whose dancer restated before losses were saved is settled by today's rules, from how a
  director last left it. So its sheets can change once, at the upgrade.
- A partnership needs rehearsal as a `new_pairing` if either passage was reassigned, or as
  `partner_missing` if just one of the two is cut or unfilled.
- Accounts aren't deleted. A director shuts out anyone but the admin by issuing a token and not
  handing it over. A dancer who's shut out is still given passages, by what they last stated.
- Issuing a token waits for the changes that the last one is in the middle of making, and those stand.
  One whose reply is a copy may then get 409 `already_done` in place of that reply.
- A piece has at most 40 roles, 500 passages and 4 MiB of JSON. A passage has at most 20 skills and
  20 partners, a dancer 100 skills, and a name 100 characters. No time is over 24 hours.
