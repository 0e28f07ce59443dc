# Notes

## Rules that must always hold
1. Nobody is given two passages that overlap, or is made their own partner.
2. Whoever has taken a passage over has listed its skills, has their crossing time and their rest
   before and after it, and is within their most time on stage. A director can't overrule any of that.
3. Every passage of a removed role is reassigned, cut by a director or listed as unfilled. A role
   that's in the cast has all of its own passages, and one that has just come back has no others.
4. The original piece never changes.
5. Only a director's removal, decision or return adds a passage to a sheet or brings a role back, and
   it changes no other copy.
6. A dancer whose passages all still fit what they now state loses none, and nobody loses one by
   another dancer's restating.
7. No passage is lost in silence. One that a restating or a return takes off a sheet has `lost_by`,
   unless it went back to its own role, and a restating's reply counts exactly what it cost that dancer.
8. Only a dancer states or withdraws their skills, crossing time and limits, and other dancers don't
   see them. Directors issue the tokens, and are trusted not to sign in as a dancer.
9. An account has at most one token that works. Nothing is done or shown for one that has ended, so
   whoever is shut out stays out.

These also hold when a dancer restates just as a director changes one of their copies.

## Other rules
- One service is one company, so every director can change every touring copy.
- Accounts aren't deleted. A director shuts out anyone but the admin by issuing a token and not
  handing it over. A dancer who's shut out is still given passages, by what they last stated.
- Issuing a token waits for the changes that the last one is in the middle of making, and those stand.
  One whose reply is a copy may then get 409 `already_done` in place of that reply.
- A repeat of a restating under the same `idempotency-key` gets the same reply. What was lost earlier
  is never counted again.
- Skills and names are matched by their exact spelling, so "fußarbeit" isn't "fussarbeit", and nor do
  letters that only look alike match. A skill's accents have to be composed (NFC).
- A hidden character is a control character (Unicode's category Cc). In a skill, it's also any space
  but U+0020, and any formatting character (Cf) but the joiners U+200C and U+200D.
- What was saved with a hidden character can still be used. But a skill that's listed again counts as
  new, so its dancer has to take it out when they next restate, and loses any passage that needs it.
- It's enough for one of two partners to name the other.
- Unless its dancer needs rest, a passage may start in the second that another ends. Coming back on
  the same side takes no time, and only the neighboring passages on a sheet count. If both are too
  close for a rest, the earlier one is the `other_passage`.
- A sheet may have exactly its dancer's most time on stage. A dancer whose own passages exceed it
  takes nothing over.
- An offer takes effect at once, and its dancer needn't accept it. What was already cut or unfilled is
  never offered again, whether by a later removal or because a dancer lists a new skill.
- Taking a passage away is refused if it carried its dancer across to another that they took over,
  unless that one goes too.
- A request of decisions is refused with `needs_rest` only if no obstacle but `over_limit` applies to
  any of it, and with `over_limit` only if no other does. Either names a passage that the request gave
  out, if one has that obstacle.
- A `lost_by` stays when the role that it names is removed or comes back. A decision ends it even if
  its outcome is `unfilled`.
- Warnings are always current, and come by role, in the piece's order. A dancer who has stated nothing
  gets just `nothing_stated`. Otherwise each own `passage`, in order of time, gets `lacks_skill` for the
  first skill that's missing, and then `cannot_cross_from` or else `needs_rest` if the one before it
  is too close. `over_limit` comes last.
- A copy whose dancer restated before losses were saved is settled by today's rules, from how a
  director last left it, so its sheets can change once, at the upgrade. A passage that an earlier
  build's return left unfilled has no `lost_by`.
