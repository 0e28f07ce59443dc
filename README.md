# A Dance for Fewer Dancers

A wheelchair dance company often tours with fewer dancers than a piece was made for. This HTTP
service copies a piece for a smaller cast. A director removes a role from a touring copy, and the
service gives its passages to the dancers who can take them. It replies with new running sheets, the
passages that nobody could take, and the partnerships that need rehearsal.

## Running it
It needs Postgres 14 or later. These commands build it, and start it on a development database:

```sh
stet build
export ADMIN_TOKEN=$(openssl rand -hex 16)
sh kit/bin/with-database tmp/main &
```

To use your own database, run `DATABASE_URL=postgres://user:password@localhost/dance tmp/main`
instead. The program makes its tables when it starts. `ADMIN_TOKEN` signs in the first director, the
admin, and has to be at least 16 bytes. `HOST` and `PORT` default to 127.0.0.1 and 8080, and `HOSTS`
lists any other names that the server is called by. `GET /healthz` replies "ok" once it's up.

## An example
Once the server is up on an empty database, run this in the same shell. Each `#>` line shows what
comes back.

```sh
as() { token=$1 route=$2; shift 2; curl -s -H "Authorization: Bearer $token" "127.0.0.1:8080$route" "$@"; echo; }

for name in Ann Bo Cy; do as $ADMIN_TOKEN /accounts --json '{"name": "'$name'", "rank": "dancer"}'; done
#> {"id":2}
#> {"id":3}
#> {"id":4}

CY=$(as $ADMIN_TOKEN /accounts/4/token -X POST | cut -d'"' -f4)
as $CY /me/abilities -X PUT --json '{"skills": ["tilt"], "crossing_seconds": 20}'
#> {"lost_count":0,"lost":[]}

as $ADMIN_TOKEN /pieces --json '{"title": "Tides", "roles": [
  {"name": "Moon", "dancer_id": 2, "passages": [
    {"name": "pull", "start": 0, "end": 40, "entry": "left", "exit": "right", "skills": ["tilt"], "partners": ["swell"]},
    {"name": "eclipse", "start": 100, "end": 130, "entry": "right", "exit": "left", "skills": ["wheelie"]}]},
  {"name": "Sea", "dancer_id": 3, "passages": [
    {"name": "swell", "start": 0, "end": 50, "entry": "right", "exit": "right"}]},
  {"name": "Wind", "dancer_id": 4, "passages": []}]}'
#> {"id":1}

as $ADMIN_TOKEN /tours --json '{"piece_id": 1, "name": "Spring"}' | cut -d, -f1-3
#> {"id":1,"name":"Spring","piece_id":1

as $ADMIN_TOKEN /tours/1/removals --json '{"role": "Moon"}'
#> {"id":1,"name":"Spring","piece_id":1,"removed_roles":["Moon"],
#>  "running_sheets":[
#>   {"role":"Sea","dancer_id":3,"stage_seconds":50,"added_seconds":0,"cues":[
#>    {"passage":"swell","start":0,"end":50,"entry":"right","exit":"right","skills":[],
#>     "partners":[{"passage":"pull","role":"Wind"}]}]},
#>   {"role":"Wind","dancer_id":4,"stage_seconds":40,"added_seconds":40,"cues":[
#>    {"passage":"pull","start":0,"end":40,"entry":"left","exit":"right","skills":["tilt"],
#>     "partners":[{"passage":"swell","role":"Sea"}],"taken_from":"Moon"}]}],
#>  "reassigned":[{"passage":"pull","from_role":"Moon","to_role":"Wind"}],
#>  "cut":[],
#>  "unfilled":[{"passage":"eclipse","from_role":"Moon","start":100,"end":130,"candidates":[
#>   {"role":"Sea","can_take":false,"obstacle":"nothing_stated"},
#>   {"role":"Wind","can_take":false,"obstacle":"lacks_skill","skill":"wheelie"}]}],
#>  "rehearsals":[{"reason":"new_pairing","between":[{"passage":"pull","role":"Wind"},{"passage":"swell","role":"Sea"}]}],
#>  "warnings":[{"role":"Sea","obstacle":"nothing_stated"}]}
```

The last reply is one line, which is broken up here. Cy has taken over "pull", and has to rehearse it
with Bo. Nobody can take "eclipse", since Bo has stated nothing and Cy hasn't listed its skill.

## Requests
A request carries its token as in the example. Times are whole seconds from 0 to 86,400, and sides
are `left` and `right`. A list takes a `limit` of up to 100, and `after`, which is the last page's
`next`. A write may carry an `idempotency-key` header, so that a repeat isn't carried out twice.

A name or a skill has 1 to 100 characters, and a skill is in lower case. A new one with a hidden
character gets 400 `hidden_character`, with the `field` and the `character`.

## What a director does
### Accounts
`POST /accounts` adds a `dancer` or a `director`, and `GET /accounts` lists them with their
abilities. `POST /accounts/:id/token` issues an account's token, and ends its last one. For the admin
that gets 409 `admin_token`, so change `ADMIN_TOKEN` instead.

A request whose token has ended gets 401 and changes nothing, even if it had begun to arrive. There
is one limit to that: a repeat of a saved write may get 409 `already_done` instead, though it too
changes and shows nothing.

Directors are trusted not to sign in as a dancer. Nothing stops one who does, and the dancer would
only see their own token stop working.

### Pieces
`POST /pieces` adds a piece, which can never be changed or deleted. It can have 40 roles, 500 passages
and 4 MiB of JSON. A passage can need 20 skills, and name 20 `partners`, which are the passages that
are danced with it. A piece that can't be danced gets 400, with one of these as its `code`:

| Code | Why |
|-|-|
| `no_roles`, `too_many_roles`, `too_many_passages` | The piece is empty or too large. |
| `repeated_role`, `repeated_passage` | Two roles or two passages have the same name. |
| `unknown_dancer`, `dancer_in_two_roles` | A role's dancer has no account, or has another role. |
| `overlap` | Two of a role's passages overlap. |
| `unknown_partner`, `own_partner`, `partners_never_meet` | A partner isn't another passage that shares a second on stage. |

### Touring copies
`POST /tours` copies a piece for its full cast, `GET /tours/:id` shows the copy, and
`DELETE /tours/:id` deletes it. Making or changing a copy replies with it as it now is, even to a
repeat, or with 409 `already_done` if it has since been deleted. The example shows its parts:
- A running sheet's `stage_seconds` is its total, and `added_seconds` is the part that was taken over.
- An unfilled passage's `candidates` say whether each remaining role could take it, or else give the
  first obstacle below that applies.
- A partnership needs rehearsal as a `new_pairing` if either passage was reassigned, or as
  `partner_missing` if just one of them is no longer danced.
- A remaining role always keeps its own passages. If they don't fit its dancer, `warnings` gives the
  obstacles, which block nothing.

| Obstacle | Why the dancer can't take the passage |
|-|-|
| `nothing_stated` | They haven't stated their abilities. |
| `lacks_skill` | They haven't listed its `skill`. |
| `own_partner`, `busy` | They're on stage then, in the `other_passage`, which is its partner or isn't. |
| `cannot_cross_from`, `cannot_cross_to` | They couldn't change sides in time, from or to the `other_passage`. |
| `needs_rest` | They wouldn't have their rest between it and the `other_passage`. |
| `over_limit` | Their sheet would exceed their most time on stage, by `seconds_over`. |

### Removing a role
`POST /tours/:id/removals` takes a `role`, and offers all that it danced to the rest of the cast,
including what it had taken over. The passages that the fewest dancers can take go first, then the
longer, and then the earlier. Each goes to whichever of those dancers has the least time on stage, or
on a tie to the earlier role. What nobody can take is unfilled. Passages are placed one at a time, so
a director may find an arrangement that fills more.

### Deciding on passages
`POST /tours/:id/decisions` overrules a removal. Its decisions are made together or not at all, so two
dancers can swap, and taking one passage away can make room for another:

```json
{"decisions": [{"passage": "eclipse", "outcome": "cut"}, {"passage": "pull", "outcome": "reassigned", "role": "Wind"}]}
```

An `outcome` can also be `unfilled`. A director can't overrule an obstacle.

### Bringing a role back
`POST /tours/:id/returns` takes a `role`, which has its place in the cast again, and all of its own
passages. It doesn't get back what it had taken over, and nothing is offered. A passage that goes back
may have carried its dancer across the stage to another, which they can then lose (see below).

### When a change is refused
| Status and code | Why |
|-|-|
| 400 `unknown_role`, `unknown_passage` | The piece has no such role or passage. |
| 400 `repeated_passage` | Two decisions name the same passage. |
| 409 `already_removed`, `last_role` | The role to remove is already out, or is the only one left. |
| 409 `already_in_cast` | The role to bring back hasn't been removed. |
| 409 `role_not_removed` | A decision names a remaining role's own passage. |
| 409 `not_in_cast` | A decision gives a passage to a removed role. |
| 409 with an obstacle | After the decisions, that `role` couldn't dance that `passage`. |

## What a dancer does
Anyone who is signed in can read `GET /pieces`, `GET /pieces/:id` and `GET /tours`. A dancer in a
copy's cast gets their own running sheet and rehearsals from `GET /tours/:id/sheet`.

### Stating abilities
`PUT /me/abilities` states these four, and `GET /me` shows them. The first two are always needed. The
others are limits, which stay as they were if they're left out, and are withdrawn by `null`.
- `skills` lists up to 100 skills.
- `crossing_seconds` is the time that they need to get from one side to the other, off stage.
- `rest_seconds` is the rest that they need before and after a passage that they take over. Crossing
  isn't rest, so where they change sides the gap has to cover both.
- `max_stage_seconds` is the most that they'll dance in any one copy, counting their own passages.

### Losing a passage
When a dancer restates, or a role comes back, what they've taken over may no longer fit. They keep the
set that fits and has the most seconds, or on a tie the one with the latest passage that the other
lacks. The rest are lost. A lost passage is unfilled, isn't offered to anyone, and has a `lost_by` that
tells directors which role lost it. It stays lost until a decision names it or its own role comes
back, even if the dancer lists the skill again or eases the limit.

A restating goes through all of the dancer's copies, so it takes longer the more they have. Its
reply's `lost_count` is how many passages it cost them, and `lost` lists the first 100, by copy and
then by time, as in `{"tour_id": 1, "passage": "pull"}`.

### What other dancers can learn
No route shows a dancer what another has stated. But anyone can read a piece, and a sheet says who
dances each partner's passage, so a dancer can work some of it out:
- A partner who took a passage over has its skills, and their crossing, rest and limit allow it.
- If a partner's passage stops being danced, it may no longer fit them. The sheet doesn't say why, or
  whether a director took it back, but the piece or a role's return may leave only one reason.
- If a removal gives a dancer a passage, those with less time on stage couldn't take it. If it leaves
  one unfilled, nobody could, which can show that they have a limit or have stated nothing.
- Over several passages or copies, this can narrow down a partner's rest or limit, even to the second.

## What's proved, and what's only tested
`stet prove` checks the proofs, and `stet test --scripts` runs the tests.

### Proved
The proofs start once the rows and the request have been read, and stop before the reply is written.
They trust each route to call the proved code with the real caller and the right copy. They don't rule
out a panic or running out of time, so a change that "succeeds" here can still get 500.

- **A piece** has exactly the passages that the director wrote, each with its own role and dancer. No
  two roles or passages share a name, and nobody has two roles. No change to a copy alters its piece.
- **In every copy,** nobody has two passages that overlap, is their own partner, or dances once their
  role is removed. Whoever has taken a passage over has its skills, has their crossing time and rest
  on both sides of it, and is within their most time on stage.
- **A removal** succeeds exactly when its role is in the cast with another. It cuts nothing, moves only
  what that role danced, and leaves one of those unfilled only if nobody could add it to their sheet.
- **Decisions** give each passage that they name its outcome, and leave the rest alone. If they name
  real passages and roles, and no passage twice, they're refused exactly when they'd break a rule of
  every copy or touch a remaining role's own passage. Refused decisions change nothing.
- **A return** succeeds exactly when its role has been removed, and otherwise changes nothing. The cast
  is then in the piece's order, the role has exactly its own passages, and nobody else has one of them
  or gains any other.
- **A restating** adds to no sheet, and changes nobody else's. In each copy, the passages that it finds
  for its reply are exactly those that left the sheet, in order of time. What it writes back differs
  only in passages that this dancer had and has lost.
- **After a restating or a return,** each dancer keeps the set that "Losing a passage" describes. So they
  lose nothing if it all fits, and nothing that they could still take. The rest are marked as lost by
  them, and stay so until an accepted decision names them or their own role comes back.
- **A copy's reply** has one sheet for each remaining role. Each passage is on its own role's sheet, or
  else is listed as cut, as unfilled, or as reassigned to the role whose sheet has it, and those lists
  have nothing else. `lost_by` is there exactly when a passage is lost, and names the role that lost it.
  `can_take` is true exactly when no obstacle applies. A remaining role has a warning exactly when its
  dancer has stated nothing or its sheet doesn't fit them.
- **A sheet** has its dancer's passages once each, in order of time, with the right times, sides, skills,
  origins, partners and totals. The rehearsals are the partnerships that have changed and that someone
  still dances, once each, with the right roles and reason. A dancer is given those that they're in.
- **A dancer's own sheet,** or its refusal, doesn't depend on what anyone has stated, once it's settled
  who dances what. If others restate, it changes only if a partner loses a passage that's danced with
  this dancer. How long the reply takes isn't covered.
- **A piece that's written as JSON** reads back unchanged. So does what became of each passage in a copy,
  as long as no dancer has restated in between.

### Checked at run time
The database refuses to update or delete a piece, or to store a token for the admin. Each time that a
copy is loaded, its piece and cast are checked again, and a damaged one gets 500.

### Only tested
- The routes, the SQL and the replies' JSON are tested, as is the rule that a change touches no other
  copy. Generated copies are run through the server beside one that's never saved, also after a kill.
- Who gets a passage in a removal is tested against a separate model, which plays each copy second by
  second. Tests also cover that a sound piece is accepted, and which reason a refusal, an obstacle or
  a warning gives.
- Tests cover that a restating saves its losses in every copy, and that its reply names and counts them.
  They also cover leaving a limit out, withdrawing it, and refusing bad values and hidden characters.
- Who may use each route is tested, as is the rule that only a dancer changes what they've stated and
  that no other route gives it away. Each route is tried with a token that ends during the request.
- Directors and dancers who act at once are tried in a dozen or so orders for each race. The largest
  pieces are run through the built server, to see that each change finishes in time.
