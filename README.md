# A Dance for Fewer Dancers

A dance company's HTTP service, on Postgres. It copies a piece for a smaller cast, and folds a
removed role's passages into the roles that remain. Dancers state their own skills, crossing time,
rest and most time on stage. A director removes a role from a touring copy, and gets new running
sheets, the passages that nobody could take, and the partnerships that need rehearsal. When its
dancer rejoins the tour, the role can be brought back.

## Running it
It needs Postgres 14 or later. `stet build` writes the program to tmp/main, which makes its tables
when it starts. `HOST` and `PORT` default to 127.0.0.1 and 8080, and `HOSTS` lists any other names
that it's called by. `ADMIN_TOKEN` signs in the first director, the admin. It's their only
token, so change it to shut out whoever knows it.

    export ADMIN_TOKEN=$(openssl rand -hex 16)
    DATABASE_URL=postgres://user:password@localhost/dance tmp/main

To try it on a development database, run `sh kit/bin/with-database tmp/main` instead. Then, with the
same `ADMIN_TOKEN` and an empty database:

```sh
as() { token=$1 path=$2; shift 2; curl -s -H "Authorization: Bearer $token" "127.0.0.1:8080$path" "$@"; echo; }

# Three dancers, whose ids are 2, 3 and 4. Cy signs in and says what they can do.
for name in Ann Bo Cy; do as $ADMIN_TOKEN /accounts --json '{"name": "'$name'", "rank": "dancer"}'; done
CY=$(as $ADMIN_TOKEN /accounts/4/token -X POST | cut -d'"' -f4)
as $CY /me/abilities -X PUT --json '{"skills": ["tilt", "spin"], "crossing_seconds": 20}'

as $ADMIN_TOKEN /pieces --json '{"title": "Tides", "roles": [
  {"name": "Moon", "dancer_id": 2, "passages": [
    {"name": "pull", "start": 0, "end": 40, "entry": "left", "exit": "right", "skills": ["tilt"], "partners": ["swell"]},
    {"name": "eclipse", "start": 100, "end": 130, "entry": "right", "exit": "left", "skills": ["wheelie"]}]},
  {"name": "Sea", "dancer_id": 3, "passages": [
    {"name": "swell", "start": 0, "end": 50, "entry": "right", "exit": "right"}]},
  {"name": "Wind", "dancer_id": 4, "passages": [
    {"name": "gust", "start": 60, "end": 90, "entry": "left", "exit": "left"}]}]}'

# Without the Moon, Cy takes "pull" and rehearses it with Bo. Nobody can take "eclipse", so it's cut.
as $ADMIN_TOKEN /tours --json '{"piece_id": 1, "name": "Spring"}'
as $ADMIN_TOKEN /tours/1/removals --json '{"role": "Moon"}'
as $ADMIN_TOKEN /tours/1/decisions --json '{"decisions": [{"passage": "eclipse", "outcome": "cut"}]}'
as $CY /tours/1/sheet

# Ann rejoins the tour, and has "pull" and "eclipse" again.
as $ADMIN_TOKEN /tours/1/returns --json '{"role": "Moon"}'
```

## Routes
| Route | Who | What it does |
|-|-|-|
| `POST /accounts`, `GET /accounts` | Directors | Adds a `dancer` or a `director`, or lists them with their abilities |
| `POST /accounts/:id/token` | Directors | Issues a token, and ends the last one. The admin's is refused with 409 |
| `GET /me`, `PUT /me/abilities` | Anyone signed in | Shows or states their own skills, crossing time and limits, and says which passages that cost them |
| `POST /pieces` | Directors | Adds a piece, which can't be changed afterward |
| `GET /pieces`, `GET /pieces/:id`, `GET /tours` | Anyone signed in | Reads pieces, and lists touring copies |
| `POST /tours`, `GET /tours/:id`, `DELETE /tours/:id` | Directors | Makes, shows or deletes a touring copy |
| `POST /tours/:id/removals` | Directors | Removes a role, and offers its passages to the rest |
| `POST /tours/:id/returns` | Directors | Brings a removed role back, with all of its own passages |
| `POST /tours/:id/decisions` | Directors | Sets each passage's `outcome`: `cut`, `unfilled`, or `reassigned` with a `role` |
| `GET /tours/:id/sheet` | Its cast | The caller's own running sheet and rehearsals |
| `GET /healthz` | Anyone | Says that the server is up |

Once a token has been ended, a request with it gets 401 and changes nothing, even one that had begun
to arrive. What was done before then stands. A repeat of a saved write may get 409 `already_done` instead,
and it too changes and shows nothing.

A touring copy is shown as `removed_roles`, `running_sheets`, `reassigned`, `cut`, `unfilled`,
`rehearsals` and `warnings`. Each unfilled passage has `candidates`, which say whether each remaining
role `can_take` it, or else its `obstacle`: `nothing_stated`, `lacks_skill`, `own_partner`, `busy`,
`cannot_cross_from`, `cannot_cross_to`, `needs_rest` or `over_limit`. A decision that would break a
rule gets 409, with the same word as its `code`. Every running sheet has `stage_seconds`, its total,
and `added_seconds`, the part that was taken over.

When a dancer restates, each of their sheets is judged as it then stands. What they took over and
no longer fits becomes unfilled, and isn't offered to the others. Its `lost_by`, which only directors
see, names the role that lost it. It stays that way until an accepted decision names the passage,
even as `unfilled`, or the role that it was made for comes back. Listing the skill again doesn't
bring it back, and removing the role that lost it doesn't clear `lost_by`. Restating goes through
every copy in which the dancer has taken something over, so it takes longer the more of those there
are.

`PUT /me/abilities` replies 200 with `lost_count`, which is how many passages that request took off the
caller's sheets in all copies. `lost` has the first 100 of them, by the copy's id and then in order of
time, as in `{"tour_id": 1, "passage": "pull"}`. What was lost earlier isn't counted. A repeat under the
same `idempotency-key` gets the same reply.

Times are whole seconds from the start of the piece, and sides are `left` and `right`. A passage's
`partners` name the passages that are danced with it. Lists take `limit` and `after`, and a write
may carry an `idempotency-key` header.

A new name or skill can't have a control character (Unicode's category Cc). Nor can a new skill have
any space but U+0020, or a formatting character (Cf) other than the joiners U+200C and U+200D. The
refusal is a 400 whose `code` is `hidden_character`, with the `field`, and the `character` written
like U+200B. What was saved with such characters can still be used. Spellings that only look alike
are still different skills, such as "spin" with a Cyrillic letter for its p, or with a joiner in it.

## Bringing a role back
`POST /tours/:id/returns` takes a `role`, and replies with the copy. The role has its place in the
piece's order again, and all of its own passages, whether they were reassigned, cut or unfilled. If
they don't fit its dancer, the copy has warnings. It doesn't get back what it had taken over, and
nothing is offered. A role that's in the cast gets 409 `already_in_cast`, and one that the piece lacks
gets 400 `unknown_role`.

The other removed roles' passages stay as they are, with one exception. A passage that goes back may
have carried its dancer across the stage, so that they now haven't the time to get to or from another
that they took over. They then keep the passages that fit and have the most seconds. The rest become
unfilled, with a `lost_by` that names their role, and that lasts and ends as it does after a restating.
Any that an earlier build left unfilled in this way have none.

## Rest, and the most time on stage
Beside `skills` and `crossing_seconds`, which it always needs, `PUT /me/abilities` takes two limits.
Each is whole seconds from 0 to 86,400. One that's left out stays as last stated, and `null`
withdraws it. `GET /me` and `GET /accounts` show each only while it's stated.
- `rest_seconds` is the rest that a dancer needs before and after a passage that they take over.
  Crossing isn't rest, so where they change sides the gap has to cover both. The obstacle is
  `needs_rest`, with the neighbor as `other_passage`, or the earlier one if both are too close.
- `max_stage_seconds` is the most that they'll dance in any one copy, with their own passages. If
  those alone are more, they keep them and take nothing over. The obstacle is `over_limit`, and
  `seconds_over` says by how much the sheet would exceed the limit with this passage.

These two come after every other obstacle, in that order. A director can't overrule them, but can make
room by taking another passage away in the same request. A dancer who tightens a limit keeps the
passages that fit and have the most seconds, and easing it brings nothing back.

## Warnings
A remaining role's own passages are never dropped. If they don't fit its dancer, the copy's `warnings`
say so. Those are always current, block nothing, and are only shown to directors. Each has a `role`
and an `obstacle`, and they come by role, in the piece's order:
- A dancer who has stated nothing gets just `nothing_stated`.
- Otherwise each own `passage`, in order of time, gets `lacks_skill` with the first `skill` that's
  missing. Then, if the one before it on the sheet is also their own and too close, it gets
  `cannot_cross_from` or else `needs_rest`, with that `other_passage`.
- Last comes `over_limit`, with `seconds_over`, if their own passages exceed their limit.

## Directors are trusted
Directors issue the tokens, and are trusted not to sign in as a dancer. Nothing stops one who does:
they could state skills in that dancer's name, and then give them a passage that needs those. The
dancer would only see their own token stop working.

## What a dancer can learn of the others
No route shows a dancer what another has stated. But anyone can read a piece, and a sheet says who
now dances each partner's passage, so a dancer can work out that:
- A partner who has taken a passage over has listed its skills, and can cross in the time it allows.
  They need no more rest than the gaps around it, and any limit that they have on their time on stage
  is at least its length and that of their own passages together.
- If a partner's passage is no longer danced, they may have withdrawn a skill, need longer to cross
  or to rest, or have lowered their time on stage. The sheet doesn't say which, or whether a director
  took it back. But the piece may rule some of those out. If the passage needs no skill and no
  crossing, it was a limit or a director, and if it's also far from all others, it wasn't rest.
- If a removal gives them a passage, those with less time on stage couldn't take it. If it leaves a
  partner's passage unfilled, nobody could. Where skills, overlaps and crossings don't explain that,
  the other has stated a limit, or has stated nothing at all.
- If a partner's passage stops being danced just as a role comes back, the gap that this left is
  likely too short for them to cross and rest in.
- Put together over several passages or copies, what a partner kept and what they lost or couldn't
  take can narrow down their rest or their most time on stage, even to the second.

## What's proved, and what's tested
### Proved
The proofs start once the rows and the request have been read, and stop before a report or a sheet
is put into its reply. They trust each route to call the proved code, with the real caller and the
right copy. They don't rule out a panic or running out of time, so a change that "succeeds" below can
still get 500.

Of every piece:
- The passages that copies work with are exactly those that the director wrote, each with its own
  role and dancer. No two passages or roles share a name, and nobody has two roles.

Of every touring copy, whatever was removed, brought back, decided or restated:
- Nobody has two passages that overlap, is their own partner, or dances once their role is removed.
- Whoever takes over a passage has listed all of its skills. Between it and the passages that they
  dance just before and after it, they have their rest, and their crossing time on top if they change
  sides. Nothing else that they dance is nearer to it than their rest.
- Whoever has taken anything over has a sheet whose total is within their most time on stage.
- No change to a copy alters the piece inside it.
- A passage that a restating or a return takes off a sheet is lost by that sheet's role, unless it went
  back to its own.
- A lost passage stays lost, by the same role, until an accepted decision names it or the role that
  it was made for comes back.

Of a director's change, at the moment that it's made (its reply reads the copy again, so it may
also show a later change):
- A removal succeeds exactly when the role that it names is in the cast with another. It cuts
  nothing, and moves only the passages that the role danced. It leaves one of those unfilled only if
  no remaining dancer could add it to their sheet. Another arrangement may still fill more, and a
  passage that was already unfilled stays so, even if someone could take it.
- A return succeeds exactly when the role that it names is the piece's and has been removed. A
  refused one changes nothing.
- After a return, the cast is in the piece's order. The role has exactly its own passages, and nobody
  else has one of them or gains any other.
- A return leaves every other passage as it was, unless a dancer's sheet no longer fits without the
  passages that they gave back. That dancer keeps the best set that fits, chosen as when they restate,
  and the rest are lost.
- Decisions give each passage that they name the outcome that was asked for, and leave the rest
  alone. If they name only the piece's passages and roles, and no passage twice, they're refused
  exactly when they'd break a rule above, or touch a remaining role's own passage.

Of a dancer's restating, compared with the copy as it stood:
- It adds to no sheet, and nobody else loses a passage. This dancer can only lose passages that they
  took over, and loses none if those all still fit.
- They keep the set that fits all that they state, limits included, and has the most seconds on
  stage, and on a tie the one with the latest passage that the other lacks. Nothing that they lose
  could be given back to them as things stand.
- In each copy, the passages that it finds for the reply are exactly those that left this dancer's sheet,
  in order of time. Naming them, adding them up over the copies and listing the first 100 are only tested.
- What's written back to a copy differs only in passages that this dancer had and has now lost. That
  those are exactly the ones above, in each of their copies, is only tested.

Of what's shown:
- Each role has one running sheet, unless it's listed as removed. Each passage that the director
  wrote is on its own role's sheet if that role stays. Otherwise it's listed as cut, as unfilled, or
  as reassigned to the role whose sheet has it. Those three lists have nothing else.
- A sheet has its dancer's passages once each, in order of time, with their times, sides, skills and
  origin. Each cue has all of its partners and no others, with the role that now dances each.
  Its `stage_seconds` is the total of its cues, and `added_seconds` of those that were taken over.
- The rehearsals are the partnerships that have changed and that someone still dances, once each,
  with the right roles and reason. A dancer is given those that they're in.
- An unfilled passage has `lost_by` exactly when it's lost, and that names the role that lost it.
- A candidate `can_take` a passage exactly when they're free, have its skills, have their crossing
  time and rest, and would be within their most time on stage.
- A role has a warning exactly when it remains, and its dancer has stated nothing, or lacks the
  skills, crossing time, rest or time on stage for their sheet. What the warnings say, and their
  order, are only tested.
- Once it's settled who dances what, a dancer's reply from `GET /tours/:id/sheet`, or its refusal,
  doesn't depend on what anyone has stated. If others state something new, it changes only if one of
  them loses a passage that's danced with this dancer. Who dances what can still give things away, as
  "What a dancer can learn of the others" says. How long the reply takes isn't covered.

Of saving:
- A piece is unchanged by being written as JSON and read back. So is what became of each passage in a
  copy, as long as no dancer has restated in between.

### Checked at run time
- The database refuses to update or delete a piece, or to store a token for the admin.
- Each time that a copy is loaded, its piece and its cast are checked again, and so is that the cast
  agrees with which passages are kept. If one of those checks fails, the request gets 500.

### Only tested
- The routes, the SQL, what Postgres gives back, and the replies' JSON. Generated copies are run
  through the server beside one that's never saved, and each reply has to match, also after a kill.
- That a script which can be danced is accepted, the order of a removal's offers, which dancer is
  chosen, and the reasons that are given for an obstacle or a refusal. Generated copies are also
  played through second by second, by a separate model.
- That a limit which is left out stays as it was, that `null` withdraws it, and that a bad value is
  refused.
- That hidden characters are refused. Every control, formatting and space character is tried in each
  kind of new name and skill.
- Who may use each route, that only a dancer changes what they've stated, and that no other route
  gives it away. The access test can't make up a passage that ends after it starts, so it notes that
  it hasn't varied `POST /pieces`, and a scene does that.
- That a return changes no other copy.
- That only an account's latest token works. Each route is tried with a token that ends while the
  request is arriving, and each write with one that ends while it's under way. package.stet keeps a new
  route from taking one of the library's callers, which would skip that check.
- That a removal finishes in time. Pieces of the largest size are drawn so that the offers go round
  hundreds of times, with the longest skills.
- Directors and dancers who act at once, in about 15 orders for each race, and the largest pieces.
