# A Dance for Fewer Dancers

A dance company's HTTP service, on Postgres. It copies a piece for a smaller cast, and folds a
removed role's passages into the roles that remain. Dancers state their own skills and crossing
time. A director removes a role from a touring copy, and gets new running sheets, the passages that
nobody could take, and the partnerships that need rehearsal.

## Running it
It needs Postgres 14 or later. `stet build` writes the program to tmp/main, which makes its tables
when it starts. `HOST` and `PORT` default to 127.0.0.1 and 8080, and `HOSTS` lists any other names
that it's called by. `ADMIN_TOKEN` signs in the first director.

    export ADMIN_TOKEN=$(openssl rand -hex 16)
    DATABASE_URL=postgres://user:password@localhost/dance tmp/main

To try it on a development database, run `sh kit/bin/with-database tmp/main` instead. Then, with the
same `ADMIN_TOKEN` and an empty database:

```sh
as() { token=$1 path=$2; shift 2; curl -s -H "Authorization: Bearer $token" "127.0.0.1:8080$path" "$@"; echo; }

# Three dancers, whose ids are 2, 3 and 4. Cy signs in and says what they can do.
for name in Ann Bo Cy; do as $ADMIN_TOKEN /accounts --json '{"name": "'$name'", "rank": "dancer"}'; done
CY=$(as $ADMIN_TOKEN /accounts/4/token -X POST | cut -d'"' -f4)
as $CY /me/abilities -X PUT --json '{"skills": ["tilt", "spin"], "crossing_seconds": 20}'

as $ADMIN_TOKEN /pieces --json '{"title": "Tides", "roles": [
  {"name": "Moon", "dancer_id": 2, "passages": [
    {"name": "pull", "start": 0, "end": 40, "entry": "left", "exit": "right", "skills": ["tilt"], "partners": ["swell"]},
    {"name": "eclipse", "start": 100, "end": 130, "entry": "right", "exit": "left", "skills": ["wheelie"]}]},
  {"name": "Sea", "dancer_id": 3, "passages": [
    {"name": "swell", "start": 0, "end": 50, "entry": "right", "exit": "right"}]},
  {"name": "Wind", "dancer_id": 4, "passages": [
    {"name": "gust", "start": 60, "end": 90, "entry": "left", "exit": "left"}]}]}'

# Without the Moon, Cy takes "pull" and rehearses it with Bo. Nobody can take "eclipse", so it's cut.
as $ADMIN_TOKEN /tours --json '{"piece_id": 1, "name": "Spring"}'
as $ADMIN_TOKEN /tours/1/removals --json '{"role": "Moon"}'
as $ADMIN_TOKEN /tours/1/decisions --json '{"decisions": [{"passage": "eclipse", "outcome": "cut"}]}'
as $CY /tours/1/sheet
```

## Routes
| Route | Who | What it does |
|-|-|-|
| `POST /accounts`, `GET /accounts` | Directors | Adds a `dancer` or a `director`, or lists them with their abilities |
| `POST /accounts/:id/token` | Directors | Issues a token, and ends the last one |
| `GET /me`, `PUT /me/abilities` | Anyone signed in | Shows or states their own skills and crossing time |
| `POST /pieces` | Directors | Adds a piece, which can't be changed afterward |
| `GET /pieces`, `GET /pieces/:id`, `GET /tours` | Anyone signed in | Reads pieces, and lists touring copies |
| `POST /tours`, `GET /tours/:id`, `DELETE /tours/:id` | Directors | Makes, shows or deletes a touring copy |
| `POST /tours/:id/removals` | Directors | Removes a role, and offers its passages to the rest |
| `POST /tours/:id/decisions` | Directors | Sets each passage's `outcome`: `cut`, `unfilled`, or `reassigned` with a `role` |
| `GET /tours/:id/sheet` | Its cast | The caller's own running sheet and rehearsals |
| `GET /healthz` | Anyone | Says that the server is up |

A touring copy is shown as `removed_roles`, `running_sheets`, `reassigned`, `cut`, `unfilled` and
`rehearsals`. Each unfilled passage has `candidates`, which say whether each remaining role
`can_take` it, or else its `obstacle`: `nothing_stated`, `lacks_skill`, `own_partner`, `busy`,
`cannot_cross_from` or `cannot_cross_to`. A decision that would break a rule gets 409, with the same
word as its `code`.

Times are whole seconds from the start of the piece, and sides are `left` and `right`. A passage's
`partners` name the passages that are danced with it. Lists take `limit` and `after`, and a write
may carry an `idempotency-key` header.

## What's proved, and what's tested
Proved, for every touring copy that the server works with, whatever was removed, decided or restated:
- Nobody has two passages that overlap, is their own partner, or dances once their role is removed.
- Whoever takes over a passage has listed all of its skills, and has their crossing time between it
  and the passages that they dance just before and after it.
- Everyone who stays keeps their own passages. Each passage of a removed role is listed as
  reassigned, cut or unfilled, and neither a removal nor a restated ability cuts one.
- After a removal's offers, none of the passages that it left unfilled could be added, by itself, to
  a remaining dancer's sheet.
- Once its names have been found, a director's request is refused exactly when the copy would break
  one of the rules above on overlaps, partners, cast, skills, crossing and own passages.
- A running sheet has the passages that its dancer dances and no others, with their times and sides.
- No change to a copy alters the piece inside it.

Checked at run time: the database refuses to update or delete a piece.

Only tested: gathering a piece's passages from its roles, finding roles and passages by name, saving
and loading, how the routes call the proved code and write its JSON, who may use each route,
directors who act at once, which dancer is chosen, the reasons that are given, and the lists of
partners and rehearsals. Generated copies are also played through second by second, by a separate
model.
