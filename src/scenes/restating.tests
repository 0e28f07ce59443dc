// What it costs a dancer to restate their abilities.
import random
import tasks
import server/scenarios { kill, start }
import ../drawn
import ../piece { Passage, Seconds }
import ../samples { able, passage }
import ./helpers {
  Dancer, Printed, add_account, add_company, add_four_dancers, add_piece, add_tour,
  add_tour_without_moon, decide, director, give, glide_and_whirl, gust, mark, obstacles, remove,
  restate_as_earlier_builds_did, running_order, show, standing, told_of, with_server, withdrawn,
}

with scenarios

// ## Which passages they keep

// How a copy stands if Cy takes all of these with a crossing of 10, and then states 20.
fn after_slowing(moon: List<Passage>) -> Text {
  cy = add_account("Cy")
  expect cy.states(10).status() == 200
  id = add_tour_without_moon(cy.add_duet(moon))
  expect show(id).int_at("reassigned.size") == moon.size and cy.states(20).status() == 200
  standing(show(id))
}

fn one_two_three(two_ends: Seconds) -> List<Passage> {
  [
    passage("one", 0, 40, :left, :right),
    passage("two", 50, two_ends, :left, :right),
    passage("three", 141, 181),
  ]
}

fn long_and_short() -> List<Passage> { [passage("long", 200, 300), passage("short", 310, 350)] }

test "a dancer who needs longer to cross loses the passage, and can't be given it back" {
  with_server(() => {
    company = add_company()
    id = company.tour_without_moon()
    expect company.bo.states(31, ["spin"]).status() == 200

    view = director().get("/tours/{id}")
    expect running_order(view) == "Sea: swell | Wind: pull gust"
    expect view.text_at("unfilled.0.passage") == "moonrise"

    refusal = decide(id, [give("moonrise", "Sea")])
    expect refusal.text_at("code") == "cannot_cross_to"
      and refusal.text_at("other_passage") == "swell"
  })
}

test "a slower crossing costs a dancer the bow, and not the solo" {
  with_server(() => {
    expect after_slowing([passage("solo", 0, 300, :left, :right), passage("bow", 310, 312)])
      == "Wind: solo gust | bow lost by Wind"
  })
}

test "a slower crossing keeps the most seconds, and on a tie the latest passage" {
  with_server(() => {
    expect after_slowing(one_two_three(130)) == "Wind: one three gust | two lost by Wind"
    expect after_slowing(one_two_three(131))
      == "Wind: two gust | one lost by Wind | three lost by Wind"
  })
}

test "a dancer who states a rest keeps the longer of two passages that are too close" {
  with_server(() => {
    cy = add_account("Cy")
    id = cy.tour_with(long_and_short(), rest: withdrawn)
    expect standing(show(id)) == "Wind: gust long short"
    for rest in [some(20), none] {
      expect cy.states(10, rest: some(rest)).status() == 200
      expect standing(show(id)) == "Wind: gust long | short lost by Wind"
    }
  })
}

test "a dancer who states a rest and a limit together keeps the most that fits both" {
  with_server(() => {
    cy = add_account("Cy")
    id = cy.tour_with(long_and_short(), rest: withdrawn)
    expect cy.states(10, rest: 20, limit: 150).status() == 200
    expect standing(show(id)) == "Wind: gust short | long lost by Wind"
  })
}

test "a dancer who states a limit keeps the most seconds within it, and always their own passages" {
  with_server(() => {
    cy = add_account("Cy")
    moon = [passage("one", 200, 300), passage("two", 400, 460), passage("three", 500, 550)]
    outcomes = [
      (170, "Wind: gust two three | one lost by Wind"),
      (169, "Wind: gust one | two lost by Wind | three lost by Wind"),
      (59, "Wind: gust | one lost by Wind | two lost by Wind | three lost by Wind"),
    ]

    for (limit, outcome) in outcomes {
      id = cy.tour_with(moon, limit: withdrawn)
      expect standing(show(id)) == "Wind: gust one two three"
      expect cy.states(10, limit: limit).status() == 200
      expect standing(show(id)) == outcome
      over = `[{"role":"Wind","obstacle":"over_limit","seconds_over":1}]`
      expect show(id).json_at("warnings") == if limit == 59 { over } else { "[]" }

      expect cy.states(10, limit: withdrawn).status() == 200
      expect standing(show(id)) == outcome and show(id).json_at("warnings") == "[]"
      expect obstacles(show(id)).all(obstacle => obstacle == `"can_take":true`)
    }
  })
}

// ## What is lost stays lost

const without_whirl: Str = "Wind: glide gust | whirl lost by Wind"

test "listing a skill again doesn't bring a passage back, or cost a dancer another" {
  with_server(() => {
    cy = add_account("Cy")
    expect cy.states(10, ["spin"]).status() == 200
    id = add_tour_without_moon(cy.add_duet(glide_and_whirl()))
    expect standing(show(id)) == "Wind: glide whirl gust"

    expect cy.states(20).status() == 200
    lost = show(id)
    expect cy.states(20, ["spin"]).status() == 200
    expect cy.cues(id) == ["glide", "gust"]
    expect standing(lost) == without_whirl and standing(show(id)) == without_whirl
    expect show(id).text_at("unfilled.0.candidates.0.obstacle") == "cannot_cross_from"
  })
}

test "a passage stays lost in every copy, even if nobody looked, until a director decides on it" {
  with_server(() => {
    cy = add_account("Cy")
    expect cy.states(10, ["spin"]).status() == 200
    piece_id = cy.add_duet(glide_and_whirl())
    (first, second) = (add_tour_without_moon(piece_id), add_tour_without_moon(piece_id))
    of_another_piece = add_tour_without_moon(cy.add_duet(glide_and_whirl().reversed()))
    expect cy.states(10).status() == 200 and cy.states(10, ["spin"]).status() == 200
    for _ in 0..2 {
      for id in [first, second, of_another_piece] {
        expect cy.cues(id) == ["glide", "gust"] and standing(show(id)) == without_whirl
        expect show(id).json_at("unfilled.0.candidates") == `[{"role":"Wind","can_take":true}]`
        expect not cy.client.get("/tours/{id}/sheet").contains("lost")
      }

      kill()
      start([])
    }

    expect standing(decide(first, [give("whirl", "Wind")])) == "Wind: glide whirl gust"
    expect cy.cues(first) == ["glide", "whirl", "gust"]
    expect standing(show(second)) == without_whirl

    expect decide(second, [mark("whirl", "unfilled")]).status() == 200
    expect standing(show(second)) == "Wind: glide gust | whirl unfilled"
  })
}

test "a lost passage isn't offered, and is marked through other decisions and its role's removal" {
  with_server(() => {
    company = add_company()
    id = company.tour_without_moon()
    expect company.cy.states(15, ["spin", "tilt"]).status() == 200
      and company.bo.states(31, ["spin"]).status() == 200
    expect company.bo.states(30, ["spin"]).status() == 200
    lost = "Sea: swell | Wind: pull gust | moonrise lost by Sea"
    expect standing(show(id)) == "{lost} | eclipse unfilled"

    expect standing(decide(id, [mark("eclipse", "cut")])) == lost
    expect decide(id, [mark("moonrise", "unfilled"), mark("swell", "cut")]).status() == 409
    view = remove(id, "Sea")
    expect standing(view) == "Wind: pull gust | moonrise lost by Sea | swell unfilled"
    expect view.json_at("unfilled.0.candidates") == `[{"role":"Wind","can_take":true}]`
    expect standing(decide(id, [mark("moonrise", "cut")])) == "Wind: pull gust | swell unfilled"
  })
}

test "a passage that was lost before an upgrade stays lost too" {
  with_server(() => {
    cy = add_account("Cy")
    expect cy.states(10, ["spin"]).status() == 200
    id = add_tour_without_moon(cy.add_duet(glide_and_whirl()))
    restate_as_earlier_builds_did("skills = array[]::text[]")

    unsettled = show(id)
    expect cy.states(10, ["spin"]).status() == 200 and cy.cues(id) == ["glide", "gust"]
    expect standing(unsettled) == without_whirl and standing(show(id)) == without_whirl
  })
}

// Unlike mirror.tests, this has only what a director is shown.
test "restating adds to no sheet, changes nobody else's, and marks all that's lost" (seed: u64) {
  set_time_limit(120s)
  with_server(() => {
    var rng = random.new(seed)
    dancers = add_four_dancers()
    for dancer in dancers {
      expect dancer.states_exactly(able(0, drawn.skills)).status() == 200
    }

    id = add_tour(add_piece(samples.script(drawn.roles(edit rng))))
    expect remove(id, "role 4").status() == 200
    first = Printed.of(remove(id, "role 3"))
    var danced = first.danced(), lost = first.lost()
    for _ in 0..6 {
      at = rng.below(3)
      expect dancers[at].states_exactly(drawn.abilities(edit rng)).status() == 200

      now = Printed.of(show(id))
      for name, role in copy danced {
        if role != "role {at + 1}" or now.danced().has(name) { continue }
        _ = danced.swap_remove(name)
        lost[name] = role
      }

      expect now.danced() == danced and now.lost() == lost
    }
  })
}

// ## What they are told

// What's on a dancer's sheets in the first copies, by the copy's id and then in order of time.
fn Dancer.all_cues(self, copies: Int) -> List<(Int, Text)> {
  List.filled_by(copies, i => i + 1).flat_map(id => @cues(id).map(name => (id, copy name)))
}

test "a dancer is told what a restating costs them, and told the same if they repeat it" {
  with_server(() => {
    cy = add_account("Cy")
    first = cy.states(10, ["tilt", "spin"])
    expect first.status() == 200 and first.body == `{"lost_count":0,"lost":[]}`

    moon = [
      passage("pull", 0, 40, skills: ["tilt"]),
      passage("wane", 100, 120, skills: ["spin"]),
      passage("bow", 200, 210),
    ]

    piece_id = cy.add_duet(moon, [passage("gust", 300, 360)])
    expect add_tour_without_moon(piece_id) == 1 and add_tour_without_moon(piece_id) == 2
    expect cy.states(10, ["tlit", "spin"]).body
      == `{"lost_count":2,"lost":[{"tour_id":1,"passage":"pull"},{"tour_id":2,"passage":"pull"}]}`

    limited = able(10, ["tilt", "spin"], limit: 70)
    retrying = Dancer { id: cy.id, client: cy.client.with_header("idempotency-key", "k") }
    told = told_of([(1, "wane"), (2, "wane")])
    for _ in 0..2 { expect retrying.states_exactly(limited).body == told }
    expect cy.states_exactly(limited).body == told_of([])
    expect cy.cues(1) == ["bow", "gust"]

    expect director().delete("/tours/1").status() == 204
    expect retrying.states_exactly(limited).body == told
  })
}

test "a dancer is told how many passages they lost, and the first 100 by copy and by time" {
  with_server(() => {
    cy = add_account("Cy")
    _ = cy.states(10, ["tilt"])
    moon = List.filled_by(150, i => passage("p{i}", 10 * i, 10 * i + 5, skills: ["tilt"]))
    piece_id = cy.add_duet(moon, [])
    id = add_tour_without_moon(piece_id)
    all_lost: List<(Int, Text)> = moon.map(one => (id, copy one.name))
    expect cy.states(10).body == told_of(all_lost)
    expect Printed.of(show(id)).lost().values() == List.filled(150, "Wind")

    // A later piece has the earlier copy.
    _ = cy.states(10, ["tilt"])
    short = add_tour_without_moon(cy.add_duet(moon[..2].reversed(), []))
    long = add_tour_without_moon(piece_id)
    expect cy.states(10).body
      == told_of([(short, "p0"), (short, "p1")] + moon.map(one => (long, copy one.name)))
  })
}

test "a restating's reply has exactly what went from that dancer's own sheets" (seed: u64) {
  set_time_limit(120s)
  with_server(() => {
    var rng = random.new(seed)
    dancers = add_four_dancers()
    for dancer in dancers { _ = dancer.states_exactly(able(0, drawn.skills)) }

    pieces = [0, 1].map(_ => add_piece(samples.script(drawn.roles(edit rng))))
    for _ in 0..3 {
      id = add_tour(pieces[rng.below(2)])
      for role in ["role 4", "role 3"] { expect remove(id, role).status() == 200 }
    }

    slower = rng.below(2) * rng.below(8)
    restate_as_earlier_builds_did("crossing_seconds = {slower}")

    for _ in 0..4 {
      dancer = dancers[rng.below(2)]
      before = dancer.all_cues(3)
      reply = dancer.states_exactly(drawn.abilities(edit rng))
      after = dancer.all_cues(3)
      expect reply.body == told_of(before.filter(cue => not after.has(cue)))
    }
  })
}

// ## Restating while others act

test "if a dancer restates just as a director changes a copy, it's as if one came first" {
  change = each("removal", "decision", "deletion")
  with_server(() => {
    cy = add_account("Cy")
    expect cy.states(10, ["spin"]).status() == 200
    piece_id = cy.add_duet(glide_and_whirl())
    (id, other) = (add_tour(piece_id), add_tour_without_moon(piece_id))
    if change != "removal" { expect remove(id, "Moon").status() == 200 }

    replies = simulate(only: [], () => tasks.map_index(2, i => {
      if i == 0 { return cy.states(10) }
      match change {
        "removal" => remove(id, "Moon")
        "decision" => decide(id, [mark("glide", "cut")])
        else => director().delete("/tours/{id}")
      }
    }))

    expect replies[0].status() == 200 and cy.states(10, ["spin"]).status() == 200
    expect standing(show(other)) == without_whirl
    match change {
      "removal" => {
        // If the removal came first, Cy had the passage, and lost it.
        now = standing(show(id))
        expect now == without_whirl or now == "Wind: glide gust | whirl unfilled"
        if replies[1].int_at("reassigned.size") == 2 { expect now == without_whirl }
      }
      "decision" => expect standing(show(id)) == "Wind: gust | whirl lost by Wind"
      else => expect replies[1].status() == 204 and show(id).status() == 404
    }
  })
}

test "dancers who restate at once each lose their own passage" {
  with_server(() => {
    company = add_company()
    id = company.tour_without_moon()
    dancers = [company.bo, company.cy]
    expect simulate(only: [], () => tasks.map_index(2, i => dancers[i].states(15).status()))
      == [200, 200]

    for dancer in dancers { expect dancer.states(15, ["spin", "tilt"]).status() == 200 }
    expect standing(show(id))
      == "Sea: swell | Wind: gust | moonrise lost by Sea | pull lost by Wind | eclipse unfilled"
  })
}
