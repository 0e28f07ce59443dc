// What dancers can see and change.
import server/access_test { Customer }
import server/scenarios { anonymous }
import server/test_db
import server/two_worlds
import ../samples { passage }
import ./helpers {
  add_account, add_company, add_piece, add_tour, bring_back, decide, director, mark, remove,
  with_server, withdrawn,
}

with scenarios

test "a dancer gets their own sheet and rehearsals, and not the director's view" {
  with_server(() => {
    company = add_company()
    id = company.tour_without_moon()
    own = company.bo.client.get("/tours/{id}/sheet")
    expect own.json_at("cues") == director().get("/tours/{id}").json_at("running_sheets.0.cues")
    expect own.text_at("role") == "Sea" and own.int_at("rehearsals.size") == 1
    expect own.int_at("stage_seconds") == 100 and own.int_at("added_seconds") == 40
    expect company.cy.client.get("/tours/{id}/sheet").int_at("rehearsals.size") == 2
    expect company.ann.client.get("/tours/{id}/sheet").status() == 404
    expect company.bo.client.get("/tours/{id}").status() == 403

    expect company.bo.states(30).status() == 200
    expect company.bo.client.get("/tours/{id}/sheet").int_at("cues.size") == 1
  })
}

// Bo has taken over "moonrise", which has no partner, and Cy has "pull", whose partner is Bo.
test "nobody else can tell what a dancer states, even if it costs them a solo" {
  set_time_limit(5m)
  two_worlds.run(with_server, worlds => {
    company = add_company()
    _ = company.tour_without_moon()
    _ = worlds.secretly_either(
      owner: company.bo.client,
      outsiders: [company.cy.client, company.ann.client, anonymous()],
      () => company.bo.states(30, ["spin", "tilt", "wheelie"]),
      () => company.bo.states(90),
    )
  })
}

// Either limit would cost Bo "moonrise", and the director is warned that "swell" is too long for
// them.
test "nobody else can tell what limits a dancer states" {
  set_time_limit(5m)
  two_worlds.run(with_server, worlds => {
    company = add_company()
    _ = company.tour_without_moon()
    _ = worlds.secretly_either(
      owner: company.bo.client,
      outsiders: [company.cy.client, company.ann.client, anonymous()],
      () => company.bo.states(30, ["spin"], rest: withdrawn, limit: withdrawn),
      () => company.bo.states(30, ["spin"], rest: 45, limit: 59),
    )
  })
}

test "a dancer can tell that their partner has lost a passage, but not why" {
  set_time_limit(5m)
  two_worlds.run(with_server, worlds => {
    company = add_company()
    id = company.tour_without_moon()
    _ = worlds.secretly_either(
      owner: company.cy.client,
      outsiders: [company.bo.client, company.ann.client, anonymous()],
      () => company.cy.states(15),
      () => company.cy.states(90, ["tilt"]),
    )

    own = company.bo.client.get("/tours/{id}/sheet")
    expect own.json_at("cues.1.partners") == `[{"passage":"pull"}]`
  })
}

// Each dancer has a skill with their name in it, which no passage needs.
fn set_up_dancer(name: Str) -> Customer {
  (dancer, other) = (add_account(name), add_account("{name} understudy"))
  expect dancer.states(10, rest: 5, limit: 170).status() == 200
  expect dancer.states(10, ["{name.lower_ascii()} glide"]).status() == 200
  lead = passage("a", 0, 10, :right, :right, ["tilt"], partners: ["b"])
  var script = samples.script([[lead], [passage("b", 0, 10), passage("c", 20, 30)]])
  script.roles[0].dancer_id = dancer.id
  script.roles[1].dancer_id = other.id

  piece_id = add_piece(script)
  (id, full, spare) = (add_tour(piece_id), add_tour(piece_id), add_tour(piece_id))
  expect remove(id, "role 2").status() == 200 and decide(id, [mark("b", "cut")]).status() == 200
  expect dancer.client.get("/tours/{id}/sheet").status() == 200
  expect other.client.get("/tours/{full}/sheet").status() == 200
  expect remove(spare, "role 1").status() == 200 and bring_back(spare, "role 1").status() == 200
  expect director().delete("/tours/{spare}").status() == 204
  Customer {
    people: [dancer.client, other.client],
    staff: [director()],
    staff_only: [
      "/accounts/*",
      "POST /pieces",
      "POST /tours",
      "GET DELETE /tours/:id",
      "/tours/:id/removals",
      "/tours/:id/returns",
      "/tours/:id/decisions",
    ],
    never_sees: [
      ([other.client], "select unnest(skills) from abilities where dancer_id = {dancer.id}"),
    ],
    never_changes: [
      ([other.client, director()], "select * from abilities where dancer_id = {dancer.id}"),
      ([dancer.client, director()], "select * from piece where id = {piece_id}"),
      ([other.client], "select * from tour"),
      ([dancer.client], "select id, name, piece_id, dancer_ids from tour"),

      // All that a dancer can do to a copy is to lose what they took over.
      ([dancer.client], "select id, replace(changes::text, 'lost', 'reassigned') from tour"),
    ],
  }
}

// This finds each route by itself, including any that's added later.
//
// It notes that no POST /pieces worked with sides, skills or partners. To vary those, it makes up a
// passage with one number for both `start` and `end`, which Passage's `where` refuses. No set-up
// that we tried changes that, so a scene in pieces.tests sends those fields as each kind of caller.
// It also notes that a removal or a return only works once, so scenes check what one leaves alone.
test "no route shows or changes another dancer's data, or lets a dancer direct" {
  set_time_limit(5m)
  access_test.run(
    with_server,
    set_up_dancer,
    [
      :shared("GET /pieces/*"),  // The whole company reads its pieces, and the list of its tours.
      :shared("GET /tours"),
    ],
    read_rows: test_db.rows,
  )
}
