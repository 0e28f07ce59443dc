// Writing a piece down, and reading it.
import json
import server/scenarios { anonymous }
import server/test_db
import ../name { Name }
import ../piece { Passage, Role, Script }
import ../samples { passage }
import ./helpers {
  add_account, add_accounts, add_company, add_piece, add_tour, director, gust, remove, run_sql,
  running_order, with_server, with_token,
}

with scenarios

test "a director writes a piece down, and the company reads it" {
  with_server(() => {
    company = add_company()
    id = add_piece(company.tides())
    expect company.ann.client.get("/pieces").text_at("items.0.title") == "Tides"
    expect company.ann.client.get("/pieces/{id}").json_at("roles")
      == json.encode(company.tides().roles)
    expect company.ann.client.get("/pieces/99").status() == 404
    expect company.ann.client.post("/pieces", json.encode(company.tides())).status() == 403
    expect anonymous().get("/pieces/{id}").status() == 401
  })
}

test "a skill in German or Greek can be stated, asked for and matched" {
  with_server(() => {
    company = add_company()
    expect company.cy.states(15, ["fußarbeit", "κύκλος"]).status() == 200

    body = json.encode(company.tides()).replace(`["spin"]`, `["κύκλος","fußarbeit"]`)
    view = remove(add_tour(director().post("/pieces", body).int_at("id")), "Moon")
    expect running_order(view) == "Sea: swell | Wind: moonrise gust"
  })
}

// The access test can't make up a passage, so this stands in for it.
test "nobody but a director adds a piece, whatever its sides, skills and partners" {
  with_server(() => {
    company = add_company()
    lead = passage("a", 0, 10, :right, :right, ["tilt"], partners: ["b"])
    var script = company.tides()
    script.roles[0].passages = [lead]
    script.roles[1].passages = [passage("b", 0, 10, :right, :left, ["spin"], partners: ["a"])]

    body = json.encode(script)
    expect company.ann.client.post("/pieces", body).status() == 403
    expect anonymous().post("/pieces", body).status() == 401
    expect with_token("forger", "a token that was never issued").post("/pieces", body).status()
      == 401
    expect test_db.rows("select id from piece").is_empty()

    id = add_account("Dee", "director").client.post("/pieces", body).int_at("id")
    expect director().get("/pieces/{id}").json_at("roles") == json.encode(script.roles)
  })
}

test "a piece that can't be danced is refused, with the reason" {
  with_server(() => {
    tides = json.encode(add_company().tides())
    overlapping = director().post("/pieces", tides.replace(`"end":40`, `"end":81`))
    expect overlapping.status() == 400 and overlapping.text_at("code") == "overlap"
    expect overlapping.text_at("passage") == "moonrise"
      and overlapping.text_at("other_passage") == "pull"

    stranger = director().post("/pieces", tides.replace(`"dancer_id":3`, `"dancer_id":99`))
    expect stranger.text_at("code") == "unknown_dancer" and stranger.text_at("role") == "Sea"
    expect director().post("/pieces", tides.replace(`"end":40`, `"end":0`)).status() == 400
    expect director().get("/pieces").int_at("items.size") == 0
  })
}

fn moon_and_sea(moon: List<Passage>, sea: List<Passage> = []) -> List<Role> {
  [
    Role { name: "Moon", dancer_id: 2, passages: moon },
    Role { name: "Sea", dancer_id: 3, passages: sea },
  ]
}

fn empty_role(name: Name, dancer_id: Int) -> Role { Role { name, dancer_id, passages: [] } }

// The members are those from `code` on.
fn expect_flaw(roles: List<Role>, members: Str) {
  refusal = director().post("/pieces", json.encode(Script { title: "Tides", roles }))
  expect refusal.status() == 400 and refusal.body.ends_with("," + members + "}")
}

test "each flaw in a piece has its code, and names what's at fault" {
  with_server(() => {
    _ = add_accounts()
    expect_flaw([], `"code":"no_roles"`)
    expect_flaw(List.filled_by(41, i => empty_role("role {i}", i + 1)), `"code":"too_many_roles"`)
    crowded = List.filled_by(501, i => passage("p{i}", i, i + 1))
    expect_flaw(moon_and_sea(crowded), `"code":"too_many_passages"`)

    moon = empty_role("Moon", 2)
    expect_flaw([moon, empty_role("Moon", 3)], `"code":"repeated_role","role":"Moon"`)
    expect_flaw([moon, empty_role("Sea", 2)], `"code":"dancer_in_two_roles","role":"Sea"`)

    pull = passage("pull", 0, 40)
    expect_flaw(moon_and_sea([pull], [pull]), `"code":"repeated_passage","passage":"pull"`)
    with_itself = passage("pull", 0, 40, partners: ["pull"])
    expect_flaw(moon_and_sea([with_itself]), `"code":"own_partner","passage":"pull"`)

    with_swell = passage("pull", 0, 40, partners: ["swell"])
    both = `"passage":"pull","other_passage":"swell"`
    expect_flaw(moon_and_sea([with_swell]), `"code":"unknown_partner",` + both)
    apart = moon_and_sea([with_swell], [passage("swell", 40, 50)])
    expect_flaw(apart, `"code":"partners_never_meet",` + both)
  })
}

test "a passage can have 20 skills and 20 partners, and last a day, but no more" {
  with_server(() => {
    _ = add_accounts()
    pull = passage("pull", 0, 86400, partners: List.filled(20, "swell"))
    var roles = moon_and_sea([pull], [passage("swell", 0, 50)])
    roles[0].passages[0].skills = List.filled_by(20, i => "skill {i}")
    largest = json.encode(Script { title: "Tides", roles })
    expect director().post("/pieces", largest).status() == 201

    one_more = [
      ("skills", largest.replace(`"skill 0"`, `"skill 0","skill 20"`)),
      ("partners", largest.replace(`["swell",`, `["swell","swell",`)),
      ("end", largest.replace("86400", "86401")),
    ]

    for (field, body) in one_more {
      refusal = director().post("/pieces", body)
      expect refusal.status() == 400 and refusal.text_at("field") == "roles[0].passages[0].{field}"
    }
  })
}

test "the database refuses to change or delete a piece" {
  with_server(() => {
    id = add_piece(add_company().tides())

    // This shows that the others fail for the rules, and not for want of a connection.
    run_sql("update piece set title = 'Ebb' where false")
    expect run_sql("update piece set title = 'Ebb'") fails _
    expect run_sql("delete from piece") fails _

    expect director().get("/pieces/{id}").text_at("title") == "Tides"
  })
}
