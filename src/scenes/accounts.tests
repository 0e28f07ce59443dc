// Adding accounts, and what a dancer states of themselves.
import json
import sql
import tasks
import server/scenarios { anonymous, kill, start }
import ./helpers {
  Dancer, add_account, add_accounts, director, with_server, with_upgraded_server, withdrawn,
}

with scenarios

test "a director adds accounts, and a stranger can't" {
  with_server(() => {
    ann = `{"name":"Ann","rank":"dancer"}`
    expect director().post("/accounts", ann).int_at("id") == 2
    expect director().post("/accounts", `{"name":"","rank":"dancer"}`).status() == 400
    expect anonymous().post("/accounts", ann).status() == 401
  })
}

test "accounts are listed a page at a time" {
  with_server(() => {
    _ = add_accounts()
    first = director().get("/accounts?limit=3")
    expect first.int_at("items.size") == 3
    expect List.filled_by(3, i => first.int_at("items.{i}.id")) == [1, 2, 3]

    last = director().get("/accounts?limit=3&after={first.text_at("next")}")
    expect last.body == `{"items":[{"id":4,"name":"Cy","rank":"dancer"}]}`
    for limit in [0, 101] {
      expect director().get("/accounts?limit={limit}").status() == 400
    }
  })
}

// ## Abilities

const both_limits: Str = `"rest_seconds":20,"max_stage_seconds":170`

// The members after their crossing time, which have to be the same in the directors' list.
fn Dancer.shown_limits(self) -> Text {
  own = @client.get("/me").body
  expect director().get("/accounts").json_at("items.{@id - 1}") == own
  (_, rest) = own.cut_text(`"crossing_seconds":10`)
  (rest else panic("they've stated a crossing of 10")).trim_prefix(",").trim_suffix("}")
}

test "a dancer states their own abilities, which only they and the directors see" {
  with_server(() => {
    (ann, bo) = (add_account("Ann"), add_account("Bo"))
    expect ann.states(30, ["spin"]).status() == 200
      and ann.states(20, ["tilt", `a "b", c`]).status() == 200
    expect ann.states(-1).status() == 400 and ann.states(20, ["Tilt"]).status() == 400
    expect ann.states(20, ["plie\u{301}"]).text_at("error").contains("accents composed")

    expect ann.client.get("/me").json_at("skills") == `["tilt","a \"b\", c"]`
    expect director().get("/accounts").int_at("items.1.crossing_seconds") == 20
    expect bo.client.get("/me").body == `{"id":3,"name":"Bo","rank":"dancer"}`
    expect bo.client.get("/accounts").status() == 403
  })
}

test "a dancer's skills are shown as they listed them, and there can be 100" {
  with_server(() => {
    cy = add_accounts().cy
    expect cy.states(10, ["tilt", "spin", "tilt"]).status() == 200
    expect cy.client.get("/me").json_at("skills") == `["tilt","spin","tilt"]`
    expect director().get("/accounts").json_at("items.3.skills") == `["tilt","spin","tilt"]`

    expect cy.states(10, List.filled_by(100, i => "skill {i}")).status() == 200
    refusal = cy.states(10, List.filled_by(101, i => "skill {i}"))
    expect refusal.status() == 400 and refusal.text_at("field") == "skills"
  })
}

test "a limit stays until its dancer changes or withdraws it" {
  with_server(() => {
    cy = add_account("Cy")
    expect cy.states(10).status() == 200 and cy.shown_limits() == ""
    expect cy.states(10, rest: 20, limit: 170).status() == 200
      and cy.states(10, ["spin"]).status() == 200
    expect cy.shown_limits() == both_limits

    kill()
    start([])
    expect cy.shown_limits() == both_limits

    expect cy.states(10, rest: withdrawn).status() == 200
    expect cy.shown_limits() == `"max_stage_seconds":170`
    expect cy.states(10, rest: 86400).status() == 200
    expect cy.shown_limits() == `"rest_seconds":86400,"max_stage_seconds":170`
    expect cy.states(10, limit: 0).status() == 200
    expect cy.shown_limits() == `"rest_seconds":86400,"max_stage_seconds":0`
    expect cy.states(10, rest: 0, limit: withdrawn).status() == 200
    expect cy.shown_limits() == `"rest_seconds":0`
  })
}

test "a limit that isn't whole seconds within a day is refused, and nothing is saved" {
  with_server(() => {
    cy = add_account("Cy")
    expect cy.states(10, rest: 20, limit: 170).status() == 200
      and cy.states(10, ["spin"]).status() == 200
    before = cy.client.get("/me").body
    for field in ["rest_seconds", "max_stage_seconds"] {
      for value in ["-1", "1.5", "86401", `"20"`, "true", "[]"] {
        body = `{"skills":[],"crossing_seconds":10,` + "{json.quote(field)}:{value}" + "}"
        refusal = cy.client.put("/me/abilities", body)
        expect refusal.status() == 400 and refusal.text_at("field") == field
      }
    }

    expect cy.client.put("/me/abilities", `{"rest_seconds":5}`).status() == 400
    expect cy.client.get("/me").body == before
  })
}

test "two requests at once that each state one limit leave both" {
  has_stated = each(false, true)
  with_server(() => {
    cy = add_account("Cy")
    if has_stated { expect cy.states(10).status() == 200 }
    statuses = simulate(only: [], () => tasks.map_index(2, i => {
      reply = if i == 0 { cy.states(10, rest: 20) } else { cy.states(10, limit: 170) }
      reply.status()
    }))

    expect statuses == [200, 200]
    expect cy.shown_limits() == both_limits
  })
}

test "what was stated before an upgrade has no limits" {
  inserts: List<Sql> = ["insert into abilities values (1, array['spin'], 10)"]
  with_upgraded_server(8, inserts, () => {
    expect director().get("/me").body
      == `{"id":1,"name":"admin","rank":"director","skills":["spin"],"crossing_seconds":10}`
  })
}
