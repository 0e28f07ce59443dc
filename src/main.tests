// These tests run the real server beside an empty database, on a simulated network and clock.
import json
import keys { FakeKeys }
import server/db { Schema }
import server/scenarios { TestClient, anonymous, as_user }
import server/test_db
import ./piece { Role, Script }
import ./samples { passage }

with scenarios

const admin_token: Str = "the admin's token for tests"

// The test database accepts any client, so its password is empty.
with Keys, KeyChecks =
  FakeKeys.with_keys([("DATABASE_URL", "".bytes), ("ADMIN_TOKEN", admin_token.bytes)])

fn with_server(scene: fn()) { test_db.run(main, database.Migrations.steps, scene) }

fn with_token(name: Str, token: Str) -> TestClient {
  as_user(name).with_header("authorization", "Bearer {token}")
}

fn director() -> TestClient { with_token("director", admin_token) }

data Dancer { id: Int, client: TestClient }

fn add_account(name: Str, rank: Str = "dancer") -> Dancer {
  body = json.object().put("name", name).put("rank", rank).finish()
  id = director().post("/accounts", body).int_at("id")
  token = director().post("/accounts/{id}/token", "").text_at("token")
  Dancer { id, client: with_token(name, token) }
}

fn Dancer.states(self, crossing_seconds: Int, skills: List<Text> = []) -> Int {
  body = json.object().put("skills", skills).put("crossing_seconds", crossing_seconds).finish()
  @client.put("/me/abilities", body).status()
}

// ## Accounts

test "a director adds accounts, and a stranger can't" {
  with_server(() => {
    ann = `{"name":"Ann","rank":"dancer"}`
    expect director().post("/accounts", ann).int_at("id") == 2
    expect director().post("/accounts", `{"name":"","rank":"dancer"}`).status() == 400
    expect anonymous().post("/accounts", ann).status() == 401
  })
}

test "only directors hand out tokens, and a new token ends the last one" {
  with_server(() => {
    (ann, dee) = (add_account("Ann"), add_account("Dee", "director"))
    expect ann.client.get("/me").text_at("name") == "Ann"
    expect ann.client.post("/accounts/{dee.id}/token", "").status() == 403
    expect ann.client.post("/accounts", `{"name":"Al","rank":"director"}`).status() == 403
    expect dee.client.post("/accounts/99/token", "").status() == 404
    expect dee.client.post("/accounts/{ann.id}/token", "").status() == 201
    expect ann.client.get("/me").status() == 401
  })
}

test "a dancer states their own abilities, which only they and the directors see" {
  with_server(() => {
    (ann, bo) = (add_account("Ann"), add_account("Bo"))
    expect ann.states(30, ["spin"]) == 204 and ann.states(20, ["tilt", `a "b", c`]) == 204
    expect ann.states(-1) == 400 and ann.states(20, ["Tilt"]) == 400

    expect ann.client.get("/me").json_at("skills") == `["tilt","a \"b\", c"]`
    expect director().get("/accounts").int_at("items.1.crossing_seconds") == 20
    expect bo.client.get("/me").body == `{"id":3,"name":"Bo","rank":"dancer"}`
    expect bo.client.get("/accounts").status() == 403
  })
}

// ## Pieces

// Ann dances the Moon, Bo the Sea and Cy the Wind.
data Company { ann: Dancer, bo: Dancer, cy: Dancer }

fn add_company() -> Company {
  company = Company { ann: add_account("Ann"), bo: add_account("Bo"), cy: add_account("Cy") }
  expect company.ann.states(20, ["spin", "tilt", "wheelie"]) == 204
  expect company.bo.states(30, ["spin", "tilt"]) == 204
  expect company.cy.states(15, ["tilt"]) == 204
  company
}

fn Company.tides(self) -> Script {
  moon = [
    passage("moonrise", 0, 40, :left, :right, ["spin"]),
    passage("pull", 80, 120, :right, :right, ["tilt"], partners: ["swell"]),
    passage("eclipse", 200, 240, :left, :left, ["wheelie"], partners: ["gust"]),
  ]

  Script {
    title: "Tides",
    roles: [
      Role { name: "Moon", dancer_id: @ann.id, passages: moon },
      Role { name: "Sea", dancer_id: @bo.id, passages: [passage("swell", 70, 130)] },
      Role { name: "Wind", dancer_id: @cy.id, passages: [passage("gust", 190, 240)] },
    ],
  }
}

fn add_piece(script: Script) -> Int { director().post("/pieces", json.encode(script)).int_at("id") }

test "a director writes a piece down, and the company reads it" {
  with_server(() => {
    company = add_company()
    id = add_piece(company.tides())
    expect company.ann.client.get("/pieces").text_at("items.0.title") == "Tides"
    expect company.ann.client.get("/pieces/{id}").json_at("roles")
      == json.encode(company.tides().roles)
    expect company.ann.client.get("/pieces/99").status() == 404
    expect company.ann.client.post("/pieces", json.encode(company.tides())).status() == 403
    expect anonymous().get("/pieces/{id}").status() == 401
  })
}

test "a piece that can't be danced is refused, with the reason" {
  with_server(() => {
    tides = json.encode(add_company().tides())
    overlapping = director().post("/pieces", tides.replace(`"end":40`, `"end":81`))
    expect overlapping.status() == 400 and overlapping.text_at("code") == "overlap"
    expect overlapping.text_at("passage") == "moonrise"
      and overlapping.text_at("other_passage") == "pull"

    stranger = director().post("/pieces", tides.replace(`"dancer_id":3`, `"dancer_id":99`))
    expect stranger.text_at("code") == "unknown_dancer" and stranger.text_at("role") == "Sea"
    expect director().post("/pieces", tides.replace(`"end":40`, `"end":0`)).status() == 400
    expect director().get("/pieces").int_at("items.size") == 0
  })
}

test "the database refuses to change or delete a piece" {
  with_server(() => {
    id = add_piece(add_company().tides())
    with db.Pool = db.new_pool(), db.Db = test_db.of_scene() {
      expect db.transaction(tx => tx.execute("update piece set title = 'Ebb'")) fails _
      expect db.transaction(tx => tx.execute("delete from piece")) fails _
    }

    expect director().get("/pieces/{id}").text_at("title") == "Tides"
  })
}
