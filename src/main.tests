// These tests run the real server beside an empty database, on a simulated network and clock.
import json
import keys { FakeKeys }
import server/db { Schema }
import server/scenarios { TestClient, anonymous, as_user }
import server/test_db

with scenarios

const admin_token: Str = "the admin's token for tests"

// The test database accepts any client, so its password is empty.
with Keys, KeyChecks =
  FakeKeys.with_keys([("DATABASE_URL", "".bytes), ("ADMIN_TOKEN", admin_token.bytes)])

fn with_server(scene: fn()) { test_db.run(main, database.Migrations.steps, scene) }

fn with_token(name: Str, token: Str) -> TestClient {
  as_user(name).with_header("authorization", "Bearer {token}")
}

fn director() -> TestClient { with_token("director", admin_token) }

data Dancer { id: Int, client: TestClient }

fn add_account(name: Str, rank: Str = "dancer") -> Dancer {
  body = json.object().put("name", name).put("rank", rank).finish()
  id = director().post("/accounts", body).int_at("id")
  token = director().post("/accounts/{id}/token", "").text_at("token")
  Dancer { id, client: with_token(name, token) }
}

fn Dancer.states(self, crossing_seconds: Int, skills: List<Text> = []) -> Int {
  body = json.object().put("skills", skills).put("crossing_seconds", crossing_seconds).finish()
  @client.put("/me/abilities", body).status()
}

// ## Accounts

test "a director adds accounts, and a stranger can't" {
  with_server(() => {
    ann = `{"name":"Ann","rank":"dancer"}`
    expect director().post("/accounts", ann).int_at("id") == 2
    expect director().post("/accounts", `{"name":"","rank":"dancer"}`).status() == 400
    expect anonymous().post("/accounts", ann).status() == 401
  })
}

test "only directors hand out tokens, and a new token ends the last one" {
  with_server(() => {
    (ann, dee) = (add_account("Ann"), add_account("Dee", "director"))
    expect ann.client.get("/me").text_at("name") == "Ann"
    expect ann.client.post("/accounts/{dee.id}/token", "").status() == 403
    expect ann.client.post("/accounts", `{"name":"Al","rank":"director"}`).status() == 403
    expect dee.client.post("/accounts/99/token", "").status() == 404
    expect dee.client.post("/accounts/{ann.id}/token", "").status() == 201
    expect ann.client.get("/me").status() == 401
  })
}

test "a dancer states their own abilities, which only they and the directors see" {
  with_server(() => {
    (ann, bo) = (add_account("Ann"), add_account("Bo"))
    expect ann.states(30, ["spin"]) == 204 and ann.states(20, ["tilt", `a "b", c`]) == 204
    expect ann.states(-1) == 400 and ann.states(20, ["Tilt"]) == 400

    expect ann.client.get("/me").json_at("skills") == `["tilt","a \"b\", c"]`
    expect director().get("/accounts").int_at("items.1.crossing_seconds") == 20
    expect bo.client.get("/me").body == `{"id":3,"name":"Bo","rank":"dancer"}`
    expect bo.client.get("/accounts").status() == 403
  })
}
