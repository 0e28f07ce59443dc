// Issuing tokens, and what becomes of a request whose token ends.
import json
import random
import sql
import tasks
import server/scenarios { Reply, TestClient, close, wait, write }
import server/test_db
import ../samples { passage }
import ./helpers {
  Dancer, add_account, add_tour, add_tour_without_moon, director, glide_and_whirl, run_sql,
  with_server, with_token, with_upgraded_server,
}

with scenarios

// ## Issuing a token

test "only directors hand out tokens, and a new token ends the last one" {
  with_server(() => {
    (ann, dee) = (add_account("Ann"), add_account("Dee", "director"))
    expect ann.client.get("/me").text_at("name") == "Ann"
    expect ann.client.post("/accounts/{dee.id}/token", "").status() == 403
    expect ann.client.post("/accounts", `{"name":"Al","rank":"director"}`).status() == 403
    expect dee.client.post("/accounts/99/token", "").status() == 404
    expect dee.client.post("/accounts/{ann.id}/token", "").status() == 201
    expect ann.client.get("/me").status() == 401
  })
}

test "a director can't get a token for the admin, whose own wouldn't end" {
  with_server(() => {
    refusal = add_account("Dee", "director").client.post("/accounts/1/token", "")
    expect refusal.status() == 409 and refusal.text_at("code") == "admin_token"
    expect director().get("/me").text_at("name") == "admin"
  })
}

test "an upgrade ends a token that was issued for the admin, and no other" {
  inserts: List<Sql> = [
    "update account set token_hash = 'admin'",
    "insert into account (name, rank, token_hash) values ('Ann', 'dancer', 'ann')",
  ]

  with_upgraded_server(7, inserts, () => {
    expect director().get("/me").text_at("name") == "admin"
    expect test_db.rows("select name from account where token_hash is not null") == [["Ann"]]
  })
}

test "whoever issues tokens for whom, only an account's latest one signs it in" (seed: u64) {
  with_server(() => {
    var rng = random.new(seed)
    added = [add_account("Dee", "director"), add_account("Eve", "director"), add_account("Ann")]

    // Each account's tokens, oldest first. The first three accounts are directors'.
    var held: List<List<TestClient>> = [[director()]]
    for account in added { held.push([account.client]) }

    for turn in 0..4 {
      (by, at) = (rng.below(3), rng.below(held.size))
      reply = held[by][held[by].size - 1].post("/accounts/{at + 1}/token", "")
      if added.any(account => account.id == at + 1) { expect reply.status() == 201 }
      if reply.status() == 201 {
        held[at].push(with_token("turn {turn}", reply.text_at("token")))
      }

      for i, clients in held {
        for ended in clients[..clients.size - 1] { expect ended.get("/me").status() == 401 }
        expect clients[clients.size - 1].get("/me").int_at("id") == i + 1
      }
    }
  })
}

test "a director replaces their own token" {
  with_server(() => {
    dee = add_account("Dee", "director")
    reply = dee.client.post("/accounts/{dee.id}/token", "")
    expect reply.status() == 201 and dee.client.get("/me").status() == 401
    expect with_token("new", reply.text_at("token")).get("/me").status() == 200
  })
}

test "if a director and the admin replace that director's token at once, the admin's works" {
  with_server(() => {
    dee = add_account("Dee", "director")
    askers = [director(), dee.client]
    replies = simulate(
      only: [],
      () => tasks.map_index(2, i => askers[i].post("/accounts/{dee.id}/token", "")),
    )
    expect with_token("admin's", replies[0].text_at("token")).get("/me").status() == 200
    expect dee.client.get("/me").status() == 401

    // Their own request is accepted if it comes first.
    if replies[1].status() != 401 {
      expect with_token("own", replies[1].text_at("token")).get("/me").status() == 401
    }
  })
}

// ## Tokens that end during a request

data Call { method: Text, path: Text, body: Text = "\{}" }

// Sends all of a request but the last byte of its body.
fn hold(client: TestClient, call: Call) {
  headers = client.headers.map(((name, value)) => "{name}: {value}\r\n").join("")
  head = "{call.method} {call.path} HTTP/1.1\r\nhost: 127.0.0.1\r\n{headers}"
    + "content-type: application/json\r\ncontent-length: {call.body.size}\r\n\r\n"
  expect write("held", head + call.body.trim_suffix("}"), 200ms)[0].end is :gave_up
}

fn finish_held() -> Reply {
  replies = write("held", "}", 5s)
  close("held")
  copy replies[0]
}

// Has the admin end an account's token, and returns a client with the new one.
fn Dancer.reissue(self) -> TestClient {
  with_token("reissued", director().post("/accounts/{@id}/token", "").text_at("token"))
}

// Dee directs, and dances the Wind in copies 1 and 2. The Moon has been removed from the first.
fn add_dancing_director() -> Dancer {
  dee = add_account("Dee", "director")
  expect dee.states(10, ["spin"]).status() == 200
  piece_id = dee.add_duet(glide_and_whirl())
  expect add_tour_without_moon(piece_id) == 1 and add_tour(piece_id) == 2
  expect add_account("Ann").id == 3
  dee
}

fn every_write() -> List<Call> {
  posts: List<(Text, Text)> = [
    ("/accounts", `{"name":"Eve","rank":"director"}`),
    ("/accounts/3/token", "\{}"),
    ("/pieces", json.encode(samples.script([[passage("solo", 0, 10)]]))),
    ("/tours", `{"piece_id":1,"name":"Autumn"}`),
    ("/tours/2/removals", `{"role":"Moon"}`),
    ("/tours/1/returns", `{"role":"Moon"}`),
    ("/tours/1/decisions", `{"decisions":[{"passage":"glide","outcome":"cut"}]}`),
  ]

  posts.map(((path, body)) => Call { method: "POST", path, body }) + [
    Call { method: "DELETE", path: "/tours/1" },
    Call { method: "PUT", path: "/me/abilities", body: `{"skills":[],"crossing_seconds":10}` },
  ]
}

// A call of each route that needs a token. Dee may make any of them, and each write changes a row.
fn every_call() -> List<Call> {
  reads = ["/accounts", "/me", "/pieces", "/pieces/1", "/tours", "/tours/1", "/tours/1/sheet"]
  reads.map(path => Call { method: "GET", path }) + every_write()
}

fn all_rows() -> List<List<Text?>> {
  test_db.rows("""
    select account::text from account union all select abilities::text from abilities
    union all select piece::text from piece union all select tour::text from tour order by 1
    """)
}

test "a director who is shut out can't finish a request for a new token" {
  with_server(() => {
    dee = add_account("Dee", "director")
    hold(dee.client, Call { method: "POST", path: "/accounts/{dee.id}/token" })
    reissued = dee.reissue()
    expect finish_held().status() == 401
    expect reissued.get("/me").status() == 200 and dee.client.get("/me").status() == 401
  })
}

test "a slow request succeeds if its token still works" {
  with_server(() => {
    body = `{"name":"Eve","rank":"director"}`
    hold(add_account("Dee", "director").client, Call { method: "POST", path: "/accounts", body })
    wait(5s)
    expect finish_held().status() == 201
  })
}

test "no route does or shows anything for a token that ended while its request was arriving" {
  set_time_limit(120s)
  with_server(() => {
    var dee = add_dancing_director()
    for call in every_call() {
      hold(dee.client, call)
      ended = copy dee.client
      dee.client = dee.reissue()
      before = all_rows()

      (refusal, usual) = (finish_held(), ended.get("/me"))
      expect refusal.status() == 401 and refusal.body == usual.body
      expect refusal.header("www-authenticate").starts_with("Bearer ")
      expect all_rows() == before
    }
  })
}

test "every route carries out a slow request whose token still works" {
  call = each(every_call())
  with_server(() => {
    dee = add_dancing_director()
    (retrying, before) = (dee.client.with_header("idempotency-key", "k"), all_rows())
    hold(retrying, call)
    expect 200 <= finish_held().status() <= 204
    expect (all_rows() == before) == (call.method == "GET")

    // Not even the reply that was kept for a repeat is shown once the token has ended.
    hold(retrying, call)
    _ = dee.reissue()
    expect finish_held().status() == 401
  })
}

test "a write that's under way as its token ends is saved before the admin is answered" {
  set_time_limit(120s)
  call = each(every_write())
  with_server(() => {
    dee = add_dancing_director()
    (_, reply, at_end) = tasks.all(
      // This stalls a write once its caller has been let in, but not a change to Dee's account.
      () => run_sql("lock table abilities, piece, tour in exclusive mode", held: 1s),
      () => {
        wait(100ms)
        dee.client.call(call.method, call.path, call.body)
      },
      () => {
        wait(200ms)
        _ = dee.reissue()
        all_rows()
      },
    )

    expect all_rows() == at_end

    // It came first. But a copy is read again for its reply, and by then the token may have ended.
    shows_copy = call.method == "POST" and call.path.starts_with("/tours")
    expect 200 <= reply.status() <= 204 or (shows_copy and reply.text_at("code") == "already_done")
  })
}
