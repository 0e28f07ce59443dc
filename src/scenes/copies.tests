// Making, showing and deleting a touring copy.
import json
import sim
import server/scenarios
import server/test_db
import ../samples { passage }
import ./helpers {
  add_account, add_company, add_piece, add_tour, add_unfillable_piece, bring_back, director, gust,
  remove, run_sql, running_order, show, with_server,
}

with scenarios

const full_order: Str = "Moon: moonrise pull eclipse | Sea: swell | Wind: gust"

test "a copy's changes touch neither its piece, another copy nor what dancers have stated" {
  with_server(() => {
    piece_id = add_piece(add_company().tides())
    original = director().get("/pieces/{piece_id}").body
    stated = test_db.rows("select * from abilities order by dancer_id")
    (first, second) = (add_tour(piece_id), add_tour(piece_id, "Autumn"))
    expect remove(first, "Moon").status() == 200 and remove(first, "Sea").status() == 200
    expect bring_back(first, "Moon").status() == 200
    expect director().delete("/tours/{first}").status() == 204

    expect director().get("/tours/{first}").status() == 404
    expect director().get("/tours").text_at("items.0.name") == "Autumn"
    expect running_order(director().get("/tours/{second}")) == full_order
    expect director().get("/pieces/{piece_id}").body == original
    expect test_db.rows("select * from abilities order by dancer_id") == stated
  })
}

test "a repeat of the request for a copy shows it as it now is, until it's deleted" {
  with_server(() => {
    body = json.object().put("piece_id", add_unfillable_piece()).put("name", "Spring").finish()
    retrying = director().with_header("idempotency-key", "k")
    id = retrying.post("/tours", body).int_at("id")
    removed = remove(id, "Moon")
    expect removed.json_at("removed_roles") == `["Moon"]`

    repeat = retrying.post("/tours", body)
    expect repeat.status() == 201 and repeat.body == removed.body
    expect director().get("/tours").int_at("items.size") == 1

    expect director().delete("/tours/{id}").status() == 204
    late = retrying.post("/tours", body)
    expect late.status() == 409 and late.text_at("code") == "already_done"
    expect director().get("/tours").int_at("items.size") == 0
  })
}

test "a copy whose row has been damaged isn't shown" {
  sim.allow_panics(1)
  damage = each(0..3)
  with_server(() => {
    id = add_company().tour_without_moon()

    // A dancer twice, a stranger, and a removed dancer back beside their reassigned passages.
    casts: List<List<Int>> = [[3, 4, 4], [3, 4, 99], [2, 3, 4]]
    run_sql("update tour set dancer_ids = {casts[damage]}::bigint[]")

    expect director().get("/tours/{id}").status() == 500
  })
}

test "a director is warned of a dancer's own passages that don't fit, and the dancer keeps them" {
  with_server(() => {
    cy = add_account("Cy")
    expect cy.states(10, rest: 5, limit: 80).status() == 200
    squall = passage("squall", 170, 200, :right, :right, ["spin"])
    id = add_tour(cy.add_duet([], [gust, squall]))
    warnings = [
      `{"role":"Moon","obstacle":"nothing_stated"}`,
      `{"role":"Wind","obstacle":"lacks_skill","passage":"squall","skill":"spin"}`,
      `{"role":"Wind","obstacle":"needs_rest","passage":"squall","other_passage":"gust"}`,
      `{"role":"Wind","obstacle":"over_limit","seconds_over":10}`,
    ]

    expect show(id).json_at("warnings") == "[{warnings.join(",")}]"
    expect cy.states(11).status() == 200
    slower = warnings.map(warning => warning.replace("needs_rest", "cannot_cross_from"))
    expect show(id).json_at("warnings") == "[{slower.join(",")}]"
    expect remove(id, "Moon").json_at("warnings") == "[{slower[1..].join(",")}]"

    expect cy.cues(id) == ["gust", "squall"]
    expect not cy.client.get("/tours/{id}/sheet").contains("warnings")
  })
}
