// Removing a role from a touring copy. limits.tests has how a dancer's limits bear on that.
import tasks
import server/scenarios { kill, start }
import ../samples { passage }
import ./helpers {
  add_account, add_company, add_piece, add_tour, director, gust, order_without_moon, remove,
  running_order, standing, with_server,
}

with scenarios

test "removing a role gives new sheets, unfilled passages and rehearsals, which outlast a kill" {
  with_server(() => {
    id = add_tour(add_piece(add_company().tides()))
    view = remove(id, "Moon")
    expect running_order(view) == order_without_moon
    expect view.json_at("removed_roles") == `["Moon"]` and view.int_at("reassigned.size") == 2
    expect view.int_at("unfilled.size") == 1 and view.text_at("unfilled.0.passage") == "eclipse"
    expect view.text_at("unfilled.0.candidates.0.skill") == "wheelie"
    expect view.int_at("rehearsals.size") == 2
    expect view.text_at("rehearsals.0.reason") == "new_pairing"
    expect view.json_at("rehearsals.1.between")
      == `[{"passage":"gust","role":"Wind"},{"passage":"eclipse"}]`

    kill()
    start([])
    expect director().get("/tours/{id}").body == view.body
  })
}

test "a removal needs a director, and a role that's in the cast with another" {
  with_server(() => {
    company = add_company()
    id = add_tour(add_piece(company.tides()))
    expect director().post("/tours", `{"piece_id":99,"name":"Lost"}`).status() == 404
    expect remove(id, "Moon", company.bo.client).status() == 403
      and remove(99, "Moon").status() == 404
    expect remove(id, "Sun").text_at("code") == "unknown_role"
    expect remove(id, "Moon").status() == 200
      and remove(id, "Moon").text_at("code") == "already_removed"
    expect remove(id, "Sea").status() == 200 and remove(id, "Wind").text_at("code") == "last_role"
  })
}

test "a removal fills the solo, and not the walk-on that would rule it out" {
  with_server(() => {
    cy = add_account("Cy")
    expect cy.states(20).status() == 200
    moon = [passage("walk-on", 0, 2, :left, :right), passage("solo", 10, 310)]
    view = remove(add_tour(cy.add_duet(moon)), "Moon")
    expect standing(view) == "Wind: solo gust | walk-on unfilled"
    expect view.text_at("unfilled.0.candidates.0.obstacle") == "cannot_cross_to"
  })
}

test "when two directors remove roles at once, both removals count" {
  with_server(() => {
    id = add_tour(add_piece(add_company().tides()))
    (directors, roles) = ([director(), add_account("Dee", "director").client], ["Moon", "Sea"])
    statuses =
      simulate(only: [], () => tasks.map_index(2, i => remove(id, roles[i], directors[i]).status()))
    expect statuses == [200, 200]

    view = director().get("/tours/{id}")
    expect view.json_at("removed_roles") == `["Moon","Sea"]`
    expect view.int_at("reassigned.size") == 1 and view.int_at("unfilled.size") == 3
  })
}

test "a retried removal succeeds, even if a reply is lost" {
  with_server(() => {
    id = add_tour(add_piece(add_company().tides()))
    retrying = director().with_header("idempotency-key", "k")
    _ = simulate(only: [:lost_reply], () => remove(id, "Moon", retrying))
    expect running_order(remove(id, "Moon", retrying)) == order_without_moon
  })
}
