// A director's decisions about the passages of a removed role.
import tasks
import server/scenarios
import ./helpers {
  add_company, add_piece, add_tour, add_tour_without_moon, add_unfillable_piece, decide, director,
  give, gust, mark, remove, running_order, show, standing, with_server,
}

with scenarios

test "a director cuts a passage, takes one back and gives one to someone else" {
  with_server(() => {
    company = add_company()
    id = company.tour_without_moon()
    expect company.cy.states(15, ["spin", "tilt"]).status() == 200

    view = decide(id, [mark("eclipse", "cut"), mark("pull", "unfilled"), give("moonrise", "Wind")])
    expect running_order(view) == "Sea: swell | Wind: moonrise gust"
    expect view.json_at("cut") == `[{"passage":"eclipse","from_role":"Moon"}]`
    expect view.text_at("unfilled.0.candidates.0.obstacle") == "own_partner"
    expect view.json_at("unfilled.0.candidates.1") == `{"role":"Wind","can_take":true}`
  })
}

test "a director can't break a rule, and a refused request changes nothing" {
  with_server(() => {
    id = add_company().tour_without_moon()
    before = director().get("/tours/{id}").body
    refused: List<(Text, Int, Text)> = [
      (give("pull", "Sea"), 409, "own_partner"),
      (give("moonrise", "Wind"), 409, "lacks_skill"),
      (give("moonrise", "Moon"), 409, "not_in_cast"),
      (mark("swell", "cut"), 409, "role_not_removed"),
      (give("moonrise", "Sun"), 400, "unknown_role"),
      (mark("sunrise", "cut"), 400, "unknown_passage"),
      (mark("eclipse", "unfilled"), 400, "repeated_passage"),
    ]

    for (decision, status, code) in refused {
      reply = decide(id, [mark("eclipse", "cut"), decision])
      expect reply.status() == status and reply.text_at("code") == code
    }

    expect director().get("/tours/{id}").body == before
  })
}

test "a refused decision names its passage and role, and an empty list changes nothing" {
  with_server(() => {
    id = add_tour_without_moon(add_unfillable_piece())
    before = show(id).body
    refused = [
      (give("pull", "Wind"), `"code":"lacks_skill","passage":"pull","role":"Wind","skill":"tilt"`),
      (give("pull", "Sea"), `"code":"nothing_stated","passage":"pull","role":"Sea"`),
      (give("pull", "Moon"), `"code":"not_in_cast","passage":"pull","role":"Moon"`),
      (mark("gust", "cut"), `"code":"role_not_removed","passage":"gust"`),
    ]

    for (decision, last_members) in refused {
      refusal = decide(id, [decision])
      expect refusal.status() == 409 and refusal.body.ends_with("," + last_members + "}")
    }

    unchanged = decide(id, [])
    expect unchanged.status() == 200 and unchanged.body == before
  })
}

test "two directors at once can't give one dancer passages that don't fit together" {
  with_server(() => {
    company = add_company()
    expect company.cy.states(41, ["spin", "tilt"]).status() == 200
    var script = company.tides()
    script.roles[0].passages[1].entry = :left
    tight = add_tour(add_piece(script))
    _ = remove(tight, "Moon")
    expect decide(tight, [mark("moonrise", "unfilled"), mark("pull", "unfilled")]).status() == 200

    passages = ["moonrise", "pull"]
    statuses = simulate(only: [], () => {
      tasks.map_index(2, i => decide(tight, [give(passages[i], "Wind")]).status())
    })

    expect statuses.sorted() == [200, 409]
    expect director().get("/tours/{tight}").int_at("reassigned.size") == 1
  })
}

test "a skill that's withdrawn while a director gives out a passage is still respected" {
  with_server(() => {
    company = add_company()
    id = company.tour_without_moon()
    expect decide(id, [mark("moonrise", "unfilled")]).status() == 200

    statuses = simulate(only: [], () => tasks.map_index(2, i => {
      if i == 0 {
        company.bo.states(30).status()
      } else {
        decide(id, [give("moonrise", "Sea")]).status()
      }
    }))

    expect statuses is [200, 200 | 409]  // The decision is accepted if it comes first.
    expect running_order(director().get("/tours/{id}")) == "Sea: swell | Wind: pull gust"

    expect company.bo.states(30, ["spin"]).status() == 200
    moonrise = if statuses[1] == 200 { "moonrise lost by Sea" } else { "moonrise unfilled" }
    expect standing(show(id)) == "Sea: swell | Wind: pull gust | {moonrise} | eclipse unfilled"
  })
}
