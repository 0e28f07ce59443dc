// Bringing a removed role back.
import tasks
import server/scenarios { anonymous, kill, start }
import ../piece { Passage, Role, Script }
import ../samples { passage }
import ./helpers {
  Company, add_account, add_piece, add_tour, add_tour_without_moon, bring_back, decide, director,
  give, gust, mark, obstacles, remove, restate_as_earlier_builds_did, running_order, show, standing,
  told_of, with_server, withdrawn,
}

with scenarios

// The company, and a new copy of a piece in which nobody has to cross.
fn add_ebb_tour() -> (Company, Int) {
  (ann, bo, cy) = (add_account("Ann"), add_account("Bo"), add_account("Cy"))
  expect ann.states(10, ["wheelie", "tilt"]).status() == 200
  expect bo.states(10).status() == 200 and cy.states(10, ["tilt"]).status() == 200
  moon = [
    passage("pull", 0, 40, partners: ["swell"]),
    passage("eclipse", 100, 130, skills: ["wheelie"]),
    passage("wane", 400, 420, skills: ["tilt"]),
  ]

  sea = [passage("swell", 0, 50), passage("ebb", 200, 260)]
  roles = [
    Role { name: "Moon", dancer_id: ann.id, passages: moon },
    Role { name: "Sea", dancer_id: bo.id, passages: sea },
    Role { name: "Wind", dancer_id: cy.id, passages: [passage("gust", 300, 360)] },
  ]

  (Company { ann, bo, cy }, add_tour(add_piece(Script { title: "Ebb", roles })))
}

const whole_moon: Str = "Moon: pull eclipse wane"
const everyone_back: Str = "Moon: pull eclipse wane | Sea: swell ebb | Wind: gust"
const moon_away: Str = "Sea: swell ebb | Wind: pull gust wane | eclipse unfilled"

test "a role that comes back leaves the copy as it was made, and can be removed again" {
  with_server(() => {
    (company, id) = add_ebb_tour()
    (made, removed) = (show(id), remove(id, "Moon"))
    expect standing(removed) == moon_away

    view = bring_back(id, "Moon")
    expect view.status() == 200 and view.body == made.body
    expect standing(view) == everyone_back and view.json_at("rehearsals") == "[]"
    for _ in 0..2 {
      own = company.ann.client.get("/tours/{id}/sheet")
      expect own.int_at("stage_seconds") == 90 and own.int_at("added_seconds") == 0
      expect show(id).body == made.body
      kill()
      start([])
    }

    expect remove(id, "Moon").body == removed.body
  })
}

test "a role gets its passages back, whether they were reassigned, cut or lost" {
  with_server(() => {
    (company, id) = add_ebb_tour()
    expect remove(id, "Moon").status() == 200
      and decide(id, [mark("eclipse", "cut")]).status() == 200
    expect company.cy.states(10).status() == 200
    expect standing(show(id)) == "Sea: swell ebb | Wind: pull gust | wane lost by Wind"

    view = bring_back(id, "Moon")
    expect standing(view) == everyone_back
    for list in ["removed_roles", "reassigned", "cut", "unfilled"] {
      expect view.json_at(list) == "[]"
    }
  })
}

test "a role's return offers nothing, and leaves another role's passages for a director to decide" {
  with_server(() => {
    (_, id) = add_ebb_tour()
    expect remove(id, "Moon").status() == 200
    expect standing(remove(id, "Sea"))
      == "Wind: pull ebb gust wane | swell unfilled | eclipse unfilled"

    view = bring_back(id, "Moon")
    expect standing(view) == "{whole_moon} | Wind: ebb gust | swell unfilled"
    expect view.int_at("running_sheets.1.stage_seconds") == 120
    expect view.int_at("running_sheets.1.added_seconds") == 60
    candidates = [
      `{"role":"Moon","can_take":false,"obstacle":"own_partner","other_passage":"pull"}`,
      `{"role":"Wind","can_take":true}`,
    ]

    expect view.json_at("unfilled.0.candidates") == "[{candidates.join(",")}]"
    expect view.int_at("rehearsals.size") == 1
    expect view.text_at("rehearsals.0.reason") == "partner_missing"
    expect standing(decide(id, [give("swell", "Wind")])) == "{whole_moon} | Wind: swell ebb gust"
  })
}

test "a role doesn't get back what it had taken over, unless a director gives it" {
  with_server(() => {
    (_, id) = add_ebb_tour()
    expect standing(remove(id, "Sea")) == "Moon: pull eclipse ebb wane | Wind: swell gust"
    expect running_order(remove(id, "Moon")) == "Wind: swell ebb gust wane"

    view = bring_back(id, "Moon")
    expect standing(view) == "{whole_moon} | Wind: swell ebb gust"
    expect view.int_at("rehearsals.size") == 1
      and view.text_at("rehearsals.0.reason") == "new_pairing"
    expect view.json_at("rehearsals.0.between")
      == `[{"passage":"pull","role":"Moon"},{"passage":"swell","role":"Wind"}]`

    expect standing(decide(id, [give("ebb", "Moon")]))
      == "Moon: pull eclipse ebb wane | Wind: swell gust"
  })
}

test "a role gets its passages back whatever its dancer has stated, with warnings" {
  with_server(() => {
    (company, id) = add_ebb_tour()
    expect remove(id, "Moon").status() == 200
    expect company.ann.states(10, ["tilt"], rest: withdrawn, limit: 80).status() == 200

    view = bring_back(id, "Moon")
    warnings = [
      `{"role":"Moon","obstacle":"lacks_skill","passage":"eclipse","skill":"wheelie"}`,
      `{"role":"Moon","obstacle":"over_limit","seconds_over":10}`,
    ]

    expect standing(view) == everyone_back and view.json_at("warnings") == "[{warnings.join(",")}]"
  })
}

test "a return needs a director and a role that's been removed, and changes no other copy" {
  with_server(() => {
    (company, id) = add_ebb_tour()
    second = add_tour_without_moon(show(id).int_at("piece_id"))
    (before, other) = (remove(id, "Moon").body, show(second).body)

    (in_cast, unknown) = (bring_back(id, "Sea"), bring_back(id, "Sun"))
    expect in_cast.status() == 409 and in_cast.text_at("code") == "already_in_cast"
    expect unknown.status() == 400 and unknown.text_at("code") == "unknown_role"
    expect bring_back(id, "Moon", company.ann.client).status() == 403
    expect bring_back(id, "Moon", anonymous()).status() == 401
    expect bring_back(99, "Moon").status() == 404
    expect show(id).body == before

    expect standing(bring_back(id, "Moon")) == everyone_back
    again = bring_back(id, "Moon")
    expect again.status() == 409 and again.text_at("code") == "already_in_cast"
    expect show(second).body == other and standing(show(second)) == moon_away
  })
}

test "a return leaves unfilled a passage that its dancer could no longer cross to" {
  with_server(() => {
    (bo, cy) = (add_account("Bo"), add_account("Cy"))
    expect cy.states(60).status() == 200
    across = passage("across", 10, 12, :left, :right)
    roles: List<List<Passage>> = [
      [across],
      [passage("solo", 12, 20, :right)],
      [passage("own", 0, 10)],
    ]
    id = add_tour(add_piece(samples.script(roles)))
    expect remove(id, "role 1").status() == 200
    expect standing(remove(id, "role 2")) == "role 3: own across solo"

    view = bring_back(id, "role 1")
    stranded = "role 1: across | role 3: own | solo lost by role 3"
    expect standing(view) == stranded and cy.cues(id) == ["own"]
    expect view.text_at("unfilled.0.candidates.1.obstacle") == "cannot_cross_from"

    // It was saved that way, so a quicker crossing doesn't bring it back.
    expect cy.states(0).status() == 200 and standing(show(id)) == stranded
    expect bo.client.get("/tours/{id}/sheet").status() == 404
  })
}

test "a passage that a return takes off a sheet is lost, until a decision or its own role's return" {
  ending = each("decision", "return")
  with_server(() => {
    (bo, cy) = (add_account("Bo"), add_account("Cy"))
    expect cy.states(30).status() == 200
    roles = [
      Role { name: "Moon", dancer_id: 1, passages: [passage("carry", 10, 20, :left, :right)] },
      Role { name: "Sea", dancer_id: bo.id, passages: [passage("solo", 25, 325, :right, :right)] },
      Role { name: "Wind", dancer_id: cy.id, passages: [passage("gust", 0, 10)] },
    ]

    id = add_tour_without_moon(add_piece(Script { title: "Carry", roles }))
    expect standing(remove(id, "Sea")) == "Wind: gust carry solo"

    view = bring_back(id, "Moon")
    expect standing(view) == "Moon: carry | Wind: gust | solo lost by Wind"
    expect view.text_at("unfilled.0.candidates.1.obstacle") == "cannot_cross_from"
    expect not cy.client.get("/tours/{id}/sheet").contains("lost")
    expect cy.states(30).body == told_of([])

    kill()
    start([])
    expect show(id).body == view.body

    again = remove(id, "Moon")
    expect standing(again) == "Wind: gust carry | solo lost by Wind"
    expect obstacles(again) == [`"can_take":true`]
    if ending == "decision" {
      expect standing(decide(id, [give("solo", "Wind")])) == "Wind: gust carry solo"
    } else {
      expect standing(bring_back(id, "Sea")) == "Sea: solo | Wind: gust carry"
    }
  })
}

test "a role comes back to a copy from before losses were saved, and those of other roles stay" {
  with_server(() => {
    (_, id) = add_ebb_tour()
    expect remove(id, "Moon").status() == 200 and remove(id, "Sea").status() == 200
    restate_as_earlier_builds_did("max_stage_seconds = 60")

    expect standing(bring_back(id, "Moon"))
      == "{whole_moon} | Wind: gust | swell unfilled | ebb lost by Wind"
  })
}

test "a retried return succeeds, and a late repeat doesn't undo a removal" {
  with_server(() => {
    (_, id) = add_ebb_tour()
    expect remove(id, "Moon").status() == 200
    retrying = director().with_header("idempotency-key", "k")
    _ = simulate(only: [:lost_reply], () => bring_back(id, "Moon", retrying))
    expect standing(bring_back(id, "Moon", retrying)) == everyone_back

    expect remove(id, "Moon").status() == 200
    expect standing(bring_back(id, "Moon", retrying)) == moon_away
  })
}

test "when two directors bring roles back at once, each role comes back once" {
  (second, statuses, outcome) = each(
    ("Sea", [200, 200], everyone_back),
    ("Moon", [200, 409], "Moon: pull eclipse wane | Wind: ebb gust | swell unfilled"),
  )

  with_server(() => {
    (_, id) = add_ebb_tour()
    expect remove(id, "Moon").status() == 200 and remove(id, "Sea").status() == 200
    (directors, roles) = ([director(), add_account("Dee", "director").client], ["Moon", second])
    replies = simulate(only: [], () => {
      tasks.map_index(2, i => bring_back(id, roles[i], directors[i]).status())
    })

    expect replies.sorted() == statuses and standing(show(id)) == outcome
  })
}

test "a role has all of its passages, though one is given out just as it comes back" {
  with_server(() => {
    (_, id) = add_ebb_tour()
    expect remove(id, "Moon").status() == 200 and decide(id, [mark("wane", "cut")]).status() == 200
    replies = simulate(only: [], () => tasks.map_index(2, i => {
      if i == 0 { bring_back(id, "Moon") } else { decide(id, [give("wane", "Wind")]) }
    }))

    // The decision is accepted if it comes first.
    expect replies[1].status() == 200 or replies[1].text_at("code") == "role_not_removed"
    expect replies[0].status() == 200 and standing(show(id)) == everyone_back
  })
}

test "if dancers restate just as a role comes back, it has its passages, and their losses stay" {
  with_server(() => {
    (company, id) = add_ebb_tour()
    expect remove(id, "Moon").status() == 200 and remove(id, "Sea").status() == 200
    dancers = [company.ann, company.cy]
    statuses = simulate(only: [], () => tasks.map_index(3, i => {
      reply = if i == 2 { bring_back(id, "Moon") } else { dancers[i].states(10, limit: 60) }

      reply.status()
    }))

    expect statuses == [200, 200, 200]
    expect company.cy.states(10, limit: withdrawn).status() == 200
    expect standing(show(id)) == "{whole_moon} | Wind: gust | swell unfilled | ebb lost by Wind"
    expect show(id).int_at("warnings.size") == 3
  })
}
