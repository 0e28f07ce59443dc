// A dancer's rest and most time on stage, as they bind removals and decisions. What it costs to
// tighten one is in restating.tests.
import tasks
import server/scenarios
import ../piece { Passage }
import ../samples { passage }
import ./helpers {
  add_account, add_tour_without_moon, decide, give, gust, mark, obstacles, show, standing,
  with_server, withdrawn,
}

with scenarios

const too_near_gust: Str = `"can_take":false,"obstacle":"needs_rest","other_passage":"gust"`

fn over_by(seconds: Int) -> Text {
  `"can_take":false,"obstacle":"over_limit","seconds_over":` + "{seconds}"
}

fn solo_glide_and_bow() -> List<Passage> {
  [passage("solo", 200, 300), passage("glide", 400, 460), passage("bow", 500, 510)]
}

test "a dancer takes a passage only with their rest on each side, whatever a director decides" {
  with_server(() => {
    cy = add_account("Cy")
    moon = [passage("lull", 40, 80), passage("drift", 180, 220)]
    view = show(cy.tour_with(moon, rest: 20))
    expect standing(view) == "Wind: lull gust drift"
    expect view.int_at("running_sheets.0.stage_seconds") == 140
    expect view.int_at("running_sheets.0.added_seconds") == 80

    id = cy.tour_with(moon, rest: 21)
    expect standing(show(id)) == "Wind: gust | lull unfilled | drift unfilled"
    expect obstacles(show(id)) == [too_near_gust, too_near_gust]

    refusal = decide(id, [give("drift", "Wind")])
    expect refusal.status() == 409 and refusal.text_at("code") == "needs_rest"
    expect refusal.text_at("passage") == "drift" and refusal.text_at("other_passage") == "gust"
  })
}

test "crossing isn't rest" {
  with_server(() => {
    cy = add_account("Cy")
    piece_id = cy.add_duet([passage("drift", 190, 220, :right, :right)], [gust])
    expect cy.states(10, rest: 20).status() == 200
    expect standing(show(add_tour_without_moon(piece_id))) == "Wind: gust drift"

    expect cy.states(11).status() == 200
    expect obstacles(show(add_tour_without_moon(piece_id))) == [too_near_gust]

    expect cy.states(31).status() == 200
    expect obstacles(show(add_tour_without_moon(piece_id)))
      == [`"can_take":false,"obstacle":"cannot_cross_from","other_passage":"gust"`]
  })
}

test "a removal gives a dancer no more than their most time on stage" {
  with_server(() => {
    cy = add_account("Cy")
    exactly = show(cy.tour_with(solo_glide_and_bow(), limit: 170))
    expect standing(exactly) == "Wind: gust solo bow | glide unfilled"
    expect obstacles(exactly) == [over_by(60)]

    less = show(cy.tour_with(solo_glide_and_bow(), limit: 169))
    expect standing(less) == "Wind: gust solo | glide unfilled | bow unfilled"
    expect obstacles(less) == [over_by(51), over_by(1)]
  })
}

test "a director can't take a dancer over their limit, but can make room in the same request" {
  with_server(() => {
    id = add_account("Cy").tour_with(solo_glide_and_bow(), limit: 170)
    before = show(id).body
    refusal = decide(id, [give("glide", "Wind")])
    expect refusal.status() == 409 and refusal.text_at("code") == "over_limit"
    expect refusal.text_at("passage") == "glide" and refusal.json_at("seconds_over") == "60"
    expect show(id).body == before

    view = decide(id, [give("glide", "Wind"), mark("solo", "cut")])
    expect standing(view) == "Wind: gust glide bow"
    expect view.int_at("running_sheets.0.stage_seconds") == 130
  })
}

test "limits that a later request leaves out still bind" {
  with_server(() => {
    cy = add_account("Cy")
    expect cy.states(10, rest: 20, limit: 170).status() == 200
      and cy.states(10, ["spin"]).status() == 200
    moon = [passage("lull", 70, 90)] + solo_glide_and_bow()
    view = show(add_tour_without_moon(cy.add_duet(moon, [gust])))
    expect obstacles(view) == [too_near_gust, over_by(60)]
  })
}

test "a limit that's stated just as a director gives out a passage is still kept" {
  with_server(() => {
    cy = add_account("Cy")
    id = cy.tour_with(solo_glide_and_bow(), limit: withdrawn)
    expect decide(id, [mark("glide", "unfilled")]).status() == 200

    statuses = simulate(only: [], () => tasks.map_index(2, i => {
      reply = if i == 0 {
        cy.states(10, rest: 20, limit: 170)
      } else {
        decide(id, [give("glide", "Wind")])
      }

      reply.status()
    }))

    expect statuses is [200, 200 | 409]  // The decision is accepted if it comes first.
    expect cy.states(10, limit: withdrawn).status() == 200
    glide = if statuses[1] == 200 { "glide lost by Wind" } else { "glide unfilled" }
    expect standing(show(id)) == "Wind: gust solo bow | {glide}"
  })
}
