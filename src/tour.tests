import ./piece { Passage }
import ./samples { able, full_tour, passage }

// Dancer 1 has two solos, and the others have nothing to dance.
fn two_solos() -> Tour {
  solos = [passage("a", 0, 10, :left, :right), passage("b", 12, 20)]
  full_tour([solos, [], []], [able(5), able(5), able(5)])
}

test "a removed dancer gives up what they took over too" {
  var tour = two_solos()
  expect tour.remove(1) == [0, 1]
  tour.revise([:reassigned(2), :cut])
  expect tour.remove(2) == [0]
  expect tour.plan.fates == [:unfilled, :cut] and tour.plan.cast == [3]
}

test "a role is removed once, and the last one stays" {
  var tour = two_solos()
  _ = tour.remove(1)
  expect tour.remove(1) fails :already_removed
  _ = tour.remove(2)
  expect tour.remove(3) fails :last_role
}

test "a director decides only about a removed role's passages" {
  var tour = two_solos()
  expect tour.revise([:kept, :cut]) fails :role_not_removed(1)
}

test "a director's choices are judged together" {
  var tour = two_solos()
  _ = tour.remove(1)
  tour.revise([:reassigned(2), :reassigned(3)])
  tour.revise([:reassigned(3), :reassigned(2)])
  expect tour.revise([:reassigned(2), :reassigned(2)]) fails :conflict(Conflict {
    at: 0,
    dancer: 2,
    obstacle: :cannot_cross_to("b"),
  })

  expect tour.plan.fates == [:reassigned(3), :reassigned(2)]
}

test "a passage that carries its dancer across can't be cut alone" {
  removed = [passage("across", 10, 12, :left, :right), passage("solo", 12, 20, :right)]
  var tour = full_tour([removed, [passage("own", 0, 10)]], [able(60), able(60)])
  _ = tour.remove(1)
  tour.revise([:kept, :reassigned(2), :reassigned(2)])
  expect tour.revise([:kept, :cut, :reassigned(2)]) fails :conflict(Conflict {
    at: 2,
    dancer: 2,
    obstacle: :cannot_cross_from("own"),
  })

  tour.revise([:kept, :cut, :unfilled])
}

// ## Offers

fn fates_without_role_1(roles: [List<Passage>], stated: [Abilities]) -> List<Fate> {
  var tour = full_tour(roles, stated)
  tour.offer(tour.remove(1))
  tour.plan.fates.filter(fate => fate is not :kept)
}

test "a passage goes to the taker with the least time on stage, and then to the first" {
  roles: List<List<Passage>> = [
    [passage("a", 0, 10), passage("b", 20, 30), passage("c", 40, 50, skills: ["flip"])],
    [passage("own", 60, 65)],
    [],
    [],
  ]

  expect fates_without_role_1(roles, List.filled(4, able(5)))
    == [:reassigned(3), :reassigned(4), :unfilled]
}

test "an easy passage doesn't use up the only dancer for a hard one" {
  removed = [passage("easy", 0, 10, :left, :right), passage("hard", 11, 20, skills: ["tilt"])]
  expect fates_without_role_1([removed, [], []], [able(5), able(5, ["tilt"]), able(5)])
    == [:reassigned(3), :reassigned(2)]
}

test "a passage is offered again once another has carried its dancer across" {
  removed = [passage("across", 10, 12, :left, :right), passage("solo", 12, 20, :right)]
  expect fates_without_role_1([removed, [passage("own", 0, 10)]], [able(60), able(60)])
    == [:reassigned(2), :reassigned(2)]
}

test "a later removal leaves alone what the director cut or left unfilled" {
  var tour = two_solos()
  tour.offer(tour.remove(1))
  tour.revise([:cut, :unfilled])
  tour.offer(tour.remove(2))
  expect tour.plan.fates == [:cut, :unfilled]
}
