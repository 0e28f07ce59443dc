import random
import ./drawn
import ./piece { Passage, Side }
import ./plan { Obstacle }
import ./samples { able, full_tour, passage }

// Dancer 1 has two solos, and the others have nothing to dance.
fn two_solos() -> Tour {
  solos = [passage("a", 0, 10, :left, :right), passage("b", 12, 20)]
  full_tour([solos, [], []], [able(5), able(5), able(5)])
}

test "a removed dancer gives up what they took over too" {
  var tour = two_solos()
  expect tour.remove(1) == [0, 1]
  tour.revise([:reassigned(2), :cut])
  expect tour.remove(2) == [0]
  expect tour.plan.fates == [:unfilled, :cut] and tour.plan.cast == [3]
}

test "a role is removed once, and the last one stays" {
  var tour = two_solos()
  _ = tour.remove(1)
  expect tour.remove(1) fails :already_removed
  _ = tour.remove(2)
  expect tour.remove(3) fails :last_role
}

test "a director decides only about a removed role's passages" {
  var tour = two_solos()
  expect tour.revise([:kept, :cut]) fails :role_not_removed(1)
}

test "a director's choices are judged together" {
  var tour = two_solos()
  _ = tour.remove(1)
  tour.revise([:reassigned(2), :reassigned(3)])
  tour.revise([:reassigned(3), :reassigned(2)])
  expect tour.revise([:reassigned(2), :reassigned(2)]) fails :conflict(Conflict {
    at: 0,
    dancer: 2,
    obstacle: :cannot_cross_to("b"),
  })

  expect tour.plan.fates == [:reassigned(3), :reassigned(2)]
}

test "a passage that carries its dancer across can't be cut alone" {
  removed = [passage("across", 10, 12, :left, :right), passage("solo", 12, 20, :right)]
  var tour = full_tour([removed, [passage("own", 0, 10)]], [able(60), able(60)])
  _ = tour.remove(1)
  tour.revise([:kept, :reassigned(2), :reassigned(2)])
  expect tour.revise([:kept, :cut, :reassigned(2)]) fails :conflict(Conflict {
    at: 2,
    dancer: 2,
    obstacle: :cannot_cross_from("own"),
  })

  tour.revise([:kept, :cut, :unfilled])
}

// Dancer 2 has taken over "a" and "c", which use up their limit, and is given one more.
fn conflict_over(added: Passage) -> Conflict? {
  removed = [passage("a", 0, 10), passage("c", 40, 50), added]
  var tour = full_tour([removed, []], [able(5), able(5, rest: 3, limit: 20)])
  _ = tour.remove(1)
  tour.revise([:reassigned(2), :cut, :reassigned(2)])
  tour.revise(List.filled(3, Fate.reassigned(2))) catch :conflict(found) { return found }
  none
}

test "a refusal gives a limit only if nothing else is wrong, and names the passage that was added" {
  (added, obstacle) = each(
    (passage("b", 20, 30), Obstacle.over_limit(10)),
    (passage("b", 20, 39), Obstacle.needs_rest("c")),
    (passage("b", 11, 39), Obstacle.needs_rest("a")),
    (passage("b", 11, 39, :left, :right), Obstacle.cannot_cross_to("c")),
    (passage("b", 11, 30, skills: ["spin"]), Obstacle.lacks_skill("spin")),
  )

  expect conflict_over(added) == Conflict { at: 1, dancer: 2, obstacle }
}

// ## Offers

fn fates_without_role_1(roles: [List<Passage>], stated: [Abilities]) -> List<Fate> {
  var tour = full_tour(roles, stated)
  tour.offer(tour.remove(1))
  tour.plan.fates.filter(fate => fate is not :kept)
}

test "a passage goes to the taker with the least time on stage, and then to the first" {
  roles: List<List<Passage>> = [
    [passage("a", 0, 10), passage("b", 20, 30), passage("c", 40, 50, skills: ["flip"])],
    [passage("own", 60, 65)],
    [],
    [],
  ]

  expect fates_without_role_1(roles, List.filled(4, able(5)))
    == [:reassigned(3), :reassigned(4), :unfilled]
}

test "an easy passage doesn't use up the only dancer for a hard one" {
  removed = [passage("easy", 0, 10, :left, :right), passage("hard", 11, 20, skills: ["tilt"])]
  expect fates_without_role_1([removed, [], []], [able(5), able(5, ["tilt"]), able(5)])
    == [:reassigned(3), :reassigned(2)]
}

test "a passage is offered again once another has carried its dancer across" {
  removed = [passage("across", 10, 12, :left, :right), passage("solo", 12, 20, :right)]
  expect fates_without_role_1([removed, [passage("own", 0, 10)]], [able(60), able(60)])
    == [:reassigned(2), :reassigned(2)]
}

test "a later removal leaves alone what the director cut or left unfilled" {
  var tour = two_solos()
  tour.offer(tour.remove(1))
  tour.revise([:cut, :unfilled])
  tour.offer(tour.remove(2))
  expect tour.plan.fates == [:cut, :unfilled]
}

// ## Abilities that change

fn Tour.restated(self, dancer: DancerId, stated: Abilities) -> Tour {
  var tour = copy self
  _ = tour.restate(dancer, stated)
  tour
}

test "a withdrawn skill also drops the passage that it led across to" {
  across = passage("across", 10, 12, :left, :right, skills: ["tilt"])
  removed = [across, passage("solo", 12, 20, :right), passage("later", 200, 210)]
  var tour = full_tour([removed, [passage("own", 0, 10)]], [able(60), able(60, ["tilt"])])
  tour.offer(tour.remove(1))
  expect tour.restated(2, able(60, ["tilt", "spin"])).plan.fates == tour.plan.fates
  expect tour.restated(2, able(60)).plan.fates == [:kept, :lost(2), :lost(2), :reassigned(2)]
}

test "a slower crossing drops no passage that still fits" {
  removed = [passage("a", 0, 10, :left, :right), passage("b", 15, 30, skills: ["tilt"])]
  var tour = full_tour([removed, []], [able(5), able(5, ["tilt"])])
  tour.offer(tour.remove(1))
  expect tour.restated(2, able(6, ["tilt"])).plan.fates == [:lost(2), :reassigned(2)]
  expect tour.restated(2, able(6)).plan.fates == [:reassigned(2), :lost(2)]
}

test "a passage isn't dropped for being too close to one that has to go anyway" {
  moon = [passage("x", 0, 10), passage("y", 20, 30, :right, :right)]
  var tour = full_tour([moon, [passage("z", 40, 50)]], [able(10), able(10)])
  tour.offer(tour.remove(1))
  expect tour.plan.fates == [:reassigned(2), :reassigned(2), :kept]
  expect tour.restated(2, able(11)).plan.fates == [:reassigned(2), :lost(2), :kept]
}

test "two passages that only fit together are both kept" {
  removed = [
    passage("over", 10, 20, :left, :right),
    passage("back", 20, 30, :right, :left),
    passage("far", 33, 35, :right, :right),
  ]

  own = [passage("first", 0, 10), passage("last", 38, 50)]
  var tour = full_tour([removed, own], [able(3), able(3)])
  _ = tour.remove(1)
  tour.revise([:kept, :reassigned(2), :reassigned(2), :reassigned(2), :kept])
  expect tour.restated(2, able(60)).plan.fates
    == [:kept, :reassigned(2), :reassigned(2), :lost(2), :kept]
}

test "a limit is shared by passages on either side of a dancer's own, and a tie keeps the latest" {
  removed = [
    passage("a", 0, 70),
    passage("b", 70, 200),
    passage("c", 300, 430),
    passage("d", 430, 530),
  ]
  var tour = full_tour([removed, [passage("own", 200, 210)]], [able(0), able(0)])
  tour.offer(tour.remove(1))
  (limit, kept) = each(
    (440, "a b own c d"),
    (439, "b own c d"),
    (339, "a own c d"),
    (309, "b own c"),
    (269, "own c d"),
    (79, "own"),
    (9, "own"),
  )
  plan = tour.restated(2, able(0, limit: limit)).plan
  expect plan.passages_of(2).map(at => plan.passage(at).name).join(" ") == kept
}

// ## Roles that come back

test "a role comes back once, to its place in the cast and in a tie" {
  var tour = full_tour([[], [], [passage("solo", 0, 10)]], List.filled(3, able(5)))
  _ = tour.remove(1)
  tour.bring_back("role 1")
  expect tour.bring_back("role 1") fails :already_in_cast
  expect tour.plan.cast == [1, 2, 3]

  tour.offer(tour.remove(3))
  expect tour.plan.fates == [:reassigned(1)]
}

test "a passage that a role lost is still lost once the role is back" {
  var tour = full_tour([[passage("solo", 0, 10)], [], []], List.filled(3, able(5)))
  tour.offer(tour.remove(1))
  _ = tour.restate(2, able(5, limit: 0))
  _ = tour.remove(2)
  tour.bring_back("role 2")
  expect tour.plan.fates == [:lost(2)]
}

// Dancer 3 needs a minute to cross, and has taken over all of roles 1 and 2. Then role 1 comes
// back.
fn after_carrier_goes_back(second: List<Passage>, own: List<Passage>) -> List<Fate> {
  roles = [[passage("across", 10, 12, :left, :right)], second, own]
  var tour = full_tour(roles, List.filled(3, able(60)))
  for dancer in 1..=2 { _ = tour.remove(dancer) }
  tour.revise(tour.plan.fates.map(fate => if fate is :kept { fate } else { Fate.reassigned(3) }))
  tour.bring_back("role 1")
  tour.plan.fates
}

test "a passage that goes back also takes the one that it led across to, and no other" {
  second = [passage("solo", 12, 20, :right), passage("later", 200, 210)]
  expect after_carrier_goes_back(second, [passage("own", 0, 10)])
    == [:kept, :kept, :lost(3), :reassigned(3)]
}

test "of two passages that one which goes back had joined, the longer stays, or else the later" {
  expect after_carrier_goes_back([passage("a", 0, 10), passage("b", 12, 21, :right)], [])
    == [:reassigned(3), :kept, :lost(3)]
  expect after_carrier_goes_back([passage("a", 0, 10), passage("b", 12, 22, :right)], [])
    == [:lost(3), :kept, :reassigned(3)]
}

test "a dancer keeps two of their own passages, though the one that joined them goes back" {
  expect after_carrier_goes_back([], [passage("a", 0, 10), passage("b", 12, 20, :right)])
    == [:kept, :kept, :kept]
}

// ## A run-through
// This model plays a plan one second at a time, and shares nothing with the code or the claims.

// Whether a dancer gets through the show, with these fates.
fn gets_through(plan: Plan, fates: [Fate], dancer: DancerId) -> Bool {
  var side: Side? = none, seconds_off = 0, seconds_on = 0, was_new = false
  for now in 0..drawn.last_second {
    var on_stage = 0
    for at, slot in plan.piece.slots {
      is_new = fates[at] == :reassigned(dancer)
      is_own = fates[at] == :kept and slot.dancer_id == dancer
      if not ((is_new or is_own) and slot.passage.start <= now < slot.passage.end) { continue }

      on_stage += 1
      if is_new or was_new {
        stated = plan.abilities.get(dancer) else return false
        if is_new and slot.passage.skills.any(skill => not stated.skills.has(skill)) {
          return false
        }

        if now == slot.passage.start and side is some(was_at) {
          var resting = seconds_off
          if was_at != slot.passage.entry { resting -= stated.crossing_seconds }
          if resting < (stated.rest_seconds else 0) { return false }
        }
      }

      side = slot.passage.exit
      was_new = is_new
    }

    if on_stage > 1 { return false }
    seconds_off = if on_stage == 0 { seconds_off + 1 } else { 0 }
    seconds_on += on_stage
  }

  limit = plan.abilities.get(dancer)?.max_stage_seconds else return true
  seconds_on <= limit or not fates.has(:reassigned(dancer))
}

test "every plan can be danced, and nothing that could be is refused or left out" (seed: u64) {
  var rng = random.new(seed)
  roles = drawn.roles(edit rng)
  var tour = drawn.full_tour(edit rng, roles)
  for _ in 0..15 {
    cast = copy tour.plan.cast
    dancer = cast[rng.below(cast.size)]
    match rng.below(5) {
      0 => if cast.size > 1 { expect_removal(edit tour, dancer) }
      1 => expect_restatement(edit tour, dancer, drawn.abilities(edit rng))
      2 => expect_return(edit tour, 1 + rng.below(4))
      else => expect_revision(edit tour, edit rng, dancer)
    }

    expect tour.plan.cast.all(each_one => gets_through(tour.plan, tour.plan.fates, each_one))
    expect tour.plan.piece.script.roles.map(role => role.passages) == roles
  }
}

// With so few dancers left, who each took all that they could, there's nearly always a choice.
test "a crowded copy keeps the longer passages, through removals and slower crossings" (seed: u64) {
  var rng = random.new(seed)
  var tour = full_tour(drawn.roles(edit rng), List.filled(4, able(rng.below(4), drawn.skills)))
  for dancer in 2 + rng.below(2)..=4 { expect_removal(edit tour, dancer) }
  for crossing in 4..12 by 3 {
    expect_restatement(edit tour, 1, able(crossing, drawn.skills))
  }
}

test "a crowded copy keeps the most that fits, as a dancer's limits tighten" (seed: u64) {
  var rng = random.new(seed)
  var tour = full_tour(drawn.roles(edit rng), List.filled(4, able(0, drawn.skills)))
  for dancer in 2..=4 { expect_removal(edit tour, dancer) }
  for crossing in 0..3 {
    limit = max(time_on_stage(tour.plan, tour.plan.fates, 1) - rng.below(6), 0)
    rest = drawn.maybe_below(edit rng, 3)
    expect_restatement(edit tour, 1, able(crossing * rng.below(4), drawn.skills, rest, limit))
  }
}

// Crossing is slow here, so a passage often carries its dancer across to another.
test "a crowded copy keeps the most that fits, as its roles come back in any order" (seed: u64) {
  var rng = random.new(seed)
  for _ in 0..10 {
    stated = able(4 + rng.below(20), drawn.skills, drawn.maybe_below(edit rng, 2))
    var tour = full_tour(drawn.roles(edit rng), List.filled(4, stated)), away = [1, 2, 3, 4]
    rng.shuffle(edit away)
    for dancer in away[1..] { tour.offer(tour.remove(dancer)) }
    rng.shuffle(edit away)
    for dancer in away { expect_return(edit tour, dancer) }
    expect tour.plan.cast == [1, 2, 3, 4] and tour.plan.fates.all(fate => fate is :kept)
  }
}

// Nobody has time to cross backstage, so a passage often can't be taken until a later round.
test "a removal that takes many rounds gives each passage to whom the rules do" (seed: u64) {
  var rng = random.new(seed)
  var chain = List<Passage>(), side = 0
  for i in 0..15 {
    exit = if rng.below(6) == 0 { side } else { 1 - side }
    skills = drawn.skills[..rng.below(3)]
    chain.push(
      passage("{i}", 4 * i, 4 * i + 1 + rng.below(3), Side.all[side], Side.all[exit], skills)
    )
    side = exit
  }

  stated = List.filled_by(4, _ => {
    skills = drawn.skills[..rng.below(3)]
    able(
      30 + rng.below(40),
      skills,
      drawn.maybe_below(edit rng, 2),
      drawn.maybe_below(edit rng, 40),
    )
  })

  var tour = full_tour([chain, [], [], []], stated)
  for dancer in 1..=3 { expect_removal(edit tour, dancer) }
}

fn time_on_stage(plan: Plan, fates: [Fate], dancer: DancerId) -> Int {
  var seconds = 0
  for at, slot in plan.piece.slots {
    if fates[at] == :reassigned(dancer) or (fates[at] == :kept and slot.dancer_id == dancer) {
      seconds += slot.passage.end - slot.passage.start
    }
  }

  seconds
}

fn who_gets_through(plan: Plan, fates: [Fate], at: Size) -> List<DancerId> {
  plan.cast.filter(dancer => {
    var tried = copy fates
    tried[at] = :reassigned(dancer)
    gets_through(plan, tried, dancer)
  })
}

// The fewest takers go first, then the longer, and then the earlier.
fn expect_removal(edit tour: Tour, removed: DancerId) {
  vacated = tour.remove(removed)
  plan = copy tour.plan
  var queue = copy vacated, fates = copy plan.fates
  queue.sort_by(at => plan.piece.slots[at].passage.start)
  queue.sort_by(at => plan.piece.slots[at].passage.start - plan.piece.slots[at].passage.end)
  queue.sort_by(at => who_gets_through(plan, plan.fates, at).size)
  for _ in vacated {
    for at in queue {
      if fates[at] is not :unfilled { continue }
      takers = who_gets_through(plan, fates, at)
      fates[at] = :reassigned(takers.min_by(one => time_on_stage(plan, fates, one)) else continue)
    }
  }

  tour.offer(vacated)
  expect tour.plan.fates == fates
  for at in vacated {
    expect fates[at] is not :unfilled or who_gets_through(plan, fates, at).is_empty()
  }
}

// Tries every choice of what the dancer could give up, starting with those that keep later
// passages. Of those with the most seconds, the first is right.
fn best_choice(plan: Plan, before: [Fate], dancer: DancerId) -> List<Fate> {
  var best: List<Fate>? = none, most_seconds = -1
  for choice in 0..1 << before.count(fate => fate == :reassigned(dancer)) {
    var tried = copy before, dropped = choice
    for edit fate in tried {
      if fate != :reassigned(dancer) { continue }
      if dropped % 2 == 1 { fate = :lost(dancer) }
      dropped /= 2
    }

    seconds = time_on_stage(plan, tried, dancer)
    if seconds > most_seconds and gets_through(plan, tried, dancer) {
      best = tried
      most_seconds = seconds
    }
  }

  best else panic("a dancer can always get through their own passages")
}

fn expect_restatement(edit tour: Tour, dancer: DancerId, stated: Abilities) {
  before = copy tour.plan.fates
  lost = tour.restate(dancer, stated)
  expect tour.plan.fates == best_choice(tour.plan, before, dancer)
  expect lost
    == List.filled_by(before.size, at => at).filter(at => tour.plan.fates[at] != before[at])
}

// The role has all of its own passages, and the others keep the most that they can of the rest.
fn expect_return(edit tour: Tour, returning: DancerId) {
  plan = copy tour.plan
  if plan.cast.has(returning) {
    expect tour.bring_back("role {returning}") fails :already_in_cast
    expect tour.plan == plan
    return
  }

  var fates = copy plan.fates
  for at, slot in plan.piece.slots {
    if slot.dancer_id == returning { fates[at] = :kept }
  }

  for dancer in plan.cast { fates = best_choice(plan, fates, dancer) }
  tour.bring_back("role {returning}")
  expect tour.plan.fates == fates and tour.plan.cast == (plan.cast + [returning]).sorted()
}

fn expect_revision(edit tour: Tour, edit rng: random.Rng, dancer: DancerId) {
  fates = drawn.proposal(edit rng, tour.plan.fates, dancer)
  if tour.plan.cast.all(each_one => gets_through(tour.plan, fates, each_one)) {
    tour.revise(fates)
    expect tour.plan.fates == fates
  } else {
    expect tour.revise(fates) fails :conflict(_)
  }
}
