// Why the two passes leave a plan that keeps the rules, in which nobody loses more than they must.
part of fitting

// ## Neighbors
// The rules speak of every two passages. Since slots are in order of time, it's the same to ask
// that each of a dancer's passages can follow their last.

spec fn is_own(plan: Plan, dancer: DancerId, at: Int) -> Bool {
  rules.dances(plan, dancer, at) and plan.fates[at] is :kept
}

spec fn are_neighbors(plan: Plan, dancer: DancerId, first: Int, second: Int) -> Bool {
  first < second
    and rules.dances(plan, dancer, first)
    and rules.dances(plan, dancer, second)
    and every at in first + 1..second { not rules.dances(plan, dancer, at) }
}

spec fn is_linked(plan: Plan, dancer: DancerId) -> Bool {
  every first in 0..plan.fates.size {
    every second in 0..plan.fates.size {
      if are_neighbors(plan, dancer, first, second) {
        (is_own(plan, dancer, first) and is_own(plan, dancer, second))
          or rules.can_follow(plan, dancer, first, second)
      }
    }
  }
}

spec fn is_able(plan: Plan, dancer: DancerId, at: Int) -> Bool {
  plan.cast.has(dancer) and rules.has_skills(plan, dancer, at)
}

// The first passage that they dance after this one, or the number of passages if there's none.
spec fn next_danced(plan: Plan, dancer: DancerId, at: Int) -> Int {
  decreases max(plan.fates.size - at, 0)
  claim if at < plan.fates.size { at < result <= plan.fates.size }
  claim result == plan.fates.size or rules.dances(plan, dancer, result)
  claim every i in at + 1..result { not rules.dances(plan, dancer, i) }

  if at + 1 >= plan.fates.size { return plan.fates.size }
  if rules.dances(plan, dancer, at + 1) { at + 1 } else { next_danced(plan, dancer, at + 1) }
}

// The last passage that they dance before this one, or -1 if there's none.
spec fn last_danced(plan: Plan, dancer: DancerId, at: Int) -> Int {
  decreases max(at, 0)
  claim if at >= 0 { -1 <= result < at }
  claim result == -1 or rules.dances(plan, dancer, result)
  claim every i in result + 1..at { not rules.dances(plan, dancer, i) }

  if at <= 0 { return -1 }
  if rules.dances(plan, dancer, at - 1) { at - 1 } else { last_danced(plan, dancer, at - 1) }
}

proof fn linked_passages_are_apart(plan: Plan, dancer: DancerId, first: Int, second: Int) {
  require is_linked(plan, dancer), first < second
  require rules.dances(plan, dancer, first), rules.dances(plan, dancer, second)
  claim rules.precedes(plan, first, second)

  next = next_danced(plan, dancer, first)
  prove are_neighbors(plan, dancer, first, next)
  prove plan.piece.slots[first].passage.start <= plan.piece.slots[next].passage.start
  prove rules.precedes(plan, first, next)
  prove plan.piece.slots[next].passage.start <= plan.piece.slots[second].passage.start
}

proof fn linked_is_fair(plan: Plan, dancer: DancerId, at: Size) {
  require at < plan.fates.size, plan.fates[at] == :reassigned(dancer)
  require is_linked(plan, dancer), is_able(plan, dancer, at), rules.has_room(plan, dancer, at)
  claim rules.can_take(plan, dancer, at)

  prove every other in 0..plan.fates.size {
    if rules.dances(plan, dancer, other) {
      not rules.overlap(plan, at, other)
        and not rules.is_rushed(plan, dancer, other, at)
        and not rules.is_rushed(plan, dancer, at, other)
    }
  } by {
    if other < at { linked_passages_are_apart(plan, dancer, other, at) }
    if at < other { linked_passages_are_apart(plan, dancer, at, other) }
  }
}

// Someone who can take a passage can get to it from their last, and on from it to their next.
proof fn taker_is_linked(plan: Plan, dancer: DancerId, at: Int) {
  require rules.can_take(plan, dancer, at)

  spec (last, next) = (last_danced(plan, dancer, at), next_danced(plan, dancer, at))
  claim last == -1 or rules.can_follow(plan, dancer, last, at)
  claim next == plan.fates.size or rules.can_follow(plan, dancer, at, next)
}

// ## Time on stage

proof fn last_adds_its_length(plan: Plan, dancer: DancerId, to: Size) {
  spec last = last_danced(plan, dancer, to)
  claim rules.seconds_before(plan, dancer, to)
    == rules.seconds_before(plan, dancer, last) + rules.length(plan, last)
}

// ## What the first pass works out
// A way comes from -1 if it has no passage before.

spec fn has_no_own(plan: Plan, dancer: DancerId, from: Int, to: Int) -> Bool {
  every at in from..to { not is_own(plan, dancer, at) }
}

spec fn leads_to(saved: Plan, dancer: DancerId, from: Int, to: Int) -> Bool {
  if not (-1 <= from < to and has_no_own(saved, dancer, from + 1, to)) { return false }
  from == -1
    or (rules.dances(saved, dancer, from)
      and (to == saved.fates.size
        or (to < saved.fates.size and saved.fates[from] is :kept and saved.fates[to] is :kept)
        or rules.can_follow(saved, dancer, from, to)))
}

spec fn starts_with(reached: [Totals?], at: Int, total: Int) -> Bool {
  0 <= at < reached.size and reached[at] is some(before) and totals.holds(before, total)
}

// They can come straight from one passage to another, with this much time on stage behind them.
spec fn brings(
  saved: Plan,
  reached: [Totals?],
  dancer: DancerId,
  from: Int,
  to: Int,
  total: Int,
) -> Bool {
  leads_to(saved, dancer, from, to)
    and if from == -1 {
      total == 0
    } else {
      starts_with(reached, from, total - rules.length(saved, from))
    }
}

spec fn arrives(saved: Plan, reached: [Totals?], dancer: DancerId, to: Int, total: Int) -> Bool {
  any from in -1..to { brings(saved, reached, dancer, from, to, total) }
}

// They can arrive with each of these totals, and none that comes from `since` or later is missing.
spec fn are_totals_since(
  saved: Plan,
  reached: [Totals?],
  dancer: DancerId,
  since: Int,
  to: Int,
  found: Totals,
) -> Bool {
  (every total: Int {
    if totals.holds(found, total) { arrives(saved, reached, dancer, to, total) }
  })
    and every total: Int {
      every from in since..to {
        if brings(saved, reached, dancer, from, to, total) { totals.holds(found, total) }
      }
    }
}

spec fn are_totals_at(
  saved: Plan,
  reached: [Totals?],
  dancer: DancerId,
  to: Int,
  found: Totals,
) -> Bool {
  every total: Int {
    totals.holds(found, total) == arrives(saved, reached, dancer, to, total)
  }
}

spec fn has_totals(saved: Plan, reached: [Totals?], at: Int) -> Bool {
  0 <= at < reached.size and at < saved.fates.size and match saved.fates[at] {
    :kept => reached[at] is some(found)
      and are_totals_at(saved, reached, saved.piece.slots[at].dancer_id, at, found)
    :reassigned(dancer) if is_able(saved, dancer, at) =>
      reached[at] is some(found) and are_totals_at(saved, reached, dancer, at, found)
    else => reached[at] is none
  }
}

spec fn has_all_totals(saved: Plan, reached: [Totals?]) -> Bool {
  every at in 0..reached.size { has_totals(saved, reached, at) }
}

spec fn is_similar(saved: Plan, reached: [Totals?], dancer: DancerId, at: Int, to: Int) -> Bool {
  0 <= at < to < saved.fates.size
    and at < reached.size
    and saved.fates[at] == :reassigned(dancer)
    and reached[at] is not none
    and saved.piece.slots[at].passage.entry == saved.piece.slots[to].passage.entry
}

spec fn includes_all(found: Totals, reached: [Totals?], at: Int) -> Bool {
  every total: Int {
    if starts_with(reached, at, total) { totals.holds(found, total) }
  }
}

spec fn is_goal(saved: Plan, reached: [Totals?], dancer: DancerId, goal: Int) -> Bool {
  end = saved.fates.size
  (goal == 0
      or (arrives(saved, reached, dancer, end, goal)
        and rules.is_within_limit(saved, dancer, goal)))
    and every total: Int {
      if arrives(saved, reached, dancer, end, total)
          and rules.is_within_limit(saved, dancer, total) {
        total <= goal
      }
    }
}

// ## What the second pass works out

spec data Search { reached: List<Totals?>, goals: Map<DancerId, Size>, needed: List<Int> }

// The end of the piece is where they need their goal.
spec fn needs(search: Search, dancer: DancerId, at: Int) -> Int {
  if 0 <= at < search.needed.size { search.needed[at] } else { search.goals.get(dancer) else 0 }
}

spec fn is_judged(saved: Plan, search: Search, chosen: Plan, dancer: DancerId, at: Int) -> Bool {
  next = next_danced(chosen, dancer, at)
  through = needs(search, dancer, next)
  needs(search, dancer, at) == through - rules.length(saved, at)
    and rules.dances(chosen, dancer, at)
      == (is_own(saved, dancer, at) or brings(saved, search.reached, dancer, at, next, through))
}

spec fn is_chosen_from(saved: Plan, search: Search, chosen: Plan, from: Size) -> Bool {
  search.needed.size == saved.fates.size and every dancer: DancerId {
    every at in from..saved.fates.size {
      if rules.dances(saved, dancer, at) { is_judged(saved, search, chosen, dancer, at) }
    }
  }
}

spec fn is_chosen(saved: Plan, search: Search, chosen: Plan) -> Bool {
  rules.loses_only(saved, chosen)
    and search.reached.size == saved.fates.size
    and has_all_totals(saved, search.reached)
    and (every dancer in saved.cast {
      is_goal(saved, search.reached, dancer, needs(search, dancer, saved.fates.size))
    })
    and is_chosen_from(saved, search, chosen, 0)
}

// It's one of the dancer's passages, or the end of the piece.
spec fn is_stop(plan: Plan, dancer: DancerId, at: Int) -> Bool {
  at == plan.fates.size or rules.dances(plan, dancer, at)
}

// They can get there with just the time on stage that they need.
spec fn is_on_course(saved: Plan, search: Search, dancer: DancerId, at: Int) -> Bool {
  arrives(saved, search.reached, dancer, at, needs(search, dancer, at))
}

// ## What's kept leads to the goal

proof fn without_goal_all_is_lost(
  saved: Plan,
  search: Search,
  chosen: Plan,
  dancer: DancerId,
  at: Size,
) {
  require is_chosen(saved, search, chosen), needs(search, dancer, saved.fates.size) == 0
  require rules.dances(chosen, dancer, at)
  decreases saved.fates.size - at
  claim needs(search, dancer, at) < 0 and is_own(saved, dancer, at)

  next = next_danced(chosen, dancer, at)
  prove is_judged(saved, search, chosen, dancer, at)
  if next < saved.fates.size {
    without_goal_all_is_lost(saved, search, chosen, dancer, next)
  }
}

// If a later passage brought them to a stop with what they need, the second pass would have kept
// it.
proof fn latest_is_kept(saved: Plan, search: Search, chosen: Plan, dancer: DancerId, to: Size) {
  require is_chosen(saved, search, chosen), is_stop(chosen, dancer, to)
  require is_on_course(saved, search, dancer, to)

  spec (last, total) = (last_danced(chosen, dancer, to), needs(search, dancer, to))
  claim every from in last + 1..to { not brings(saved, search.reached, dancer, from, to, total) }
  claim brings(saved, search.reached, dancer, last, to, total)
  claim last == -1 or needs(search, dancer, last) == total - rules.length(saved, last)
  claim last == -1 or is_on_course(saved, search, dancer, last)
}

proof fn stays_on_course(saved: Plan, search: Search, chosen: Plan, dancer: DancerId, at: Size) {
  require is_chosen(saved, search, chosen), is_stop(chosen, dancer, at)
  require is_on_course(saved, search, dancer, saved.fates.size)
  decreases saved.fates.size - at
  claim is_on_course(saved, search, dancer, at)

  if at < saved.fates.size {
    next = next_danced(chosen, dancer, at)
    stays_on_course(saved, search, chosen, dancer, next)
    latest_is_kept(saved, search, chosen, dancer, next)
  }
}

proof fn chosen_has_the_seconds(
  saved: Plan,
  search: Search,
  chosen: Plan,
  dancer: DancerId,
  to: Size,
) {
  require is_chosen(saved, search, chosen), is_stop(chosen, dancer, to)
  require is_on_course(saved, search, dancer, to)
  decreases to
  claim rules.seconds_before(chosen, dancer, to) == needs(search, dancer, to)

  last = last_danced(chosen, dancer, to)
  last_adds_its_length(chosen, dancer, to)
  latest_is_kept(saved, search, chosen, dancer, to)
  if last != -1 { chosen_has_the_seconds(saved, search, chosen, dancer, last) }
}

proof fn chosen_is_linked(saved: Plan, search: Search, chosen: Plan, dancer: DancerId) {
  require is_chosen(saved, search, chosen), is_on_course(saved, search, dancer, saved.fates.size)
  claim is_linked(chosen, dancer)

  prove every first in 0..chosen.fates.size {
    every second in 0..chosen.fates.size {
      if are_neighbors(chosen, dancer, first, second) {
        (is_own(chosen, dancer, first) and is_own(chosen, dancer, second))
          or rules.can_follow(chosen, dancer, first, second)
      }
    }
  } by {
    stays_on_course(saved, search, chosen, dancer, second)
    latest_is_kept(saved, search, chosen, dancer, second)
  }
}

proof fn kept_is_fair(saved: Plan, search: Search, chosen: Plan, dancer: DancerId, at: Size) {
  require is_chosen(saved, search, chosen)
  require at < chosen.fates.size, chosen.fates[at] == :reassigned(dancer)
  claim rules.can_take(chosen, dancer, at)

  end = saved.fates.size
  prove is_judged(saved, search, chosen, dancer, at)
  prove has_totals(saved, search.reached, at)
  if needs(search, dancer, end) == 0 {
    without_goal_all_is_lost(saved, search, chosen, dancer, at)
  } else {
    chosen_has_the_seconds(saved, search, chosen, dancer, end)
    chosen_is_linked(saved, search, chosen, dancer)
    linked_is_fair(chosen, dancer, at)
  }
}

// ## No other choice is better

// The first pass tries every way that fits, so it has the total of each.
proof fn choice_is_tried(saved: Plan, reached: [Totals?], other: Plan, dancer: DancerId, to: Size) {
  require reached.size == saved.fates.size, has_all_totals(saved, reached)
  require rules.loses_only(saved, other), rules.suits(other, dancer), is_stop(other, dancer, to)
  decreases to

  spec last = last_danced(other, dancer, to)
  claim brings(saved, reached, dancer, last, to, rules.seconds_before(other, dancer, to))

  last_adds_its_length(other, dancer, to)
  if last != -1 {
    choice_is_tried(saved, reached, other, dancer, last)
    prove has_totals(saved, reached, last)
    if not is_own(other, dancer, last) {
      taker_is_linked(other, dancer, last)
    } else if to < saved.fates.size and not is_own(other, dancer, to) {
      taker_is_linked(other, dancer, to)
    }

    prove leads_to(saved, dancer, last, to)
    prove starts_with(reached, last, rules.seconds_before(other, dancer, last))
  }
}

// Go back from a stop that both reach with the same seconds. The passage before it is the same, or
// ours is later.
proof fn tie_keeps_later(
  saved: Plan,
  search: Search,
  chosen: Plan,
  other: Plan,
  dancer: DancerId,
  to: Size,
) {
  require is_chosen(saved, search, chosen), is_stop(chosen, dancer, to)
  require rules.loses_only(saved, other), rules.suits(other, dancer), is_stop(other, dancer, to)
  require rules.seconds_before(other, dancer, to) == needs(search, dancer, to)
  decreases to
  claim rules.keeps_later(chosen, other, dancer, to)

  choice_is_tried(saved, search.reached, other, dancer, to)
  latest_is_kept(saved, search, chosen, dancer, to)
  (ours, theirs) = (last_danced(chosen, dancer, to), last_danced(other, dancer, to))
  if ours == theirs and ours != -1 {
    last_adds_its_length(other, dancer, to)
    tie_keeps_later(saved, search, chosen, other, dancer, ours)
  } else if theirs < ours {
    // This is the latest passage that the other choice lacks.
    prove rules.dances(chosen, dancer, ours) and not rules.dances(other, dancer, ours)
  }
}

proof fn chosen_is_no_worse(
  saved: Plan,
  search: Search,
  chosen: Plan,
  other: Plan,
  dancer: DancerId,
) {
  require is_chosen(saved, search, chosen)
  require rules.loses_only(saved, other), rules.suits(other, dancer)
  claim rules.is_no_worse(chosen, other, dancer)

  end = saved.fates.size
  if other.fates.find(:reassigned(dancer)) is some(taken) {
    // A choice that takes anything over is within the limit, so the goal is at least as great.
    total = rules.stage_seconds(other, dancer)
    prove rules.can_take(other, dancer, taken)
    prove is_goal(saved, search.reached, dancer, needs(search, dancer, end))
    choice_is_tried(saved, search.reached, other, dancer, end)
    prove arrives(saved, search.reached, dancer, end, total)
    prove total <= needs(search, dancer, end)
    chosen_has_the_seconds(saved, search, chosen, dancer, end)
    if total == needs(search, dancer, end) {
      tie_keeps_later(saved, search, chosen, other, dancer, end)
    }
  } else {
    rules.losing_costs_time(chosen, other, dancer, end)
  }
}

proof fn chosen_is_best(saved: Plan, search: Search, chosen: Plan, dancer: DancerId) {
  require is_chosen(saved, search, chosen)
  claim rules.keeps_best(saved, chosen, dancer)

  prove every other: Plan {
    if rules.loses_only(saved, other) and rules.suits(other, dancer) {
      rules.is_no_worse(chosen, other, dancer)
    }
  } by {
    chosen_is_no_worse(saved, search, chosen, other, dancer)
  }
}

// If a lost passage could still be taken, keeping it too would be a better choice.
proof fn takeable_is_kept(saved: Plan, search: Search, chosen: Plan, dancer: DancerId, at: Size) {
  require is_chosen(saved, search, chosen), rules.suits(chosen, dancer)
  require rules.dances(saved, dancer, at), rules.can_take(chosen, dancer, at)
  claim rules.dances(chosen, dancer, at)

  if not rules.dances(chosen, dancer, at) {
    better = Plan { ..chosen, fates: chosen.fates.with_item_at(at, :reassigned(dancer)) }
    rules.taking_still_suits(chosen, better, dancer, at)

    // It has more seconds, and yet no choice has.
    rules.losing_costs_time(better, chosen, dancer, saved.fates.size)
    chosen_is_no_worse(saved, search, chosen, better, dancer)
  }
}

proof fn choosing_is_right(saved: Plan, search: Search, chosen: Plan) {
  require rules.accounts_for_all(saved), is_chosen(saved, search, chosen)
  claim rules.is_sound(chosen)
  claim every dancer: DancerId {
    every at in 0..saved.fates.size {
      if rules.dances(saved, dancer, at) and rules.can_take(chosen, dancer, at) {
        rules.dances(chosen, dancer, at)
      }
    }
  } by {
    takeable_is_kept(saved, search, chosen, dancer, at)
  }

  claim every dancer: DancerId { rules.keeps_best(saved, chosen, dancer) } by {
    // It's no worse than each other choice in turn.
    chosen_is_best(saved, search, chosen, dancer)
  }

  claim every dancer: DancerId {
    every at in 0..saved.fates.size {
      if rules.dances(saved, dancer, at) and rules.suits(saved, dancer) {
        rules.dances(chosen, dancer, at)
      }
    }
  } by {
    // Keeping everything is one of the choices, and any other has fewer seconds.
    chosen_is_no_worse(saved, search, chosen, saved, dancer)
    rules.losing_costs_time(saved, chosen, dancer, saved.fates.size)
  }

  prove every dancer: DancerId {
    every at in 0..chosen.fates.size {
      if chosen.fates[at] == :reassigned(dancer) { rules.can_take(chosen, dancer, at) }
    }
  } by {
    kept_is_fair(saved, search, chosen, dancer, at)
  }
}
