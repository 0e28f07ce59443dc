// Why the two passes leave a plan that keeps the rules, and withdraw no more than they have to.
part of withdrawals

// ## Neighbors
// The rules speak of every two passages. Since slots are in order of time, it's the same to ask
// that each of a dancer's passages can follow their last.

spec fn is_own(plan: Plan, dancer: DancerId, at: Int) -> Bool {
  rules.dances(plan, dancer, at) and plan.fates[at] is :kept
}

spec fn are_neighbors(plan: Plan, dancer: DancerId, first: Int, second: Int) -> Bool {
  first < second
    and rules.dances(plan, dancer, first)
    and rules.dances(plan, dancer, second)
    and every at in first + 1..second { not rules.dances(plan, dancer, at) }
}

spec fn is_linked(plan: Plan, dancer: DancerId) -> Bool {
  every first in 0..plan.fates.size {
    every second in 0..plan.fates.size {
      if are_neighbors(plan, dancer, first, second) {
        (is_own(plan, dancer, first) and is_own(plan, dancer, second))
          or rules.can_follow(plan, dancer, first, second)
      }
    }
  }
}

spec fn is_able(plan: Plan, dancer: DancerId, at: Int) -> Bool {
  plan.cast.has(dancer) and rules.has_skills(plan, dancer, at)
}

// The first passage that they dance after this one, or the number of passages if there's none.
spec fn next_danced(plan: Plan, dancer: DancerId, at: Int) -> Int {
  decreases max(plan.fates.size - at, 0)
  claim if at < plan.fates.size { at < result <= plan.fates.size }
  claim result == plan.fates.size or rules.dances(plan, dancer, result)
  claim every i in at + 1..result { not rules.dances(plan, dancer, i) }

  if at + 1 >= plan.fates.size { return plan.fates.size }
  if rules.dances(plan, dancer, at + 1) { at + 1 } else { next_danced(plan, dancer, at + 1) }
}

// The last passage that they dance before this one, or -1 if there's none.
spec fn last_danced(plan: Plan, dancer: DancerId, at: Int) -> Int {
  decreases max(at, 0)
  claim if at >= 0 { -1 <= result < at }
  claim result == -1 or rules.dances(plan, dancer, result)
  claim every i in result + 1..at { not rules.dances(plan, dancer, i) }

  if at <= 0 { return -1 }
  if rules.dances(plan, dancer, at - 1) { at - 1 } else { last_danced(plan, dancer, at - 1) }
}

proof fn linked_passages_are_apart(plan: Plan, dancer: DancerId, first: Int, second: Int) {
  require is_linked(plan, dancer), first < second
  require rules.dances(plan, dancer, first), rules.dances(plan, dancer, second)
  claim rules.precedes(plan, first, second)

  next = next_danced(plan, dancer, first)
  prove are_neighbors(plan, dancer, first, next)
  prove plan.piece.slots[first].passage.start <= plan.piece.slots[next].passage.start
  prove rules.precedes(plan, first, next)
  prove plan.piece.slots[next].passage.start <= plan.piece.slots[second].passage.start
}

proof fn linked_is_fair(plan: Plan, dancer: DancerId, at: Size) {
  require at < plan.fates.size, plan.fates[at] == :reassigned(dancer)
  require is_linked(plan, dancer), is_able(plan, dancer, at)
  claim rules.can_take(plan, dancer, at)

  prove every other in 0..plan.fates.size {
    if rules.dances(plan, dancer, other) {
      not rules.overlap(plan, at, other)
        and not rules.is_rushed(plan, dancer, other, at)
        and not rules.is_rushed(plan, dancer, at, other)
    }
  } by {
    if other < at { linked_passages_are_apart(plan, dancer, other, at) }
    if at < other { linked_passages_are_apart(plan, dancer, at, other) }
  }
}

// Someone who can take a passage can get to it from their last, and on from it to their next.
proof fn taker_is_linked(plan: Plan, dancer: DancerId, at: Int) {
  require rules.can_take(plan, dancer, at)

  spec (last, next) = (last_danced(plan, dancer, at), next_danced(plan, dancer, at))
  claim last == -1 or rules.can_follow(plan, dancer, last, at)
  claim next == plan.fates.size or rules.can_follow(plan, dancer, at, next)
}

// ## Time on stage

proof fn idle_adds_nothing(plan: Plan, dancer: DancerId, from: Int, to: Int) {
  require 0 <= from <= to, every at in from..to { not rules.dances(plan, dancer, at) }
  decreases to - from
  claim rules.seconds_before(plan, dancer, to) == rules.seconds_before(plan, dancer, from)

  if from < to { idle_adds_nothing(plan, dancer, from, to - 1) }
}

proof fn losing_costs_time(saved: Plan, trimmed: Plan, dancer: DancerId, to: Size) {
  require rules.withdraws_only(saved, trimmed), to <= saved.fates.size
  decreases to

  spec (had, has) =
    (rules.seconds_before(saved, dancer, to), rules.seconds_before(trimmed, dancer, to))
  claim has <= had
  claim every at in 0..to {
    if rules.dances(saved, dancer, at) and not rules.dances(trimmed, dancer, at) { has < had }
  }

  if to > 0 { losing_costs_time(saved, trimmed, dancer, to - 1) }
}

// ## What the passes work out
// A way comes from -1 if it has no passage before.

spec fn has_no_own(plan: Plan, dancer: DancerId, from: Int, to: Int) -> Bool {
  every at in from..to { not is_own(plan, dancer, at) }
}

spec fn leads_to(saved: Plan, ways: [Way?], dancer: DancerId, from: Int, to: Int) -> Bool {
  if not (-1 <= from < to and has_no_own(saved, dancer, from + 1, to)) { return false }
  from == -1
    or (from < ways.size
      and ways[from] is not none
      and rules.dances(saved, dancer, from)
      and (to == saved.fates.size
        or (to < saved.fates.size and saved.fates[from] is :kept and saved.fates[to] is :kept)
        or rules.can_follow(saved, dancer, from, to)))
}

// The time on stage by the end of a passage, on the best way to it.
spec fn seconds_through(saved: Plan, ways: [Way?], at: Int) -> Int {
  claim result >= 0

  if not (0 <= at < ways.size and at < saved.fates.size) { return 0 }
  way = ways[at] else return 0
  way.seconds + saved.piece.slots[at].passage.end - saved.piece.slots[at].passage.start
}

spec fn is_preferred(saved: Plan, ways: [Way?], one: Int, other: Int) -> Bool {
  (ours, theirs) = (seconds_through(saved, ways, one), seconds_through(saved, ways, other))
  ours > theirs or (ours == theirs and one >= other)
}

spec fn leads_best(saved: Plan, ways: [Way?], dancer: DancerId, from: Int, to: Int) -> Bool {
  leads_to(saved, ways, dancer, from, to) and every other in -1..to {
    if leads_to(saved, ways, dancer, other, to) { is_preferred(saved, ways, from, other) }
  }
}

spec fn comes_from(way: Way) -> Int {
  if way.last is some(last) { last } else { -1 }
}

// It's the best of the ways that come from `since` or later.
spec fn is_best_since(
  saved: Plan,
  ways: [Way?],
  dancer: DancerId,
  since: Int,
  to: Int,
  found: Way?,
) -> Bool {
  way = found else return every from in since..to { not leads_to(saved, ways, dancer, from, to) }
  comes_from(way) >= since
    and leads_to(saved, ways, dancer, comes_from(way), to)
    and way.seconds == seconds_through(saved, ways, comes_from(way))
    and every from in since..to {
      if leads_to(saved, ways, dancer, from, to) {
        is_preferred(saved, ways, comes_from(way), from)
      }
    }
}

spec fn is_best_way(saved: Plan, ways: [Way?], dancer: DancerId, to: Int, found: Way?) -> Bool {
  is_best_since(saved, ways, dancer, -1, to, found)
}

spec fn has_best_way(saved: Plan, ways: [Way?], at: Int) -> Bool {
  0 <= at < ways.size and at < saved.fates.size and match saved.fates[at] {
    :kept => is_best_way(saved, ways, saved.piece.slots[at].dancer_id, at, ways[at])
    :reassigned(dancer) if is_able(saved, dancer, at) =>
      is_best_way(saved, ways, dancer, at, ways[at])
    else => ways[at] is none
  }
}

spec fn has_best_ways(saved: Plan, ways: [Way?]) -> Bool {
  every at in 0..ways.size { has_best_way(saved, ways, at) }
}

spec fn is_trimmed_from(saved: Plan, ways: [Way?], trimmed: Plan, from: Size) -> Bool {
  every at in from..saved.fates.size {
    if saved.fates[at] is :reassigned(dancer) {
      rules.dances(trimmed, dancer, at)
        == leads_best(saved, ways, dancer, at, next_danced(trimmed, dancer, at))
    }
  }
}

spec fn is_trimmed(saved: Plan, ways: [Way?], trimmed: Plan) -> Bool {
  rules.withdraws_only(saved, trimmed)
    and ways.size == saved.fates.size
    and has_best_ways(saved, ways)
    and is_trimmed_from(saved, ways, trimmed, 0)
}

// It's one of the dancer's passages, or the end of the piece.
spec fn is_stop(plan: Plan, dancer: DancerId, at: Int) -> Bool {
  at == plan.fates.size or rules.dances(plan, dancer, at)
}

// ## What's kept follows the best ways

// Their own passages alone are always a way.
proof fn own_has_a_way(saved: Plan, ways: [Way?], dancer: DancerId, since: Size, to: Size) {
  require ways.size == saved.fates.size, has_best_ways(saved, ways)
  require to == saved.fates.size or is_own(saved, dancer, to)
  require since <= to, has_no_own(saved, dancer, since, to)
  decreases since
  claim any from in -1..to { leads_to(saved, ways, dancer, from, to) }

  if since == 0 {
    // With none of their own before it, they can come straight from the start.
    prove leads_to(saved, ways, dancer, -1, to)
  } else if is_own(saved, dancer, since - 1) {
    own_has_a_way(saved, ways, dancer, since - 1, since - 1)
  } else {
    own_has_a_way(saved, ways, dancer, since - 1, to)
  }
}

// The best of the ways that come from before `limit`, or -2 if there's none.
spec fn best_before(saved: Plan, ways: [Way?], dancer: DancerId, limit: Int, to: Int) -> Int {
  decreases max(limit + 1, 0)
  claim result == -2 or (result < limit and leads_to(saved, ways, dancer, result, to))
  claim every from in -1..limit {
    if leads_to(saved, ways, dancer, from, to) {
      result != -2 and is_preferred(saved, ways, result, from)
    }
  }

  if limit < 0 { return -2 }
  (last, rest) = (limit - 1, best_before(saved, ways, dancer, limit - 1, to))
  if not leads_to(saved, ways, dancer, last, to) { return rest }
  if rest == -2 or is_preferred(saved, ways, last, rest) { last } else { rest }
}

// If the best way to a stop came from a later passage, the second pass would have kept that one.
proof fn trimmed_leads_best(saved: Plan, ways: [Way?], trimmed: Plan, dancer: DancerId, to: Size) {
  require is_trimmed(saved, ways, trimmed), is_stop(trimmed, dancer, to)
  claim leads_best(saved, ways, dancer, last_danced(trimmed, dancer, to), to)

  if to == saved.fates.size or is_own(saved, dancer, to) {
    own_has_a_way(saved, ways, dancer, to, to)
  }

  prove leads_best(saved, ways, dancer, best_before(saved, ways, dancer, to, to), to)
}

proof fn trimmed_has_the_seconds(
  saved: Plan,
  ways: [Way?],
  trimmed: Plan,
  dancer: DancerId,
  to: Size,
) {
  require is_trimmed(saved, ways, trimmed), is_stop(trimmed, dancer, to)
  decreases to
  claim rules.seconds_before(trimmed, dancer, to)
    == seconds_through(saved, ways, last_danced(trimmed, dancer, to))

  last = last_danced(trimmed, dancer, to)
  idle_adds_nothing(trimmed, dancer, last + 1, to)
  if last != -1 {
    trimmed_has_the_seconds(saved, ways, trimmed, dancer, last)
    trimmed_leads_best(saved, ways, trimmed, dancer, last)
    prove is_best_way(saved, ways, dancer, last, ways[last])
  }
}

proof fn trimmed_suits(saved: Plan, ways: [Way?], trimmed: Plan, dancer: DancerId) {
  require is_trimmed(saved, ways, trimmed)
  claim rules.suits(trimmed, dancer)

  prove every first in 0..trimmed.fates.size {
    every second in 0..trimmed.fates.size {
      if are_neighbors(trimmed, dancer, first, second) {
        (is_own(trimmed, dancer, first) and is_own(trimmed, dancer, second))
          or rules.can_follow(trimmed, dancer, first, second)
      }
    }
  } by {
    trimmed_leads_best(saved, ways, trimmed, dancer, second)
  }

  prove every at in 0..trimmed.fates.size {
    if trimmed.fates[at] == :reassigned(dancer) { rules.can_take(trimmed, dancer, at) }
  } by {
    linked_is_fair(trimmed, dancer, at)
  }
}

// ## No other choice is better

// The first pass tries every way that fits, so none has more seconds than the one that it found.
proof fn choice_is_tried(saved: Plan, ways: [Way?], other: Plan, dancer: DancerId, to: Size) {
  require ways.size == saved.fates.size, has_best_ways(saved, ways)
  require rules.withdraws_only(saved, other), rules.suits(other, dancer), is_stop(other, dancer, to)
  decreases to

  spec last = last_danced(other, dancer, to)
  claim leads_to(saved, ways, dancer, last, to)
  claim rules.seconds_before(other, dancer, to) <= seconds_through(saved, ways, last)

  idle_adds_nothing(other, dancer, last + 1, to)
  if last != -1 {
    choice_is_tried(saved, ways, other, dancer, last)
    prove has_best_way(saved, ways, last)
    if not is_own(other, dancer, last) {
      taker_is_linked(other, dancer, last)
      prove next_danced(other, dancer, last) == to
      prove is_able(saved, dancer, last)
    } else if to < saved.fates.size and not is_own(other, dancer, to) {
      taker_is_linked(other, dancer, to)
    }
  }
}

// Go back from a stop that they share. On a tie, the passage before it is the same, or ours is
// later.
proof fn trimmed_is_no_worse(
  saved: Plan,
  ways: [Way?],
  trimmed: Plan,
  other: Plan,
  dancer: DancerId,
  to: Size,
) {
  require is_trimmed(saved, ways, trimmed), is_stop(trimmed, dancer, to)
  require rules.withdraws_only(saved, other), rules.suits(other, dancer), is_stop(other, dancer, to)
  decreases to

  spec (kept, rival) =
    (rules.seconds_before(trimmed, dancer, to), rules.seconds_before(other, dancer, to))
  claim kept >= rival
  claim if kept == rival { rules.keeps_later(trimmed, other, dancer, to) }

  trimmed_leads_best(saved, ways, trimmed, dancer, to)
  trimmed_has_the_seconds(saved, ways, trimmed, dancer, to)
  choice_is_tried(saved, ways, other, dancer, to)
  (ours, theirs) = (last_danced(trimmed, dancer, to), last_danced(other, dancer, to))
  if ours == theirs and ours != -1 {
    idle_adds_nothing(trimmed, dancer, ours + 1, to)
    idle_adds_nothing(other, dancer, ours + 1, to)
    trimmed_is_no_worse(saved, ways, trimmed, other, dancer, ours)
  } else if theirs < ours {
    // This is the latest passage that the other choice lacks.
    prove rules.dances(trimmed, dancer, ours) and not rules.dances(other, dancer, ours)
  }
}

// A passage that fitted between two that are kept would be a better way to the second.
proof fn takeable_is_kept(saved: Plan, ways: [Way?], trimmed: Plan, dancer: DancerId, at: Size) {
  require is_trimmed(saved, ways, trimmed)
  require rules.dances(saved, dancer, at), rules.can_take(trimmed, dancer, at)
  claim rules.dances(trimmed, dancer, at)

  if not rules.dances(trimmed, dancer, at) {
    (last, next) = (last_danced(trimmed, dancer, at), next_danced(trimmed, dancer, at))
    taker_is_linked(trimmed, dancer, at)
    trimmed_leads_best(saved, ways, trimmed, dancer, next)
    prove leads_to(saved, ways, dancer, last, at)
    prove has_best_way(saved, ways, at)
    prove leads_to(saved, ways, dancer, at, next)
    prove seconds_through(saved, ways, at) > seconds_through(saved, ways, last)
  }
}

proof fn trimming_is_right(saved: Plan, ways: [Way?], trimmed: Plan) {
  require rules.accounts_for_all(saved), is_trimmed(saved, ways, trimmed)
  claim rules.is_sound(trimmed)
  claim every dancer: DancerId {
    every at in 0..saved.fates.size {
      if rules.dances(saved, dancer, at) and rules.can_take(trimmed, dancer, at) {
        rules.dances(trimmed, dancer, at)
      }
    }
  } by {
    takeable_is_kept(saved, ways, trimmed, dancer, at)
  }

  claim every other: Plan {
    every dancer: DancerId {
      if rules.withdraws_only(saved, other) and rules.suits(other, dancer) {
        rules.is_no_worse(trimmed, other, dancer)
      }
    }
  } by {
    trimmed_is_no_worse(saved, ways, trimmed, other, dancer, saved.fates.size)
  }

  claim every dancer: DancerId {
    every at in 0..saved.fates.size {
      if rules.dances(saved, dancer, at) and rules.suits(saved, dancer) {
        rules.dances(trimmed, dancer, at)
      }
    }
  } by {
    // Keeping everything is one of the choices, and any other has fewer seconds.
    losing_costs_time(saved, trimmed, dancer, saved.fates.size)
  }

  // A plan is sound if it suits each dancer.
  prove every dancer: DancerId { rules.suits(trimmed, dancer) } by {
    trimmed_suits(saved, ways, trimmed, dancer)
  }
}
