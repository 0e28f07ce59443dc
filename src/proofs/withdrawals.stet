// Why the two passes leave a plan that keeps the rules, and withdraw no more than they have to.
part of withdrawals

// ## Neighbors
// The rules speak of every two passages. Since slots are in order of time, it's the same to ask
// that each of a dancer's passages can follow their last.

spec fn is_own(plan: Plan, dancer: DancerId, at: Int) -> Bool {
  rules.dances(plan, dancer, at) and plan.fates[at] is :kept
}

spec fn are_neighbors(plan: Plan, dancer: DancerId, first: Int, second: Int) -> Bool {
  first < second
    and rules.dances(plan, dancer, first)
    and rules.dances(plan, dancer, second)
    and every at in first + 1..second { not rules.dances(plan, dancer, at) }
}

spec fn is_linked(plan: Plan, dancer: DancerId) -> Bool {
  every first in 0..plan.fates.size {
    every second in 0..plan.fates.size {
      if are_neighbors(plan, dancer, first, second) {
        (is_own(plan, dancer, first) and is_own(plan, dancer, second))
          or rules.can_follow(plan, dancer, first, second)
      }
    }
  }
}

spec fn is_able(plan: Plan, dancer: DancerId, at: Int) -> Bool {
  plan.cast.has(dancer) and rules.has_skills(plan, dancer, at)
}

// The first passage that they dance after this one, or the number of passages if there's none.
spec fn next_danced(plan: Plan, dancer: DancerId, at: Int) -> Int {
  decreases max(plan.fates.size - at, 0)
  claim if at < plan.fates.size { at < result <= plan.fates.size }
  claim result == plan.fates.size or rules.dances(plan, dancer, result)
  claim every i in at + 1..result { not rules.dances(plan, dancer, i) }

  if at + 1 >= plan.fates.size { return plan.fates.size }
  if rules.dances(plan, dancer, at + 1) { at + 1 } else { next_danced(plan, dancer, at + 1) }
}

// The last passage that they dance before this one, or -1 if there's none.
spec fn last_danced(plan: Plan, dancer: DancerId, at: Int) -> Int {
  decreases max(at, 0)
  claim if at >= 0 { -1 <= result < at }
  claim result == -1 or rules.dances(plan, dancer, result)
  claim every i in result + 1..at { not rules.dances(plan, dancer, i) }

  if at <= 0 { return -1 }
  if rules.dances(plan, dancer, at - 1) { at - 1 } else { last_danced(plan, dancer, at - 1) }
}

proof fn linked_passages_are_apart(plan: Plan, dancer: DancerId, first: Int, second: Int) {
  require is_linked(plan, dancer), first < second
  require rules.dances(plan, dancer, first), rules.dances(plan, dancer, second)
  claim rules.precedes(plan, first, second)

  next = next_danced(plan, dancer, first)
  prove are_neighbors(plan, dancer, first, next)
  prove plan.piece.slots[first].passage.start <= plan.piece.slots[next].passage.start
  prove rules.precedes(plan, first, next)
  prove plan.piece.slots[next].passage.start <= plan.piece.slots[second].passage.start
}

proof fn linked_is_fair(plan: Plan, dancer: DancerId, at: Size) {
  require at < plan.fates.size, plan.fates[at] == :reassigned(dancer)
  require is_linked(plan, dancer), is_able(plan, dancer, at)
  claim rules.can_take(plan, dancer, at)

  prove every other in 0..plan.fates.size {
    if rules.dances(plan, dancer, other) {
      not rules.overlap(plan, at, other)
        and not rules.is_rushed(plan, dancer, other, at)
        and not rules.is_rushed(plan, dancer, at, other)
    }
  } by {
    if other < at { linked_passages_are_apart(plan, dancer, other, at) }
    if at < other { linked_passages_are_apart(plan, dancer, at, other) }
  }
}

// Someone who can take a passage can get to it from their last, and on from it to their next.
proof fn taker_is_linked(plan: Plan, dancer: DancerId, at: Int) {
  require rules.can_take(plan, dancer, at)

  spec (last, next) = (last_danced(plan, dancer, at), next_danced(plan, dancer, at))
  claim last == -1 or rules.can_follow(plan, dancer, last, at)
  claim next == plan.fates.size or rules.can_follow(plan, dancer, at, next)
}

// ## What the passes work out

spec fn has_no_own(plan: Plan, dancer: DancerId, from: Int, to: Int) -> Bool {
  every at in from..to { not is_own(plan, dancer, at) }
}

spec fn leads_to(saved: Plan, reachable: [Bool], dancer: DancerId, from: Int, to: Int) -> Bool {
  0 <= from < reachable.size
    and reachable[from]
    and rules.dances(saved, dancer, from)
    and rules.can_follow(saved, dancer, from, to)
    and has_no_own(saved, dancer, from + 1, to)
}

spec fn arrives(saved: Plan, reachable: [Bool], dancer: DancerId, at: Int) -> Bool {
  has_no_own(saved, dancer, 0, at)
    or any from in 0..at { leads_to(saved, reachable, dancer, from, at) }
}

spec fn marks_reachable(saved: Plan, reachable: [Bool]) -> Bool {
  reachable.size <= saved.fates.size and every at in 0..reachable.size {
    reachable[at] == match saved.fates[at] {
      :kept => true
      :reassigned(dancer) => is_able(saved, dancer, at) and arrives(saved, reachable, dancer, at)
      :cut | :unfilled | :lost(_) => false
    }
  }
}

spec fn goes_on(plan: Plan, dancer: DancerId, at: Int) -> Bool {
  next = next_danced(plan, dancer, at)
  next == plan.fates.size or rules.can_follow(plan, dancer, at, next)
}

spec fn is_trimmed_from(saved: Plan, reachable: [Bool], trimmed: Plan, from: Size) -> Bool {
  reachable.size == saved.fates.size and every at in from..saved.fates.size {
    if saved.fates[at] is :reassigned(dancer) {
      rules.dances(trimmed, dancer, at) == (reachable[at] and goes_on(trimmed, dancer, at))
    }
  }
}

spec fn is_trimmed(saved: Plan, reachable: [Bool], trimmed: Plan) -> Bool {
  rules.withdraws_only(saved, trimmed)
    and marks_reachable(saved, reachable)
    and is_trimmed_from(saved, reachable, trimmed, 0)
}

// ## What follows from that

// If a passage of their own is followed by one that they took over, then it's the way there, since
// any other way would have been kept between the two.
proof fn trimmed_is_linked(saved: Plan, reachable: [Bool], trimmed: Plan, dancer: DancerId) {
  require is_trimmed(saved, reachable, trimmed)
  claim is_linked(trimmed, dancer)

  prove every first in 0..trimmed.fates.size {
    every second in 0..trimmed.fates.size {
      if are_neighbors(trimmed, dancer, first, second) {
        (is_own(trimmed, dancer, first) and is_own(trimmed, dancer, second))
          or rules.can_follow(trimmed, dancer, first, second)
      }
    }
  } by {
    if is_own(trimmed, dancer, first) and not is_own(trimmed, dancer, second) {
      prove every from in 0..second {
        if leads_to(saved, reachable, dancer, from, second) { from == first }
      } by {
        // So the second pass would have kept it.
        prove goes_on(trimmed, dancer, from)
      }
    }
  }
}

// The first pass misses no passage that fits into some choice of those before it.
proof fn takeable_is_reachable(
  saved: Plan,
  reachable: [Bool],
  other: Plan,
  dancer: DancerId,
  at: Size,
) {
  require reachable.size == saved.fates.size, marks_reachable(saved, reachable)
  require rules.withdraws_only(saved, other), rules.suits(other, dancer)
  require at < saved.fates.size, saved.fates[at] == :reassigned(dancer)
  require rules.can_take(other, dancer, at)
  decreases at
  claim reachable[at]

  taker_is_linked(other, dancer, at)
  last = last_danced(other, dancer, at)
  prove has_no_own(saved, dancer, last + 1, at)
  if last != -1 {
    if not is_own(other, dancer, last) {
      takeable_is_reachable(saved, reachable, other, dancer, last)
    }

    // The way there in `other` is one that the first pass tries.
    prove leads_to(saved, reachable, dancer, last, at)
  }
}

// Take the last passage in which they differ. If only `other` had it, it would have been kept.
proof fn lost_for_a_later(
  saved: Plan,
  reachable: [Bool],
  trimmed: Plan,
  other: Plan,
  dancer: DancerId,
  at: Size,
) {
  require is_trimmed(saved, reachable, trimmed)
  require rules.withdraws_only(saved, other), rules.suits(other, dancer)
  require rules.dances(other, dancer, at), not rules.dances(trimmed, dancer, at)
  decreases saved.fates.size - at
  claim any later in at + 1..other.fates.size {
    rules.dances(trimmed, dancer, later) and not rules.dances(other, dancer, later)
  }

  takeable_is_reachable(saved, reachable, other, dancer, at)
  taker_is_linked(other, dancer, at)
  (ours, theirs) = (next_danced(trimmed, dancer, at), next_danced(other, dancer, at))
  prove not goes_on(trimmed, dancer, at)
  if theirs < ours {
    lost_for_a_later(saved, reachable, trimmed, other, dancer, theirs)
  } else {
    // This is the later passage that it was lost for.
    prove rules.dances(trimmed, dancer, ours) and not rules.dances(other, dancer, ours)
  }
}

proof fn trimmed_suits(saved: Plan, reachable: [Bool], trimmed: Plan, dancer: DancerId) {
  require is_trimmed(saved, reachable, trimmed)
  claim rules.suits(trimmed, dancer)

  trimmed_is_linked(saved, reachable, trimmed, dancer)
  prove every at in 0..trimmed.fates.size {
    if trimmed.fates[at] == :reassigned(dancer) { rules.can_take(trimmed, dancer, at) }
  } by {
    linked_is_fair(trimmed, dancer, at)
  }
}

proof fn trimming_is_right(saved: Plan, reachable: [Bool], trimmed: Plan) {
  require rules.accounts_for_all(saved), is_trimmed(saved, reachable, trimmed)
  claim rules.is_sound(trimmed)
  claim every dancer: DancerId {
    every at in 0..saved.fates.size {
      if rules.dances(saved, dancer, at) and rules.can_take(trimmed, dancer, at) {
        rules.dances(trimmed, dancer, at)
      }
    }
  } by {
    if not is_own(saved, dancer, at) {
      trimmed_suits(saved, reachable, trimmed, dancer)
      takeable_is_reachable(saved, reachable, trimmed, dancer, at)
      taker_is_linked(trimmed, dancer, at)
    }
  }

  claim every other: Plan {
    every dancer: DancerId {
      if rules.withdraws_only(saved, other) and rules.suits(other, dancer) {
        rules.is_no_worse(trimmed, other, dancer)
      }
    }
  } by {
    prove every at in 0..other.fates.size {
      if rules.dances(other, dancer, at) and not rules.dances(trimmed, dancer, at) {
        any later in at + 1..other.fates.size {
          rules.dances(trimmed, dancer, later) and not rules.dances(other, dancer, later)
        }
      }
    } by {
      lost_for_a_later(saved, reachable, trimmed, other, dancer, at)
    }
  }

  // A plan is sound if it suits each dancer.
  prove every dancer: DancerId { rules.suits(trimmed, dancer) } by {
    // This says why it does, though the prover can do without it.
    trimmed_suits(saved, reachable, trimmed, dancer)
  }
}
