// How a dancer's time on stage, and so what fits them, carries over from one plan to another.
part of rules

pub spec fn dances_the_same(one: Plan, two: Plan, dancer: DancerId) -> Bool {
  every at in 0..one.fates.size { dances(one, dancer, at) == dances(two, dancer, at) }
}

pub proof fn same_seconds(one: Plan, two: Plan, dancer: DancerId, to: Size) {
  require identical(one.piece, two.piece), dances_the_same(one, two, dancer)
  decreases to
  claim seconds_before(one, dancer, to) == seconds_before(two, dancer, to)

  if to > 0 { same_seconds(one, two, dancer, to - 1) }
}

// What a dancer can take depends only on what they dance and what they state.
pub proof fn takes_the_same(one: Plan, two: Plan, dancer: DancerId) {
  require identical(one.piece, two.piece), dances_the_same(one, two, dancer)
  require one.cast.has(dancer) == two.cast.has(dancer)
  require one.abilities.get(dancer) == two.abilities.get(dancer)
  claim every at in 0..one.fates.size { can_take(one, dancer, at) == can_take(two, dancer, at) }

  same_seconds(one, two, dancer, one.fates.size)
}

pub proof fn losing_costs_time(more: Plan, fewer: Plan, dancer: DancerId, to: Size) {
  require identical(more.piece, fewer.piece), to <= more.fates.size
  require every at in 0..more.fates.size {
    if dances(fewer, dancer, at) { dances(more, dancer, at) }
  }

  decreases to

  spec (had, has) = (seconds_before(more, dancer, to), seconds_before(fewer, dancer, to))
  claim has <= had
  claim every at in 0..to {
    if dances(more, dancer, at) and not dances(fewer, dancer, at) { has < had }
  }

  if to > 0 { losing_costs_time(more, fewer, dancer, to - 1) }
}

// The only change is that the dancer is given this passage, which nobody was dancing.
pub spec fn is_given(before: Plan, after: Plan, dancer: DancerId, at: Int) -> Bool {
  0 <= at < before.fates.size
    and before.fates[at] is :unfilled | :lost(_)
    and identical(after, Plan { ..before, fates: after.fates })
    and after.fates == before.fates.with_item_at(at, :reassigned(dancer))
}

proof fn taking_adds_its_length(before: Plan, after: Plan, dancer: DancerId, at: Size, to: Size) {
  require is_given(before, after, dancer, at)
  decreases to
  claim seconds_before(after, dancer, to)
    == seconds_before(before, dancer, to) + if at < to { length(before, at) } else { 0 }

  if to > 0 { taking_adds_its_length(before, after, dancer, at, to - 1) }
}

// A passage that's added can come between two others, but it can't make either more rushed.
pub proof fn taking_still_suits(before: Plan, after: Plan, dancer: DancerId, at: Size) {
  require is_given(before, after, dancer, at), suits(before, dancer), can_take(before, dancer, at)
  claim suits(after, dancer)

  taking_adds_its_length(before, after, dancer, at, before.fates.size)

  // Each of these two saves a long search.
  prove every i in 0..after.fates.size {
    dances(after, dancer, i) == (dances(before, dancer, i) or i == at)
  }

  prove every a in 0..after.fates.size {
    every b in 0..after.fates.size {
      if is_rushed(after, dancer, a, b) { is_rushed(before, dancer, a, b) }
    }
  }
}

pub proof fn taking_keeps_sound(before: Plan, after: Plan, dancer: DancerId, at: Size) {
  require is_given(before, after, dancer, at), is_sound(before), can_take(before, dancer, at)
  claim is_sound(after)

  taking_still_suits(before, after, dancer, at)
  prove every other: DancerId {
    if other != dancer { suits(after, other) }
  } by {
    takes_the_same(before, after, other)
  }
}

pub proof fn seconds_are_a_sum(plan: Plan, dancer: DancerId, to: Size) {
  decreases to
  claim seconds_before(plan, dancer, to)
    == range_list(0, to).filter(at => dances(plan, dancer, at)).sum(at => length(plan, at))

  if to > 0 { seconds_are_a_sum(plan, dancer, to - 1) }
}

spec fn gap(plan: Plan, first: Int, second: Int) -> Int {
  if not precedes(plan, first, second) { return 0 }
  plan.piece.slots[second].passage.start - plan.piece.slots[first].passage.end
}

// A passage that isn't a neighbor is further away than one that is.
pub proof fn rest_is_from_all(plan: Plan, dancer: DancerId, at: Size, other: Size, rest: Int) {
  require at < plan.fates.size, has_time(plan, dancer, at), dances(plan, dancer, other)
  require plan.abilities.get(dancer) is some(stated) and stated.rest_seconds == rest
  decreases gap(plan, at, other) + gap(plan, other, at)
  claim if precedes(plan, at, other) { gap(plan, at, other) >= rest }
  claim if precedes(plan, other, at) { gap(plan, other, at) >= rest }

  prove every nearer in 0..plan.fates.size {
    if dances(plan, dancer, nearer)
        and ((precedes(plan, at, nearer) and precedes(plan, nearer, other))
          or (precedes(plan, other, nearer) and precedes(plan, nearer, at))) {
      gap(plan, at, nearer) + gap(plan, nearer, at) >= rest
    }
  } by {
    rest_is_from_all(plan, dancer, at, nearer, rest)
  }
}
