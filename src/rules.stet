// The rules of a touring copy, for claims. They call none of the code that they judge.
part proofs/rules

import ./piece { DancerId, Piece, share_time }
import ./plan { Plan }

pub spec fn dances(plan: Plan, dancer: DancerId, at: Int) -> Bool {
  0 <= at < plan.fates.size and match plan.fates[at] {
    :kept => plan.piece.slots[at].dancer_id == dancer
    :reassigned(to) => to == dancer
    :cut | :unfilled | :lost(_) => false
  }
}

// The dancer has listed every skill that the passage needs.
pub spec fn has_skills(plan: Plan, dancer: DancerId, at: Int) -> Bool {
  0 <= at < plan.fates.size
    and plan.abilities.get(dancer) is some(stated)
    and every skill in plan.piece.slots[at].passage.skills { stated.skills.has(skill) }
}

// Two different passages are on stage at the same time.
pub spec fn overlap(plan: Plan, a: Int, b: Int) -> Bool {
  0 <= a < plan.fates.size
    and 0 <= b < plan.fates.size
    and a != b
    and share_time(plan.piece.slots[a].passage, plan.piece.slots[b].passage)
}

pub spec fn is_free(plan: Plan, dancer: DancerId, at: Int) -> Bool {
  every other in 0..plan.fates.size {
    if dances(plan, dancer, other) { not overlap(plan, at, other) }
  }
}

// The first passage is over by the time that the second starts.
pub spec fn precedes(plan: Plan, first: Int, second: Int) -> Bool {
  0 <= first < plan.fates.size
    and 0 <= second < plan.fates.size
    and plan.piece.slots[first].passage.end <= plan.piece.slots[second].passage.start
}

// The second passage starts before this dancer has had their rest, and crossed if they have to.
pub spec fn is_too_tight(plan: Plan, dancer: DancerId, first: Int, second: Int) -> Bool {
  if not precedes(plan, first, second) { return false }
  stated = plan.abilities.get(dancer) else return true
  (a, b) = (plan.piece.slots[first].passage, plan.piece.slots[second].passage)
  rested = a.end + (stated.rest_seconds else 0)
  rested > b.start or (a.exit != b.entry and rested + stated.crossing_seconds > b.start)
}

pub spec fn can_follow(plan: Plan, dancer: DancerId, first: Int, second: Int) -> Bool {
  precedes(plan, first, second) and not is_too_tight(plan, dancer, first, second)
}

pub spec fn dances_between(plan: Plan, dancer: DancerId, first: Int, second: Int) -> Bool {
  any at in 0..plan.fates.size {
    dances(plan, dancer, at) and precedes(plan, first, at) and precedes(plan, at, second)
  }
}

// The dancer would have to go straight from one passage to the other, faster than they can.
pub spec fn is_rushed(plan: Plan, dancer: DancerId, first: Int, second: Int) -> Bool {
  is_too_tight(plan, dancer, first, second) and not dances_between(plan, dancer, first, second)
}

pub spec fn has_time(plan: Plan, dancer: DancerId, at: Int) -> Bool {
  every other in 0..plan.fates.size {
    if dances(plan, dancer, other) {
      not is_rushed(plan, dancer, other, at) and not is_rushed(plan, dancer, at, other)
    }
  }
}

pub spec fn is_within_limit(plan: Plan, dancer: DancerId, seconds: Int) -> Bool {
  stated = plan.abilities.get(dancer) else return true
  seconds <= (stated.max_stage_seconds else seconds)
}

// With this passage on it, their sheet is within their most time on stage.
pub spec fn has_room(plan: Plan, dancer: DancerId, at: Int) -> Bool {
  added = if dances(plan, dancer, at) { 0 } else { length(plan, at) }
  is_within_limit(plan, dancer, stage_seconds(plan, dancer) + added)
}

pub spec fn can_take(plan: Plan, dancer: DancerId, at: Int) -> Bool {
  plan.cast.has(dancer)
    and has_skills(plan, dancer, at)
    and is_free(plan, dancer, at)
    and has_time(plan, dancer, at)
    and has_room(plan, dancer, at)
}

// Nobody is given two passages that overlap.
pub spec fn has_no_overlaps(plan: Plan) -> Bool {
  every dancer: DancerId {
    every at in 0..plan.fates.size {
      if dances(plan, dancer, at) { is_free(plan, dancer, at) }
    }
  }
}

// A passage is kept exactly when its own role is still in the cast.
pub spec fn accounts_for_all(plan: Plan) -> Bool {
  every at in 0..plan.fates.size {
    (plan.fates[at] is :kept) == plan.cast.has(plan.piece.slots[at].dancer_id)
  }
}

// The cast is one or more of the piece's dancers, and none is in it twice.
pub spec fn is_cast_of(cast: [DancerId], piece: Piece) -> Bool {
  opaque
  cast.size >= 1 and every dancer in cast {
    cast.count_of(dancer) == 1 and any role in piece.script.roles { role.dancer_id == dancer }
  }
}

pub spec fn is_fair(plan: Plan, at: Int) -> Bool {
  0 <= at < plan.fates.size and match plan.fates[at] {
    :reassigned(dancer) => can_take(plan, dancer, at)
    :kept | :cut | :unfilled | :lost(_) => true
  }
}

pub spec fn is_sound(plan: Plan) -> Bool {
  accounts_for_all(plan) and every at in 0..plan.fates.size { is_fair(plan, at) }
}

pub spec fn is_filled_if_possible(plan: Plan, at: Int) -> Bool {
  0 <= at < plan.fates.size
    and (plan.fates[at] is not :unfilled
      or every dancer in plan.cast { not can_take(plan, dancer, at) })
}

// The dancer can dance all that they've taken over.
pub spec fn suits(plan: Plan, dancer: DancerId) -> Bool {
  every at in 0..plan.fates.size {
    if plan.fates[at] == :reassigned(dancer) { can_take(plan, dancer, at) }
  }
}

// The only changes are that some passages were lost, each by the dancer who had taken it over.
pub spec fn loses_only(before: Plan, after: Plan) -> Bool {
  identical(after.piece, before.piece)
    and after.cast == before.cast
    and identical(after.abilities, before.abilities)
    and every at in 0..before.fates.size {
      after.fates[at] == before.fates[at]
        or (before.fates[at] is :reassigned(dancer) and after.fates[at] == :lost(dancer))
    }
}

pub spec fn length(plan: Plan, at: Int) -> Int {
  if not (0 <= at < plan.fates.size) { return 0 }
  plan.piece.slots[at].passage.end - plan.piece.slots[at].passage.start
}

// The dancer's time on stage, in the passages before this position.
pub spec fn seconds_before(plan: Plan, dancer: DancerId, to: Int) -> Int {
  decreases max(to, 0)
  claim 0 <= result <= 86_400 * max(to, 0)

  if to <= 0 { return 0 }
  earlier = seconds_before(plan, dancer, to - 1)
  if not dances(plan, dancer, to - 1) { return earlier }
  earlier + length(plan, to - 1)
}

pub spec fn stage_seconds(plan: Plan, dancer: DancerId) -> Int {
  seconds_before(plan, dancer, plan.fates.size)
}

// Before this position, the dancer has a passage in `other` that they lack in `chosen` only if, in
// exchange, `chosen` gives them a later one that `other` doesn't.
pub spec fn keeps_later(chosen: Plan, other: Plan, dancer: DancerId, to: Int) -> Bool {
  every at in 0..to {
    if dances(other, dancer, at) and not dances(chosen, dancer, at) {
      any later in at + 1..to {
        dances(chosen, dancer, later) and not dances(other, dancer, later)
      }
    }
  }
}

// The dancer has more time on stage in `chosen`, or as much and the later passage.
pub spec fn is_no_worse(chosen: Plan, other: Plan, dancer: DancerId) -> Bool {
  end = other.fates.size
  (ours, theirs) = (seconds_before(chosen, dancer, end), seconds_before(other, dancer, end))
  ours > theirs or (ours == theirs and keeps_later(chosen, other, dancer, end))
}

// No other choice of the dancer's passages that fits is better than the one that they keep.
pub spec fn keeps_best(before: Plan, after: Plan, dancer: DancerId) -> Bool {
  every other: Plan {
    if loses_only(before, other) and suits(other, dancer) { is_no_worse(after, other, dancer) }
  }
}

// What a restating, a return and a load all do to the sheets. Each dancer keeps the best set that
// fits. So they lose nothing if it all fits, and never a passage that they could still take.
pub spec fn keeps_what_fits(before: Plan, after: Plan) -> Bool {
  loses_only(before, after)
    and (every dancer: DancerId { keeps_best(before, after, dancer) })
    and every dancer: DancerId {
      every at in 0..before.fates.size {
        if dances(before, dancer, at) and (suits(before, dancer) or can_take(after, dancer, at)) {
          dances(after, dancer, at)
        }
      }
    }
}
