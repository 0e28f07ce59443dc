// Which passages a dancer loses when they have restated, or have given some back to a role.
//
// One passage can carry its dancer across to another, and under a limit a shorter start can leave
// room for a longer end, so they can't be judged one at a time. A pass from the start finds every
// total time on stage with which a dancer could reach each passage. Their goal is the greatest that
// reaches the end within their limit, and a pass from the end keeps each passage that leads to it.
part proofs/fitting

import ./piece { DancerId }
import ./plan { Fate, Plan }
import ./rules
import ./totals { Totals }

// Leaves each dancer the passages that fit and have the most seconds, and marks the rest as lost.
pub fn lose_unfit(saved: Plan) -> Plan {
  proved require rules.accounts_for_all(saved)
  claim rules.keeps_what_fits(saved, result) and rules.is_sound(result)

  reached = totals_at_each(saved)
  var goals = Map<DancerId, Size>()
  for done, dancer in saved.cast {
    invariant every i in 0..done {
      is_goal(saved, reached, saved.cast[i], goals.get(saved.cast[i]) else 0)
    }

    goals[dancer] = goal_for(saved, reached, dancer)
  }

  // For each passage, the time on stage that its dancer needs before it, to end on their goal.
  var needed = List.filled(saved.fates.size, 0), chosen = copy saved
  for at, fate in reverse saved.fates {
    invariant is_chosen_from(saved, Search { reached, goals, needed }, chosen, at)

    dancer = saved.dancer_of(at) else continue
    next = next_passage(chosen, dancer, at)
    through = if next < needed.size { needed[next] } else { goals.get(dancer) else 0 }
    needed[at] = through - saved.passage(at).seconds()

    is_on_the_way =
      reached[at] is some(before) and before.has(needed[at]) and can_go(saved, dancer, at, next)
    if fate is not :kept and not is_on_the_way { chosen.fates[at] = :lost(dancer) }
  }

  proof choosing_is_right(saved, Search { reached, goals, needed }, chosen)
  chosen
}

// For each passage, the totals with which its dancer could reach it. It's none if they couldn't
// dance it.
fn totals_at_each(saved: Plan) -> List<Totals?> {
  claim result.size == saved.fates.size and has_all_totals(saved, result)

  var reached = List<Totals?>()
  for at, fate in saved.fates {
    reached.push(match fate {
      :kept => totals_at(saved, reached, saved.piece.slots[at].dancer_id, at)
      :reassigned(dancer) if saved.personal_obstacle(at, dancer) is none =>
        totals_at(saved, reached, dancer, at)
      else => none
    })
  }

  reached
}

// They may skip any passage that they took over, but none of their own.
fn totals_at(saved: Plan, reached: [Totals?], dancer: DancerId, to: Size) -> Totals {
  require to <= reached.size <= saved.fates.size
  proved require has_all_totals(saved, reached)
  claim are_totals_at(saved, reached, dancer, to, result)

  // Whatever leads to an earlier passage that enters on the same side also leads to this one.
  // Taking that one's totals whole means that each passage is added in once for each side, and not
  // once for every later passage.
  var found = Totals(), similar: Size? = none
  for last in reverse 0..to {
    invariant has_no_own(saved, dancer, last, to)
    invariant are_totals_since(saved, reached, dancer, last, to, found)
    invariant if similar is some(at) {
      at >= last and is_similar(saved, reached, dancer, at, to) and includes_all(found, reached, at)
    }

    if saved.dancer_of(last) != dancer { continue }
    before = reached[last] else continue
    is_counted = similar is some(at) and can_go(saved, dancer, last, at)
    if not is_counted and can_go(saved, dancer, last, to) {
      found.add_all(before, saved.passage(last).seconds())
    }

    if saved.fates[last] is :kept { return found }
    if similar is none
        and to < saved.fates.size
        and saved.passage(last).entry == saved.passage(to).entry {
      found.add_all(before, 0)
      similar = last
    }
  }

  found.add_all(Totals.just_zero(), 0)
  found
}

// The most time on stage that fits. It's 0 if their own passages alone are over their limit, and
// then no passage leads to it.
fn goal_for(saved: Plan, reached: [Totals?], dancer: DancerId) -> Size {
  proved require reached.size == saved.fates.size and has_all_totals(saved, reached)
  claim is_goal(saved, reached, dancer, result)

  limit = saved.abilities.get(dancer)?.max_stage_seconds
  totals_at(saved, reached, dancer, saved.fates.size).greatest_within(limit) else 0
}

// Any passage can be their last, and they're never too slow for two of their own.
fn can_go(saved: Plan, dancer: DancerId, from: Size, to: Size) -> Bool {
  require from < to <= saved.fates.size

  to == saved.fates.size
    or (saved.fates[from] is :kept and saved.fates[to] is :kept)
    or saved.can_follow(dancer, from, to)
}

// The end of the piece is the position after its last passage.
fn next_passage(plan: Plan, dancer: DancerId, at: Size) -> Size {
  require at < plan.fates.size
  claim result == next_danced(plan, dancer, at)

  for next in at + 1..plan.fates.size {
    if plan.dancer_of(next) == dancer { return next }
  }

  plan.fates.size
}
