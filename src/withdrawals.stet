// Which passages are withdrawn from a dancer who has restated what they can do.
//
// One passage can carry its dancer across to another, so they can't be judged one at a time. A pass
// from the start finds those that the dancer could get to, and a pass from the end keeps each of
// those that leads on to the next one that's kept.
part proofs/withdrawals

import ./piece { DancerId }
import ./plan { Fate, Plan }
import ./rules

// Marks as lost whatever its dancer can no longer dance.
pub fn withdraw_unfit(saved: Plan) -> Plan {
  proved require rules.accounts_for_all(saved)
  claim rules.withdraws_only(saved, result) and rules.is_sound(result)
  claim every dancer: DancerId {
    every at in 0..saved.fates.size {
      if rules.dances(saved, dancer, at) and rules.can_take(result, dancer, at) {
        rules.dances(result, dancer, at)
      }
    }
  }

  claim every other: Plan {
    every dancer: DancerId {
      if rules.withdraws_only(saved, other) and rules.suits(other, dancer) {
        rules.is_no_worse(result, other, dancer)
      }
    }
  }

  reachable = reachable_passages(saved)
  var trimmed = copy saved
  for at, fate in reverse saved.fates {
    invariant rules.withdraws_only(saved, trimmed)
    invariant is_trimmed_from(saved, reachable, trimmed, at)

    if fate is :reassigned(dancer) and not (reachable[at] and can_go_on(trimmed, dancer, at)) {
      trimmed.fates[at] = :lost(dancer)
    }
  }

  proof trimming_is_right(saved, reachable, trimmed)
  trimmed
}

// For each passage, whether its dancer could dance it, if nothing came after it.
fn reachable_passages(saved: Plan) -> List<Bool> {
  claim result.size == saved.fates.size and marks_reachable(saved, result)

  var reachable = List<Bool>()
  for at, fate in saved.fates {
    reachable.push(match fate {
      :kept => true
      :reassigned(dancer) =>
        saved.personal_obstacle(at, dancer) is none and can_arrive(saved, dancer, at, reachable)
      :cut | :unfilled | :lost(_) => false
    })
  }

  reachable
}

// They may skip any passage that they took over, but none of their own.
fn can_arrive(saved: Plan, dancer: DancerId, at: Size, reachable: [Bool]) -> Bool {
  require at < saved.fates.size and at == reachable.size and saved.abilities.has(dancer)
  claim result == arrives(saved, reachable, dancer, at)

  for earlier in reverse 0..at {
    if saved.dancer_of(earlier) != dancer { continue }
    if reachable[earlier] and saved.can_follow(dancer, earlier, at) { return true }
    if saved.fates[earlier] is :kept { return false }
  }

  true
}

fn can_go_on(trimmed: Plan, dancer: DancerId, at: Size) -> Bool {
  require at < trimmed.fates.size and trimmed.abilities.has(dancer)
  claim result == goes_on(trimmed, dancer, at)

  for next in at + 1..trimmed.fates.size {
    if trimmed.dancer_of(next) == dancer { return trimmed.can_follow(dancer, at, next) }
  }

  true
}
