// Which passages are withdrawn from a dancer who has restated what they can do.
//
// One passage can carry its dancer across to another, so they can't be judged one at a time. A pass
// from the start finds the way to each passage that has the most time on stage, and a pass from the
// end keeps each passage that's on the best way to the next one that's kept.
part proofs/withdrawals

import ./piece { DancerId }
import ./plan { Fate, Plan }
import ./rules

// A way for a dancer to get to a passage, or to the end of the piece.
data Way {
  last: Size?,    // The passage that they dance just before, if there's one.
  seconds: Size,  // Their time on stage up to there.
}

// Leaves each dancer the passages that fit and have the most seconds, and marks the rest as lost.
pub fn withdraw_unfit(saved: Plan) -> Plan {
  proved require rules.accounts_for_all(saved)
  claim rules.withdraws_only(saved, result) and rules.is_sound(result)
  claim every dancer: DancerId {
    every at in 0..saved.fates.size {
      if rules.dances(saved, dancer, at) and rules.can_take(result, dancer, at) {
        rules.dances(result, dancer, at)
      }
    }
  }

  claim every other: Plan {
    every dancer: DancerId {
      if rules.withdraws_only(saved, other) and rules.suits(other, dancer) {
        rules.is_no_worse(result, other, dancer)
      }
    }
  }

  claim every dancer: DancerId {
    every at in 0..saved.fates.size {
      if rules.dances(saved, dancer, at) and rules.suits(saved, dancer) {
        rules.dances(result, dancer, at)
      }
    }
  }

  ways = best_ways(saved)
  var trimmed = copy saved
  for at, fate in reverse saved.fates {
    invariant is_trimmed_from(saved, ways, trimmed, at)

    :reassigned(dancer) = fate else continue
    if best_way(saved, ways, dancer, next_passage(trimmed, dancer, at))?.last != at {
      trimmed.fates[at] = :lost(dancer)
    }
  }

  proof trimming_is_right(saved, ways, trimmed)
  trimmed
}

// For each passage, its dancer's best way to it. There's none if they couldn't dance it.
fn best_ways(saved: Plan) -> List<Way?> {
  claim result.size == saved.fates.size and has_best_ways(saved, result)

  var ways = List<Way?>()
  for at, fate in saved.fates {
    ways.push(match fate {
      :kept => best_way(saved, ways, saved.piece.slots[at].dancer_id, at)
      :reassigned(dancer) if saved.personal_obstacle(at, dancer) is none =>
        best_way(saved, ways, dancer, at)
      else => none
    })
  }

  ways
}

// They may skip any passage that they took over, but none of their own. On a tie, the way through
// the later passage is best.
fn best_way(saved: Plan, ways: [Way?], dancer: DancerId, to: Size) -> Way? {
  require to <= ways.size <= saved.fates.size
  claim is_best_way(saved, ways, dancer, to, result)

  var best: Way? = none
  for last in reverse 0..to {
    invariant has_no_own(saved, dancer, last, to)
    invariant is_best_since(saved, ways, dancer, last, to, best)

    if saved.dancer_of(last) != dancer { continue }
    if ways[last] is some(before) and can_go(saved, dancer, last, to) {
      seconds = before.seconds + saved.passage(last).seconds()
      if best.map(way => way.seconds < seconds) else true { best = Way { last, seconds } }
    }

    if saved.fates[last] is :kept { return best }
  }

  best else Way { last: none, seconds: 0 }
}

// Any passage can be their last, and they're never too slow for two of their own.
fn can_go(saved: Plan, dancer: DancerId, from: Size, to: Size) -> Bool {
  require from < to <= saved.fates.size

  to == saved.fates.size
    or (saved.fates[from] is :kept and saved.fates[to] is :kept)
    or saved.can_follow(dancer, from, to)
}

// The end of the piece is the position after its last passage.
fn next_passage(plan: Plan, dancer: DancerId, at: Size) -> Size {
  require at < plan.fates.size
  claim result == next_danced(plan, dancer, at)

  for next in at + 1..plan.fates.size {
    if plan.dancer_of(next) == dancer { return next }
  }

  plan.fates.size
}
