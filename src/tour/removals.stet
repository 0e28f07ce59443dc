// Removing a role, and offering its passages to the rest of the cast.
part of tour

// Removes a role, and offers what it danced to the rest.
pub fn Tour.fold_in(edit self, role: Name) {
  spec before = old @plan
  claim identical(@plan, Plan { ..before, cast: @plan.cast, fates: @plan.fates })
  claim succeeds
    == (before.cast.size > 1 and any dancer in before.cast { plays(before.piece, dancer, role) })
  claim every dancer: DancerId {
    if succeeds {
      @plan.cast.has(dancer) == (before.cast.has(dancer) and not plays(before.piece, dancer, role))
    }
  }

  // Nothing is cut, nothing else moves, and what's left unfilled is what nobody could take.
  claim every at in 0..before.fates.size {
    if succeeds {
      if any dancer in before.cast {
        plays(before.piece, dancer, role) and rules.dances(before, dancer, at)
      } {
        @plan.fates[at] is :reassigned(_) | :unfilled and rules.is_filled_if_possible(@plan, at)
      } else {
        @plan.fates[at] == before.fates[at]
      }
    }
  }

  removed = dancer_in(@plan, role)
  vacated = @remove(removed)
  @offer(vacated)
}

// Takes a dancer's role out, and leaves all that they danced unfilled, including what they'd taken
// over from others. Returns those passages.
pub fn Tour.remove(edit self, dancer: DancerId) -> List<Size> {
  claim succeeds == ((old @plan).cast.has(dancer) and (old @plan).cast.size > 1)
  claim if fails { identical(self, old self) }
  claim identical(@plan, Plan { ..old @plan, cast: @plan.cast, fates: @plan.fates })
  claim if succeeds {
    every other: DancerId {
      @plan.cast.has(other) == (other != dancer and (old @plan).cast.has(other))
    }
  }

  claim if succeeds {
    every at in 0..@plan.fates.size {
      if rules.dances(old @plan, dancer, at) {
        @plan.fates[at] is :unfilled and result.has(at)
      } else {
        @plan.fates[at] == (old @plan).fates[at] and not result.has(at)
      }
    }
  }

  if not @plan.cast.has(dancer) { fail Refusal.already_removed }
  if @plan.cast.size == 1 { fail Refusal.last_role }

  spec before = @plan
  vacated = @plan.passages_of(dancer)
  @plan.fates = List.filled_by(@plan.fates.size, at => {
    if @plan.dancer_of(at) == dancer { Fate.unfilled } else { @plan.fates[at] }
  })

  @plan.cast.retain(other => other != dancer)
  prove every other: DancerId {
    if other != dancer { rules.suits(@plan, other) }
  } by {
    rules.takes_the_same(before, @plan, other)
  }

  vacated
}

// Offers unfilled passages to the cast, until nobody can take any that's left. This doesn't search
// for the arrangement that fills the most.
pub fn Tour.offer(edit self, wanted: [Size]) {
  require every at in wanted { at < @plan.fates.size }
  claim identical(@plan, Plan { ..old @plan, fates: @plan.fates })
  claim fills_only(wanted, (old @plan).fates, @plan.fates)
  claim every at in wanted { rules.is_filled_if_possible(@plan, at) }

  // Those with the fewest takers go first, so that an easy passage doesn't use up a rare dancer.
  // Then the longer does, so that a walk-on doesn't rule out a solo.
  var queue =
    wanted.map(at => (@plan.takers(at, @plan.cast).size, -@plan.passage(at).seconds(), at))
  queue.sort()

  // A passage can carry its dancer to the side of one that they couldn't reach, so go round again.
  // That can take hundreds of rounds, so each asks only those who were given a passage in the last.
  // Nothing has changed for the others.
  in_order = queue.map(((_, _, at)) => at)
  var asked = copy @plan.cast
  while not asked.is_empty() { asked = @fill_round(in_order, asked) }
}

// Nobody else could take any of the wanted passages that are still unfilled.
spec fn has_all_takers(dancers: [DancerId], plan: Plan, wanted: [Size]) -> Bool {
  every at in wanted {
    every dancer: DancerId {
      if rules.can_take(plan, dancer, at) and plan.fates[at] is :unfilled { dancers.has(dancer) }
    }
  }
}

// Returns those who were given a passage, in the order that they're asked.
fn Tour.fill_round(edit self, wanted: [Size], asked: [DancerId]) -> List<DancerId> {
  require every at in wanted { at < @plan.fates.size }
  proved require has_all_takers(asked, @plan, wanted)
  claim identical(@plan, Plan { ..old @plan, fates: @plan.fates })
  claim fills_only(wanted, (old @plan).fates, @plan.fates)
  claim has_all_takers(result, @plan, wanted)

  var given = Set<DancerId>()
  for done, at in wanted {
    invariant has_all_takers(asked, @plan, wanted)
    invariant every i in 0..done {
      every dancer: DancerId {
        if rules.can_take(@plan, dancer, wanted[i]) and @plan.fates[wanted[i]] is :unfilled {
          given.has(dancer)
        }
      }
    }

    if @fill(at, asked) is some(dancer) { _ = given.add(dancer) }
  }

  asked.filter(dancer => given.has(dancer))
}

// Gives an unfilled passage to whichever of its takers has the least time on stage, and returns
// them.
fn Tour.fill(edit self, at: Size, asked: [DancerId]) -> DancerId? {
  require at < @plan.fates.size
  spec before = old @plan
  claim identical(@plan, Plan { ..before, fates: @plan.fates })
  claim fills_only([at], before.fates, @plan.fates)
  claim if result is some(dancer) { asked.has(dancer) }
  claim @plan.fates[at] is not :unfilled
    or every dancer in asked { not rules.can_take(@plan, dancer, at) }

  // It makes no difference to what anyone else can take.
  claim every other: DancerId {
    every i in 0..before.fates.size {
      result == other or rules.can_take(@plan, other, i) == rules.can_take(before, other, i)
    }
  }

  if @plan.fates[at] is not :unfilled { return none }
  dancer = try @plan.takers(at, asked).min_by(taker => @plan.stage_seconds(taker))
  @plan.fates[at] = :reassigned(dancer)

  // The prover finds this by itself only after a long search.
  proof rules.taking_keeps_sound(before, @plan, dancer, at)
  prove every other: DancerId {
    every i in 0..before.fates.size {
      dancer == other or rules.can_take(@plan, other, i) == rules.can_take(before, other, i)
    }
  } by {
    if dancer != other { rules.takes_the_same(before, @plan, other) }
  }

  dancer
}

// The only changes are that some wanted passages went from unfilled to reassigned.
pub spec fn fills_only(wanted: [Size], before: [Fate], after: [Fate]) -> Bool {
  after.size == before.size and every at in 0..before.size {
    after[at] == before[at]
      or (wanted.has(at) and before[at] is :unfilled and after[at] is :reassigned(_))
  }
}
