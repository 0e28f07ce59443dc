// A touring copy of a piece. Every Tour keeps the rules, however it was made or changed.
import ./name { Name }
import ./piece { DancerId, Piece }
import ./plan { Abilities, Conflict, Fate, Plan }
import ./rules
import ./sheets
import ./fitting

pub type Tour { pub readonly plan: Plan }
  claim rules.is_sound(@plan)
  claim rules.is_cast_of(@plan.cast, @plan.piece)

// Why a change wasn't made. A Size is a passage's position.
pub type Refusal =
  | unknown_role(Name)
  | unknown_passage(Name)
  | repeated_passage(Name)
  | already_removed
  | already_in_cast
  | last_role
  | role_not_removed(Size)
  | conflict(Conflict)

// The harms that no touring copy does.
pub proof fn nobody_is_harmed(tour: Tour, dancer: DancerId, a: Size, b: Size) {
  require rules.dances(tour.plan, dancer, a) and rules.dances(tour.plan, dancer, b)

  spec (first, second) = (tour.plan.piece.slots[a].passage, tour.plan.piece.slots[b].passage)

  // Nobody is in two places at once, or is their own partner, or dances after they were removed.
  claim a == b or first.end <= second.start or second.end <= first.start
  claim not first.partners.has(second.name)
  claim tour.plan.cast.has(dancer)
}

// Nor does it tire a dancer. All else that they dance is at least their rest away from a passage
// that they took over, and the lengths of their passages add up to no more than their limit.
pub proof fn nobody_is_worn_out(tour: Tour, dancer: DancerId, taken: Size, other: Size) {
  require taken < tour.plan.fates.size, tour.plan.fates[taken] == :reassigned(dancer)
  require rules.dances(tour.plan, dancer, other)

  spec (plan, slots) = (tour.plan, tour.plan.piece.slots)
  spec (a, b) = (slots[taken].passage, slots[other].passage)
  claim if other != taken and plan.abilities.get(dancer)?.rest_seconds is some(rest) {
    a.end + rest <= b.start or b.end + rest <= a.start
  }

  claim if plan.abilities.get(dancer)?.max_stage_seconds is some(limit) {
    if sheets.running_sheet(plan, dancer) returns sheet { sheet.stage_seconds <= limit }
  }

  prove rules.can_take(plan, dancer, taken)
  if plan.abilities.get(dancer)?.rest_seconds is some(rest) {
    rules.rest_is_from_all(plan, dancer, taken, other, rest)
  }
}

// A copy for the full cast.
pub fn Tour.new(take piece: Piece, take abilities: Map<DancerId, Abilities>) -> Tour {
  claim result.plan.piece == old piece and every fate in result.plan.fates { fate is :kept }
  claim every role in result.plan.piece.script.roles { result.plan.cast.has(role.dancer_id) }

  cast = piece.cast()
  fates = List.filled(piece.slots.size, Fate.kept)
  Tour { plan: Plan { piece, cast, abilities, fates } }
}

// Takes up a plan that was saved earlier, with the abilities that its dancers state now. Whatever
// they can no longer dance is lost. Restating saves its losses, so a load only finds some in a copy
// that an earlier build left.
pub fn Tour.resume(saved: Plan) -> Tour {
  require not saved.cast.is_empty() and every dancer in saved.cast {
    saved.cast.count(other => other == dancer) == 1
      and any role in saved.piece.script.roles { role.dancer_id == dancer }
  }

  require every at in 0..saved.fates.size {
    (saved.fates[at] is :kept) == saved.cast.has(saved.piece.slots[at].dancer_id)
  }

  claim rules.keeps_what_fits(saved, result.plan)
  claim if rules.is_sound(saved) { result.plan.fates == saved.fates }

  Tour { plan: fitting.lose_unfit(saved) }
}

// Judges what a dancer now states against their sheet as it stands. Returns the passages that they
// lose, in order of time.
pub fn Tour.restate(edit self, dancer: DancerId, stated: Abilities) -> List<Size> {
  spec before = old @plan
  claim @plan.abilities.get(dancer) == stated
  claim every other: DancerId {
    other == dancer or @plan.abilities.get(other) == before.abilities.get(other)
  }

  claim rules.keeps_what_fits(Plan { ..before, abilities: @plan.abilities }, @plan)

  // Nobody else's sheet changes.
  claim every at in 0..before.fates.size {
    @plan.fates[at] == before.fates[at] or before.fates[at] == :reassigned(dancer)
  }

  claim result
    == range_list(0, before.fates.size)
      .filter(at => rules.dances(before, dancer, at))
      .filter(at => not rules.dances(@plan, dancer, at))

  had = @plan.passages_of(dancer)
  var restated = copy @plan
  restated.abilities[dancer] = stated
  prove every other: DancerId {
    if other != dancer { rules.suits(restated, other) }
  } by {
    rules.takes_the_same(@plan, restated, other)
  }

  @plan = fitting.lose_unfit(restated)
  had.filter(at => @plan.dancer_of(at) != dancer)
}

// A passage that has left a dancer's sheet is marked as lost by them, unless its own role has it.
pub spec fn marks_losses(before: Plan, after: Plan) -> Bool {
  after.fates.size == before.fates.size and every dancer: DancerId {
    every at in 0..before.fates.size {
      if rules.dances(before, dancer, at) and not rules.dances(after, dancer, at) {
        after.fates[at] == :lost(dancer) or after.fates[at] is :kept
      }
    }
  }
}

// Takes a dancer's role out, and leaves all that they danced unfilled, including what they'd taken
// over from others. Returns those passages.
pub fn Tour.remove(edit self, dancer: DancerId) -> List<Size> {
  claim succeeds == ((old @plan).cast.has(dancer) and (old @plan).cast.size > 1)
  claim if fails { identical(self, old self) }
  claim identical(@plan, Plan { ..old @plan, cast: @plan.cast, fates: @plan.fates })
  claim if succeeds {
    every other: DancerId {
      @plan.cast.has(other) == (other != dancer and (old @plan).cast.has(other))
    }
  }

  claim if succeeds {
    every at in 0..@plan.fates.size {
      if rules.dances(old @plan, dancer, at) {
        @plan.fates[at] is :unfilled and result.has(at)
      } else {
        @plan.fates[at] == (old @plan).fates[at] and not result.has(at)
      }
    }
  }

  if not @plan.cast.has(dancer) { fail Refusal.already_removed }
  if @plan.cast.size == 1 { fail Refusal.last_role }

  spec before = @plan
  vacated = @plan.passages_of(dancer)
  @plan.fates = List.filled_by(@plan.fates.size, at => {
    if @plan.dancer_of(at) == dancer { Fate.unfilled } else { @plan.fates[at] }
  })

  @plan.cast.retain(other => other != dancer)
  prove every other: DancerId {
    if other != dancer { rules.suits(@plan, other) }
  } by {
    rules.takes_the_same(before, @plan, other)
  }

  vacated
}

// Puts a dancer's role back in its place in the cast, with all of its own passages.
pub fn Tour.bring_back(edit self, dancer: DancerId) {
  require any role in @plan.piece.script.roles { role.dancer_id == dancer }
  spec before = old @plan
  claim succeeds == not before.cast.has(dancer)
  claim if fails { identical(self, old self) }
  claim if succeeds { has_come_back(before, @plan, dancer) }
  claim if succeeds { harms_nobody(before, @plan, dancer) }
  claim marks_losses(before, @plan)

  if @plan.cast.has(dancer) { fail Refusal.already_in_cast }
  whole = with_role_back(@plan, dancer)
  prove every other: DancerId {
    if other != dancer and rules.dances_the_same(@plan, whole, other) { rules.suits(whole, other) }
  } by {
    rules.takes_the_same(@plan, whole, other)
  }

  // A passage that has gone back may have carried its dancer across to another.
  @plan = fitting.lose_unfit(whole)
}

// The role is put back, and then each of the others keeps the most that fits.
pub spec fn has_come_back(before: Plan, after: Plan, dancer: DancerId) -> Bool {
  any whole: Plan {
    is_put_back(before, whole, dancer) and rules.keeps_what_fits(whole, after)
  }
}

// The role has exactly its own passages, and nobody else has one of them or gains any other. A
// dancer who had none of them loses nothing.
pub spec fn harms_nobody(before: Plan, after: Plan, dancer: DancerId) -> Bool {
  every anyone: DancerId {
    every at in 0..before.fates.size {
      is_own = before.piece.slots[at].dancer_id == dancer
      (had, has) = (rules.dances(before, anyone, at), rules.dances(after, anyone, at))
      if anyone == dancer {
        has == is_own
      } else if has {
        had and not is_own
      } else {
        not had or any given_back in 0..before.fates.size {
          before.piece.slots[given_back].dancer_id == dancer
            and rules.dances(before, anyone, given_back)
        }
      }
    }
  }
}

fn with_role_back(plan: Plan, dancer: DancerId) -> Plan {
  claim is_put_back(plan, result, dancer)

  cast = plan.piece.cast().filter(other => other == dancer or plan.cast.has(other))
  fates = List.filled_by(plan.fates.size, at => {
    if plan.piece.slots[at].dancer_id == dancer { Fate.kept } else { plan.fates[at] }
  })

  Plan { ..copy plan, cast, fates }
}

// The only changes are that the role is in the cast, which is in the piece's order, and that it has
// its own passages.
pub spec fn is_put_back(before: Plan, after: Plan, dancer: DancerId) -> Bool {
  in_order = before.piece.script.roles.map(role => role.dancer_id)
  identical(after.piece, before.piece)
    and identical(after.abilities, before.abilities)
    and after.cast == in_order.filter(other => other == dancer or before.cast.has(other))
    and every at in 0..before.fates.size {
      after.fates[at]
        == if before.piece.slots[at].dancer_id == dancer { Fate.kept } else { before.fates[at] }
    }
}

// Offers unfilled passages to the cast, until nobody can take any that's left. This doesn't search
// for the arrangement that fills the most.
pub fn Tour.offer(edit self, wanted: [Size]) {
  require every at in wanted { at < @plan.fates.size }
  claim identical(@plan, Plan { ..old @plan, fates: @plan.fates })
  claim fills_only(wanted, (old @plan).fates, @plan.fates)
  claim every at in wanted { rules.is_filled_if_possible(@plan, at) }

  // Those with the fewest takers go first, so that an easy passage doesn't use up a rare dancer.
  // Then the longer does, so that a walk-on doesn't rule out a solo.
  var queue =
    wanted.map(at => (@plan.takers(at, @plan.cast).size, -@plan.passage(at).seconds(), at))
  queue.sort()

  // A passage can carry its dancer to the side of one that they couldn't reach, so go round again.
  // That can take hundreds of rounds, so each asks only those who were given a passage in the last.
  // Nothing has changed for the others.
  in_order = queue.map(((_, _, at)) => at)
  var asked = copy @plan.cast
  while not asked.is_empty() { asked = @fill_round(in_order, asked) }
}

// Nobody else could take any of the wanted passages that are still unfilled.
spec fn has_all_takers(dancers: [DancerId], plan: Plan, wanted: [Size]) -> Bool {
  every at in wanted {
    every dancer: DancerId {
      if rules.can_take(plan, dancer, at) and plan.fates[at] is :unfilled { dancers.has(dancer) }
    }
  }
}

// Returns those who were given a passage, in the order that they're asked.
fn Tour.fill_round(edit self, wanted: [Size], asked: [DancerId]) -> List<DancerId> {
  require every at in wanted { at < @plan.fates.size }
  proved require has_all_takers(asked, @plan, wanted)
  claim identical(@plan, Plan { ..old @plan, fates: @plan.fates })
  claim fills_only(wanted, (old @plan).fates, @plan.fates)
  claim has_all_takers(result, @plan, wanted)

  var given = Set<DancerId>()
  for done, at in wanted {
    invariant has_all_takers(asked, @plan, wanted)
    invariant every i in 0..done {
      every dancer: DancerId {
        if rules.can_take(@plan, dancer, wanted[i]) and @plan.fates[wanted[i]] is :unfilled {
          given.has(dancer)
        }
      }
    }

    if @fill(at, asked) is some(dancer) { _ = given.add(dancer) }
  }

  asked.filter(dancer => given.has(dancer))
}

// Gives an unfilled passage to whichever of its takers has the least time on stage, and returns
// them.
fn Tour.fill(edit self, at: Size, asked: [DancerId]) -> DancerId? {
  require at < @plan.fates.size
  spec before = old @plan
  claim identical(@plan, Plan { ..before, fates: @plan.fates })
  claim fills_only([at], before.fates, @plan.fates)
  claim if result is some(dancer) { asked.has(dancer) }
  claim @plan.fates[at] is not :unfilled
    or every dancer in asked { not rules.can_take(@plan, dancer, at) }

  // It makes no difference to what anyone else can take.
  claim every other: DancerId {
    every i in 0..before.fates.size {
      result == other or rules.can_take(@plan, other, i) == rules.can_take(before, other, i)
    }
  }

  if @plan.fates[at] is not :unfilled { return none }
  dancer = try @plan.takers(at, asked).min_by(taker => @plan.stage_seconds(taker))
  @plan.fates[at] = :reassigned(dancer)

  // The prover finds this by itself only after a long search.
  proof rules.taking_keeps_sound(before, @plan, dancer, at)
  prove every other: DancerId {
    every i in 0..before.fates.size {
      dancer == other or rules.can_take(@plan, other, i) == rules.can_take(before, other, i)
    }
  } by {
    if dancer != other { rules.takes_the_same(before, @plan, other) }
  }

  dancer
}

// The only changes are that some wanted passages went from unfilled to reassigned.
pub spec fn fills_only(wanted: [Size], before: [Fate], after: [Fate]) -> Bool {
  after.size == before.size and every at in 0..before.size {
    after[at] == before[at]
      or (wanted.has(at) and before[at] is :unfilled and after[at] is :reassigned(_))
  }
}

// Gives the passages the fates that a director has chosen. They're judged together, so two dancers
// can swap. Even a cut can be refused, if that passage carried its dancer across to another.
pub fn Tour.revise(edit self, fates: [Fate]) {
  require fates.size == @plan.fates.size
  claim succeeds == rules.is_sound(Plan { ..old @plan, fates })
  claim identical(@plan, if succeeds { Plan { ..old @plan, fates } } else { old @plan })

  for at, fate in fates {
    if (fate is :kept) != (@plan.fates[at] is :kept) { fail Refusal.role_not_removed(at) }
  }

  proposal = Plan { ..copy @plan, fates }
  if proposal.first_conflict(@plan.fates) is some(conflict) { fail Refusal.conflict(conflict) }
  @plan = proposal
}
