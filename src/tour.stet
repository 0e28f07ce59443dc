// A touring copy of a piece. Every Tour keeps the rules, however it was made or changed. Each
// kind of change that a director makes has a part, and a dancer's restating is below.
part tour/decisions, tour/removals, tour/returns

import json { Json }
import ./name { Name }
import ./piece { DancerId, Piece, plays }
import ./plan { Abilities, Conflict, Fate, Plan }
import ./rules
import ./sheets
import ./fitting

pub type Tour { pub readonly plan: Plan }
  claim rules.is_sound(@plan)
  claim rules.is_cast_of(@plan.cast, @plan.piece)

// Why a change wasn't made. A Size is a passage's position.
pub type Refusal =
  | unknown_role(Name)
  | unknown_passage(Name)
  | repeated_passage(Name)
  | already_removed
  | already_in_cast
  | last_role
  | role_not_removed(Size)
  | conflict(Conflict)

// The harms that no touring copy does.
pub proof fn nobody_is_harmed(tour: Tour, dancer: DancerId, a: Size, b: Size) {
  require rules.dances(tour.plan, dancer, a) and rules.dances(tour.plan, dancer, b)

  spec (first, second) = (tour.plan.piece.slots[a].passage, tour.plan.piece.slots[b].passage)

  // Nobody is in two places at once, or is their own partner, or dances after they were removed.
  claim a == b or first.end <= second.start or second.end <= first.start
  claim not first.partners.has(second.name)
  claim tour.plan.cast.has(dancer)
}

// Nor does it tire a dancer. All else that they dance is at least their rest away from a passage
// that they took over, and the lengths of their passages add up to no more than their limit.
pub proof fn nobody_is_worn_out(tour: Tour, dancer: DancerId, taken: Size, other: Size) {
  require taken < tour.plan.fates.size, tour.plan.fates[taken] == :reassigned(dancer)
  require rules.dances(tour.plan, dancer, other)

  spec (plan, slots) = (tour.plan, tour.plan.piece.slots)
  spec (a, b) = (slots[taken].passage, slots[other].passage)
  claim if other != taken and plan.abilities.get(dancer)?.rest_seconds is some(rest) {
    a.end + rest <= b.start or b.end + rest <= a.start
  }

  claim if plan.abilities.get(dancer)?.max_stage_seconds is some(limit) {
    if sheets.running_sheet(plan, dancer) returns sheet { sheet.stage_seconds <= limit }
  }

  prove rules.can_take(plan, dancer, taken)
  if plan.abilities.get(dancer)?.rest_seconds is some(rest) {
    rules.rest_is_from_all(plan, dancer, taken, other, rest)
  }
}

// A copy for the full cast.
pub fn Tour.new(take piece: Piece, take abilities: Map<DancerId, Abilities>) -> Tour {
  claim result.plan.piece == old piece and every fate in result.plan.fates { fate is :kept }
  claim every role in result.plan.piece.script.roles { result.plan.cast.has(role.dancer_id) }

  cast = piece.cast()
  fates = List.filled(piece.slots.size, Fate.kept)
  Tour { plan: Plan { piece, cast, abilities, fates } }
}

// Takes up a plan that was saved earlier, with the abilities that its dancers state now. Whatever
// they can no longer dance is lost. Restating saves its losses, so a load only finds some in a copy
// that an earlier build left.
pub fn Tour.resume(saved: Plan) -> Tour {
  require not saved.cast.is_empty() and every dancer in saved.cast {
    saved.cast.count(other => other == dancer) == 1
      and any role in saved.piece.script.roles { role.dancer_id == dancer }
  }

  require every at in 0..saved.fates.size {
    (saved.fates[at] is :kept) == saved.cast.has(saved.piece.slots[at].dancer_id)
  }

  claim rules.keeps_what_fits(saved, result.plan)
  claim if rules.is_sound(saved) { result.plan.fates == saved.fates }

  Tour { plan: fitting.lose_unfit(saved) }
}

// Judges what a dancer now states against their sheet as it stands. Returns the passages that they
// lose, in order of time.
pub fn Tour.restate(edit self, dancer: DancerId, stated: Abilities) -> List<Size> {
  spec before = old @plan
  claim @plan.abilities.get(dancer) == stated
  claim every other: DancerId {
    other == dancer or @plan.abilities.get(other) == before.abilities.get(other)
  }

  claim rules.keeps_what_fits(Plan { ..before, abilities: @plan.abilities }, @plan)

  // Nobody else's sheet changes.
  claim every at in 0..before.fates.size {
    @plan.fates[at] == before.fates[at] or before.fates[at] == :reassigned(dancer)
  }

  claim result
    == range_list(0, before.fates.size)
      .filter(at => rules.dances(before, dancer, at))
      .filter(at => not rules.dances(@plan, dancer, at))

  had = @plan.passages_of(dancer)
  var restated = copy @plan
  restated.abilities[dancer] = stated
  prove every other: DancerId {
    if other != dancer { rules.suits(restated, other) }
  } by {
    rules.takes_the_same(@plan, restated, other)
  }

  @plan = fitting.lose_unfit(restated)
  had.filter(at => @plan.dancer_of(at) != dancer)
}

fn dancer_in(plan: Plan, role: Name) -> DancerId {
  claim every dancer: DancerId {
    plays(plan.piece, dancer, role) == (succeeds and result == dancer)
  }

  found = plan.piece.role_named(role) else fail Refusal.unknown_role(role)
  found.dancer_id
}
