// What a director is told when a remaining role's own passages don't fit its dancer.
import format { Flat }
import ./name { Name }
import ./piece { DancerId }
import ./plan { Details, Obstacle, Plan }
import ./rules
import ./tour { Tour }

pub data Warning {
  role: Name,
  obstacle: Text,
  passage: Name? = none,
  details: Flat<Details> = Flat(Details {}),
}

pub fn of_cast(tour: Tour) -> List<Warning> {
  claim warns_of_misfits(result, tour.plan)

  var found = List<Warning>()
  for done, dancer in tour.plan.cast {
    invariant every role in tour.plan.piece.script.roles {
      found.any(warning => warning.role == role.name)
        == (tour.plan.cast[..done].has(role.dancer_id) and not fits(tour.plan, role.dancer_id))
    }

    found.append(of_dancer(tour.plan, dancer))
  }

  found
}

fn of_dancer(plan: Plan, dancer: DancerId) -> List<Warning> {
  proved require rules.is_sound(plan) and plan.cast.has(dancer)
  claim result.is_empty() == fits(plan, dancer)
  claim every warning in result { piece.plays(plan.piece, dancer, warning.role) }

  role = plan.piece.role_of(dancer)
  stated = plan.abilities.get(dancer) else return [Warning.of(role, :nothing_stated)]
  var found = List<Warning>()
  for at, slot in plan.piece.slots {
    invariant found.is_empty() == every i in 0..at { is_unwarned(plan, dancer, i) }

    if slot.dancer_id != dancer { continue }
    name = slot.passage.name
    if plan.personal_obstacle(at, dancer) is some(obstacle) {
      found.push(Warning.of(role, obstacle, name))
    }

    // What they took over always fits, so a passage that's too close is their own as well.
    if plan.obstacle_before(at, dancer) is some(obstacle) {
      found.push(Warning.of(role, obstacle, name))
    }
  }

  // Nobody who is over their limit has taken anything over, so these seconds are all their own.
  if stated.max_stage_seconds is some(limit) and plan.stage_seconds(dancer) > limit {
    found.push(Warning.of(role, :over_limit(plan.stage_seconds(dancer) - limit)))
  }

  found
}

fn Warning.of(role: Name, obstacle: Obstacle, passage: Name? = none) -> Warning {
  Warning { role, obstacle: obstacle.code(), passage, details: Flat(obstacle.details()) }
}

// ## What the claims mean

// A role has a warning exactly when it remains, and doesn't fit its dancer.
pub spec fn warns_of_misfits(listed: [Warning], plan: Plan) -> Bool {
  every role in plan.piece.script.roles {
    listed.any(warning => warning.role == role.name)
      == (plan.cast.has(role.dancer_id) and not fits(plan, role.dancer_id))
  }
}

// The dancer has stated their abilities, and could be given each of their passages, even their own.
pub spec fn fits(plan: Plan, dancer: DancerId) -> Bool {
  plan.abilities.has(dancer) and every at in 0..plan.fates.size {
    if rules.dances(plan, dancer, at) { rules.can_take(plan, dancer, at) }
  }
}

// If it's their own, they have its skills and can get to it in time.
spec fn is_unwarned(plan: Plan, dancer: DancerId, at: Int) -> Bool {
  if not (rules.dances(plan, dancer, at) and plan.fates[at] is :kept) { return true }
  rules.has_skills(plan, dancer, at) and every other in 0..plan.fates.size {
    if rules.dances(plan, dancer, other) { not rules.is_rushed(plan, dancer, other, at) }
  }
}
