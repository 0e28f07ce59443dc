// Bringing a removed role back.
part of tour

// Puts a role back in its place in the cast, with all of its own passages.
pub fn Tour.bring_back(edit self, role: Name) {
  spec before = old @plan
  claim succeeds == any made in before.piece.script.roles {
    made.name == role and not before.cast.has(made.dancer_id)
  }

  claim if fails { identical(self, old self) }
  claim marks_losses(before, @plan)
  claim every dancer: DancerId {
    if succeeds and plays(before.piece, dancer, role) {
      has_come_back(before, @plan, dancer) and harms_nobody(before, @plan, dancer)
    }
  }

  returning = dancer_in(@plan, role)
  if @plan.cast.has(returning) { fail Refusal.already_in_cast }
  whole = with_role_back(@plan, returning)
  prove every other: DancerId {
    if other != returning and rules.dances_the_same(@plan, whole, other) {
      rules.suits(whole, other)
    }
  } by {
    rules.takes_the_same(@plan, whole, other)
  }

  // A passage that has gone back may have carried its dancer across to another.
  @plan = fitting.lose_unfit(whole)
}

fn with_role_back(plan: Plan, dancer: DancerId) -> Plan {
  claim is_put_back(plan, result, dancer)

  cast = plan.piece.cast().filter(other => other == dancer or plan.cast.has(other))
  fates = List.filled_by(plan.fates.size, at => {
    if plan.piece.slots[at].dancer_id == dancer { Fate.kept } else { plan.fates[at] }
  })

  Plan { ..copy plan, cast, fates }
}

// ## What the claims mean

// The role is put back, and then each of the others keeps the most that fits.
spec fn has_come_back(before: Plan, after: Plan, dancer: DancerId) -> Bool {
  any whole: Plan {
    is_put_back(before, whole, dancer) and rules.keeps_what_fits(whole, after)
  }
}

// The role has exactly its own passages, and nobody else has one of them or gains any other. A
// dancer who had none of them loses nothing.
spec fn harms_nobody(before: Plan, after: Plan, dancer: DancerId) -> Bool {
  every anyone: DancerId {
    every at in 0..before.fates.size {
      is_own = before.piece.slots[at].dancer_id == dancer
      (had, has) = (rules.dances(before, anyone, at), rules.dances(after, anyone, at))
      if anyone == dancer {
        has == is_own
      } else if has {
        had and not is_own
      } else {
        not had or any given_back in 0..before.fates.size {
          before.piece.slots[given_back].dancer_id == dancer
            and rules.dances(before, anyone, given_back)
        }
      }
    }
  }
}

// The only changes are that the role is in the cast, which is in the piece's order, and that it has
// its own passages.
spec fn is_put_back(before: Plan, after: Plan, dancer: DancerId) -> Bool {
  in_order = before.piece.script.roles.map(role => role.dancer_id)
  identical(after.piece, before.piece)
    and identical(after.abilities, before.abilities)
    and after.cast == in_order.filter(other => other == dancer or before.cast.has(other))
    and every at in 0..before.fates.size {
      after.fates[at]
        == if before.piece.slots[at].dancer_id == dancer { Fate.kept } else { before.fates[at] }
    }
}

// A passage that has left a dancer's sheet is marked as lost by them, unless its own role has it.
spec fn marks_losses(before: Plan, after: Plan) -> Bool {
  after.fates.size == before.fates.size and every dancer: DancerId {
    every at in 0..before.fates.size {
      if rules.dances(before, dancer, at) and not rules.dances(after, dancer, at) {
        after.fates[at] == :lost(dancer) or after.fates[at] is :kept
      }
    }
  }
}
