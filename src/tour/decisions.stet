// A director's decisions about the passages of removed roles.
part of tour

pub data OfPassage { passage: Name }
pub data ToRole { passage: Name, role: Name }
pub type Decision = reassigned(ToRole) | cut(OfPassage) | unfilled(OfPassage)
pub Decision is Json { tag = :member("outcome") }

// Makes all of the decisions, or none.
pub fn Tour.carry_out(edit self, decisions: [Decision]) {
  spec before = old @plan
  claim identical(@plan, Plan { ..before, fates: @plan.fates })
  claim if succeeds { follows_decisions(@plan.fates, before, decisions) }
  claim if fails { @plan.fates == before.fates }

  // They're only refused for a bad name, or for breaking a rule.
  claim every wanted: List<Fate> {
    if are_well_named(decisions, before) and follows_decisions(wanted, before, decisions) {
      succeeds == rules.is_sound(Plan { ..before, fates: wanted })
    }
  }

  fates = fates_after(@plan, decisions)

  // Decisions can be followed in only one way.
  prove every wanted: List<Fate> {
    if follows_decisions(wanted, before, decisions) { identical(wanted, fates) }
  }

  @revise(fates)
}

// Gives the passages the fates that a director has chosen. They're judged together, so two dancers
// can swap. Even a cut can be refused, if that passage carried its dancer across to another.
pub fn Tour.revise(edit self, fates: [Fate]) {
  require fates.size == @plan.fates.size
  claim succeeds == rules.is_sound(Plan { ..old @plan, fates })
  claim identical(@plan, if succeeds { Plan { ..old @plan, fates } } else { old @plan })

  for at, fate in fates {
    if (fate is :kept) != (@plan.fates[at] is :kept) { fail Refusal.role_not_removed(at) }
  }

  proposal = Plan { ..copy @plan, fates }
  if proposal.first_conflict(@plan.fates) is some(conflict) { fail Refusal.conflict(conflict) }
  @plan = proposal
}

fn fates_after(plan: Plan, decisions: [Decision]) -> List<Fate> {
  claim if are_well_named(decisions, plan) { succeeds }
  claim if succeeds { follows_decisions(result, plan, decisions) }

  var fates = copy plan.fates, decided = Set<Size>()
  for done, decision in decisions {
    invariant follows_decisions(fates, plan, decisions[..done])
    invariant every at in 0..plan.fates.size {
      decided.has(at) == decisions[..done].any(earlier => is_about(earlier, plan, at))
    }

    (passage, fate) = match decision {
      :reassigned(to) => (to.passage, Fate.reassigned(dancer_in(plan, to.role)))
      :cut(of) => (of.passage, Fate.cut)
      :unfilled(of) => (of.passage, Fate.unfilled)
    }

    at = plan.piece.slots.find_where(slot => slot.passage.name == passage)
      else fail Refusal.unknown_passage(passage)
    if not decided.add(at) { fail Refusal.repeated_passage(passage) }

    fates[at] = fate
  }

  fates
}

// ## What the claims mean

spec fn is_about(decision: Decision, plan: Plan, at: Int) -> Bool {
  0 <= at < plan.fates.size
    and plan.piece.slots[at].passage.name == match decision {
      :reassigned(to) => to.passage
      :cut(of) | :unfilled(of) => of.passage
    }
}

// They name only the piece's passages and roles, and no passage twice.
spec fn are_well_named(decisions: [Decision], plan: Plan) -> Bool {
  every i in 0..decisions.size {
    (any at in 0..plan.fates.size { is_about(decisions[i], plan, at) })
      and (every earlier in 0..i {
        every at in 0..plan.fates.size {
          not (is_about(decisions[earlier], plan, at) and is_about(decisions[i], plan, at))
        }
      })
      and match decisions[i] {
        :reassigned(to) => any role in plan.piece.script.roles { role.name == to.role }
        :cut(_) | :unfilled(_) => true
      }
  }
}

// Each passage that's named has the outcome that was asked for, and the rest are as they were.
spec fn follows_decisions(fates: [Fate], plan: Plan, decisions: [Decision]) -> Bool {
  fates.size == plan.fates.size and every at in 0..fates.size {
    (fates[at] == plan.fates[at] or any decision in decisions { is_about(decision, plan, at) })
      and every decision in decisions {
        not is_about(decision, plan, at) or match decision {
          :reassigned(to) => fates[at] is :reassigned(dancer) and plays(plan.piece, dancer, to.role)
          :cut(_) => fates[at] is :cut
          :unfilled(_) => fates[at] is :unfilled
        }
      }
  }
}
