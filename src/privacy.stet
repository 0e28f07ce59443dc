// What a dancer's sheet can give away of what other dancers state. Nothing calls this code.
part proofs/privacy

import error
import ./piece { DancerId, are_partners }
import ./plan { Abilities, Plan }
import ./rules
import ./sheets { OwnSheet }
import ./tour { Tour }

type Outcome = replied(OwnSheet) | refused(error.Error)

fn outcome_for(plan: Plan, viewer: DancerId) -> Outcome {
  :replied(sheets.own_sheet(plan, viewer) catch refusal { return :refused(refusal) })
}

// Once it's settled who dances what, the reply doesn't depend on anyone's abilities.
pub fn reply_ignores_abilities(
  plan: Plan,
  viewer: DancerId,
  restated: Map<DancerId, Abilities>,
) -> ProofOnly<Bool> fails nothing {
  claim result

  other = Plan { ..copy plan, abilities: restated }
  (one, two) = (outcome_for(plan, viewer), outcome_for(other, viewer))
  proof_only(identical(one, two))
}

// Loads a saved copy twice: as it is, and with anything else that the other dancers might state.
// The viewer gets the same reply, unless a partner of theirs loses that passage in just one load.
pub fn restating_shows_only_in_partners(
  saved: Plan,
  viewer: DancerId,
  restated: Map<DancerId, Abilities>,
) -> ProofOnly<Bool> fails nothing {
  claim result

  if restated.get(viewer) != saved.abilities.get(viewer) { return proof_only(true) }
  other = Plan { ..copy saved, abilities: restated }
  (before, after) = (Tour.resume(saved).plan, Tour.resume(other).plan)
  (one, two) = (outcome_for(before, viewer), outcome_for(after, viewer))
  proof same_passages(saved, other, before, after, viewer)
  prove if has_same_partners(before, after, viewer) { identical(one, two) } by {
    same_handout(
      before,
      after,
      viewer,
      sheets.handout(before, viewer),
      sheets.handout(after, viewer),
    )
  }

  proof_only(identical(one, two) or not has_same_partners(before, after, viewer))
}

// Each passage that's partnered with one of the viewer's has the same fate in both.
pub spec fn has_same_partners(before: Plan, after: Plan, viewer: DancerId) -> Bool {
  before.fates.size == after.fates.size and every own in 0..before.fates.size {
    every at in 0..before.fates.size {
      if rules.dances(before, viewer, own) and are_partners(before.piece, own, at) {
        before.fates[at] == after.fates[at]
      }
    }
  }
}
