// What the dancers are handed: a running sheet each, and the partnerships to rehearse.
import json { Json }
import ./name { Name, Skill }
import ./piece { DancerId, Seconds, Side }
import ./plan { Fate, Plan }
import ./rules

// A passage, and the role that now dances it. There's none if it's cut or unfilled.
pub data Partner { passage: Name, role: Name? }

pub data Cue {
  passage: Name,
  start: Seconds,
  end: Seconds,
  entry: Side,
  exit: Side,
  skills: List<Skill>,
  partners: List<Partner>,
  taken_from: Name?,  // The removed role that it was made for.
}

pub data Sheet { role: Name, dancer_id: DancerId, cues: List<Cue> }
pub Sheet is Json

pub type Reason = new_pairing | partner_missing

pub data Rehearsal { reason: Reason, between: List<Partner> }
pub Rehearsal is Json

pub fn running_sheet(plan: Plan, dancer: DancerId) -> Sheet {
  // It has all that the dancer dances, and nothing else.
  claim every at in 0..plan.fates.size {
    if rules.dances(plan, dancer, at) {
      any cue in result.cues { shows(cue, plan, at) }
    }
  }

  claim every cue in result.cues {
    any at in 0..plan.fates.size { rules.dances(plan, dancer, at) and shows(cue, plan, at) }
  }

  cues = plan.passages_of(dancer).map(at => cue_for(plan, at))
  Sheet { role: plan.piece.role_of(dancer), dancer_id: dancer, cues }
}

pub spec fn shows(cue: Cue, plan: Plan, at: Int) -> Bool {
  if not (0 <= at < plan.fates.size) { return false }
  made = plan.piece.slots[at].passage
  cue.passage == made.name
    and cue.start == made.start
    and cue.end == made.end
    and cue.entry == made.entry
    and cue.exit == made.exit
}

fn cue_for(plan: Plan, at: Size) -> Cue {
  claim shows(result, plan, at)

  slot = plan.piece.slots[at]
  Cue {
    passage: slot.passage.name,
    start: slot.passage.start,
    end: slot.passage.end,
    entry: slot.passage.entry,
    exit: slot.passage.exit,
    skills: slot.passage.skills,
    partners: plan.piece.partners_of(at).map(other => partner(plan, other)),
    taken_from: if plan.fates[at] is :kept { none } else { slot.role },
  }
}

fn partner(plan: Plan, at: Size) -> Partner {
  role = plan.dancer_of(at).map(dancer => plan.piece.role_of(dancer))
  Partner { passage: plan.passage(at).name, role }
}

// Each partnership that isn't as it was made, in order of time.
pub fn rehearsals(plan: Plan) -> List<Rehearsal> {
  var found = List<Rehearsal>()
  for at in 0..plan.fates.size {
    for other in plan.piece.partners_of(at) {
      if at < other and reason_to_rehearse(plan.fates[at], plan.fates[other]) is some(reason) {
        found.push(Rehearsal { reason, between: [partner(plan, at), partner(plan, other)] })
      }
    }
  }

  found
}

table reason_to_rehearse(one: Fate, other: Fate) -> Reason? {
  :kept             | :kept             => none
  :cut or :unfilled | :cut or :unfilled => none
  :cut or :unfilled | _                 => :partner_missing
  _                 | :cut or :unfilled => :partner_missing
  _                 | _                 => :new_pairing
}
