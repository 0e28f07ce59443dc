// What a director is shown of a touring copy.
import json { Json }
import ./name { Name, Skill }
import ./piece { DancerId, Seconds }
import ./plan { Fate, Obstacle, Plan }
import ./sheets { Rehearsal, Sheet }

pub data Report {
  removed_roles: List<Name>,
  running_sheets: List<Sheet>,
  reassigned: List<Reassigned>,
  cut: List<Cut>,
  unfilled: List<Unfilled>,
  rehearsals: List<Rehearsal>,
}

pub Report is Json

pub data Reassigned { passage: Name, from_role: Name, to_role: Name }
pub data Cut { passage: Name, from_role: Name }

pub data Unfilled {
  passage: Name,
  from_role: Name,
  start: Seconds,
  end: Seconds,
  candidates: List<Candidate>,
}

// Whether a remaining role could take a passage now. If not, the other fields say why.
pub data Candidate {
  role: Name,
  can_take: Bool,
  obstacle: Text? = none,
  skill: Skill? = none,
  other_passage: Name? = none,
}

pub fn Report.of(plan: Plan) -> Report {
  // No passage of a removed role goes unmentioned.
  claim every at in 0..plan.fates.size {
    name = plan.piece.slots[at].passage.name
    match plan.fates[at] {
      :kept => true
      :reassigned(_) => result.reassigned.any(listed => listed.passage == name)
      :cut => result.cut.any(listed => listed.passage == name)
      :unfilled => result.unfilled.any(listed => listed.passage == name)
    }
  }

  // Nor is anything else listed.
  claim result.reassigned.size == plan.fates.count(fate => fate is :reassigned(_))
  claim result.cut.size == plan.fates.count(fate => fate is :cut)
  claim result.unfilled.size == plan.fates.count(fate => fate is :unfilled)

  var reassigned = List<Reassigned>(), cut = List<Cut>(), unfilled = List<Unfilled>()
  for at, fate in plan.fates {
    (passage, from_role) = (plan.passage(at).name, plan.piece.slots[at].role)
    match fate {
      :kept => {}
      :reassigned(dancer) =>
        reassigned.push(Reassigned { passage, from_role, to_role: plan.piece.role_of(dancer) })
      :cut => cut.push(Cut { passage, from_role })
      :unfilled => unfilled.push(Unfilled.of(plan, at))
    }
  }

  removed = plan.piece.script.roles.filter(role => not plan.cast.has(role.dancer_id))
  Report {
    removed_roles: removed.map(role => role.name),
    running_sheets: plan.cast.map(dancer => sheets.running_sheet(plan, dancer)),
    reassigned,
    cut,
    unfilled,
    rehearsals: sheets.rehearsals(plan),
  }
}

fn Unfilled.of(plan: Plan, at: Size) -> Unfilled {
  slot = plan.piece.slots[at]
  Unfilled {
    passage: slot.passage.name,
    from_role: slot.role,
    start: slot.passage.start,
    end: slot.passage.end,
    candidates: plan.cast.map(
      dancer => Candidate.of(plan.piece.role_of(dancer), plan.obstacle(at, dancer))
    ),
  }
}

fn Candidate.of(role: Name, found: Obstacle?) -> Candidate {
  obstacle = found else return Candidate { role, can_take: true }
  Candidate {
    role,
    can_take: false,
    obstacle: obstacle.code(),
    skill: obstacle.skill(),
    other_passage: obstacle.other_passage(),
  }
}
