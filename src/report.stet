// What a director is shown of a touring copy.
part proofs/report

import format { Flat }
import json { Json }
import ./name { Name }
import ./piece { DancerId, Passage, Role, Seconds, plays }
import ./plan { Details, Fate, Obstacle, Plan }
import ./rules
import ./sheets { Rehearsal, Sheet }
import ./tour { Tour }
import ./warnings { Warning }

pub data Report {
  removed_roles: List<Name>,
  running_sheets: List<Sheet>,
  reassigned: List<Reassigned>,
  cut: List<Cut>,
  unfilled: List<Unfilled>,
  rehearsals: List<Rehearsal>,
  warnings: List<Warning>,
}

pub Report is Json

pub data Reassigned { passage: Name, from_role: Name, to_role: Name }
pub data Cut { passage: Name, from_role: Name }

pub data Unfilled {
  passage: Name,
  from_role: Name,
  start: Seconds,
  end: Seconds,
  lost_by: Name?,  // The role whose dancer had it until they restated, or a role came back.
  candidates: List<Candidate>,
}

// Whether a remaining role could take a passage now. If not, the other fields say why.
pub data Candidate {
  role: Name,
  can_take: Bool,
  obstacle: Literal? = none,
  details: Flat<Details> = Flat(Details {}),
}

pub fn Report.of(tour: Tour) -> Report {
  // Nothing that the director wrote is lost.
  claim every role in tour.plan.piece.script.roles {
    every passage in role.passages { accounts_for(result, role, passage) }
  }

  // Each role has one running sheet, unless it's listed as removed.
  claim every role in tour.plan.piece.script.roles {
    result.running_sheets.count(sheet => sheet.role == role.name)
      == if result.removed_roles.has(role.name) { 0 } else { 1 }
  }

  // No passage of a removed role goes unmentioned.
  claim lists_fates(result, tour.plan)

  // Nor is anything else listed.
  claim result.reassigned.size == tour.plan.fates.count(fate => fate is :reassigned(_))
  claim result.cut.size == tour.plan.fates.count(fate => fate is :cut)
  claim result.unfilled.size == tour.plan.fates.count(fate => fate is :unfilled | :lost(_))

  claim lists_roles(result, tour.plan)
  claim sheets.lists_rehearsals(result.rehearsals, tour.plan, none)
  claim warnings.warns_of_misfits(result.warnings, tour.plan)

  plan = tour.plan
  var reassigned = List<Reassigned>(), cut = List<Cut>(), unfilled = List<Unfilled>()
  for at, fate in plan.fates {
    (passage, from_role) = (plan.passage(at).name, plan.piece.slots[at].role)
    match fate {
      :kept => {}
      :reassigned(dancer) =>
        reassigned.push(Reassigned { passage, from_role, to_role: plan.piece.role_of(dancer) })
      :cut => cut.push(Cut { passage, from_role })
      :unfilled | :lost(_) => unfilled.push(Unfilled.of(plan, at))
    }
  }

  removed = plan.piece.script.roles.filter(role => not plan.cast.has(role.dancer_id))
  report = Report {
    removed_roles: removed.map(role => role.name),
    running_sheets: plan.cast.map(dancer => sheets.running_sheet(plan, dancer)),
    reassigned,
    cut,
    unfilled,
    rehearsals: sheets.rehearsals(plan),
    warnings: warnings.of_cast(tour),
  }

  proof agrees_with_script(report, tour)
  report
}

fn Unfilled.of(plan: Plan, at: Size) -> Unfilled {
  proved require rules.has_no_overlaps(plan)
  claim tells_unfilled(result, plan, at)

  slot = plan.piece.slots[at]
  Unfilled {
    passage: slot.passage.name,
    from_role: slot.role,
    start: slot.passage.start,
    end: slot.passage.end,
    lost_by: if plan.fates[at] is :lost(dancer) { plan.piece.role_of(dancer) } else { none },
    candidates: plan.cast.map(
      dancer => Candidate.of(plan.piece.role_of(dancer), plan.obstacle(at, dancer))
    ),
  }
}

fn Candidate.of(role: Name, found: Obstacle?) -> Candidate {
  obstacle = found else return Candidate { role, can_take: true }
  Candidate { role, can_take: false, obstacle: obstacle.code(), details: Flat(obstacle.details()) }
}

// ## What the claims mean

// If its role stays, it's on that role's sheet. Otherwise it's listed as cut, or as unfilled, or as
// reassigned to a role whose sheet has it.
pub spec fn accounts_for(report: Report, role: Role, passage: Passage) -> Bool {
  if not report.removed_roles.has(role.name) { return is_on_sheet(report, role.name, passage) }
  report.cut.any(listed => listed.passage == passage.name and listed.from_role == role.name)
    or report.unfilled.any(
      listed => listed.passage == passage.name and listed.from_role == role.name
    )
    or any listed in report.reassigned {
      listed.passage == passage.name
        and listed.from_role == role.name
        and is_on_sheet(report, listed.to_role, passage)
    }
}

pub spec fn is_on_sheet(report: Report, role: Str, passage: Passage) -> Bool {
  any sheet in report.running_sheets {
    sheet.role == role and any cue in sheet.cues {
      cue.passage == passage.name and cue.start == passage.start and cue.end == passage.end
    }
  }
}

pub spec fn lists_roles(report: Report, plan: Plan) -> Bool {
  removed = plan.piece.script.roles.filter(role => not plan.cast.has(role.dancer_id))
  report.removed_roles == removed.map(role => role.name)
    and report.running_sheets.size == plan.cast.size
    and every i in 0..plan.cast.size {
      sheets.is_sheet_of(report.running_sheets[i], plan, plan.cast[i])
    }
}

pub spec fn lists_fates(report: Report, plan: Plan) -> Bool {
  every at in 0..plan.fates.size {
    match plan.fates[at] {
      :kept => true
      :reassigned(_) => any listed in report.reassigned { tells_reassigned(listed, plan, at) }
      :cut => any listed in report.cut { tells_cut(listed, plan, at) }
      :unfilled | :lost(_) => any listed in report.unfilled { tells_unfilled(listed, plan, at) }
    }
  }
}

pub spec fn tells_reassigned(listed: Reassigned, plan: Plan, at: Int) -> Bool {
  0 <= at < plan.fates.size
    and listed.passage == plan.piece.slots[at].passage.name
    and listed.from_role == plan.piece.slots[at].role
    and plan.fates[at] is :reassigned(dancer)
    and plays(plan.piece, dancer, listed.to_role)
}

pub spec fn tells_cut(listed: Cut, plan: Plan, at: Int) -> Bool {
  0 <= at < plan.fates.size
    and listed.passage == plan.piece.slots[at].passage.name
    and listed.from_role == plan.piece.slots[at].role
}

pub spec fn tells_unfilled(listed: Unfilled, plan: Plan, at: Int) -> Bool {
  0 <= at < plan.fates.size
    and listed.passage == plan.piece.slots[at].passage.name
    and listed.from_role == plan.piece.slots[at].role
    and listed.start == plan.piece.slots[at].passage.start
    and listed.end == plan.piece.slots[at].passage.end
    and match plan.fates[at] {
      :lost(dancer) => listed.lost_by is some(role) and plays(plan.piece, dancer, role)
      else => listed.lost_by is none
    }
    and listed.candidates.size == plan.cast.size
    and every i in 0..plan.cast.size {
      plays(plan.piece, plan.cast[i], listed.candidates[i].role)
        and listed.candidates[i].can_take == rules.can_take(plan, plan.cast[i], at)
    }
}
