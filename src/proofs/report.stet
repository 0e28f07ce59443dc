// From what a report says of a copy's slots and dancers, to what it says of the script.
part of report

proof fn removed_unless_cast(report: Report, plan: Plan, role: Role) {
  require lists_roles(report, plan), plan.piece.script.roles.has(role)
  claim report.removed_roles.has(role.name) == not plan.cast.has(role.dancer_id)
}

proof fn sheets_match_cast(listed: [Sheet], cast: [DancerId], role: Role) {
  require listed.size == cast.size
  require every i in 0..cast.size { (listed[i].role == role.name) == (cast[i] == role.dancer_id) }
  claim listed.count(sheet => sheet.role == role.name) == cast.count_of(role.dancer_id)

  if cast.size > 0 {
    sheets_match_cast(listed[..cast.size - 1], cast[..cast.size - 1], role)
  }
}

proof fn has_one_sheet(report: Report, tour: Tour, role: Role) {
  require lists_roles(report, tour.plan), tour.plan.piece.script.roles.has(role)
  claim report.running_sheets.count(sheet => sheet.role == role.name)
    == if report.removed_roles.has(role.name) { 0 } else { 1 }

  plan = tour.plan

  sheets_match_cast(report.running_sheets, plan.cast, role)
}

proof fn danced_is_on_sheet(report: Report, plan: Plan, dancer: DancerId, name: Str, at: Size) {
  require lists_roles(report, plan), plan.cast.has(dancer), plays(plan.piece, dancer, name)
  require rules.dances(plan, dancer, at)
  claim is_on_sheet(report, name, plan.piece.slots[at].passage)

  danced = range_list(0, plan.fates.size).filter(each_at => rules.dances(plan, dancer, each_at))
  if plan.cast.find(dancer) is some(i) and danced.find(at) is some(j) {
    sheet = report.running_sheets[i]
    prove sheets.is_sheet_of(sheet, plan, dancer)
  }
}

proof fn slot_is_accounted_for(report: Report, tour: Tour, role: Role, passage: Passage, at: Size) {
  require lists_roles(report, tour.plan), lists_fates(report, tour.plan)
  require tour.plan.piece.script.roles.has(role), at < tour.plan.fates.size
  require piece.is_slot_for(tour.plan.piece.slots[at], role, passage)
  claim accounts_for(report, role, passage)

  plan = tour.plan
  removed_unless_cast(report, plan, role)
  match plan.fates[at] {
    :kept => danced_is_on_sheet(report, plan, role.dancer_id, role.name, at)
    :reassigned(dancer) => {
      // The role that it's listed under is that of its dancer, whose sheet has it.
      prove every listed in report.reassigned {
        if tells_reassigned(listed, plan, at) { is_on_sheet(report, listed.to_role, passage) }
      }
    }
    :cut | :unfilled | :lost(_) => {}
  }
}

proof fn passage_is_accounted_for(report: Report, tour: Tour, role: Role, passage: Passage) {
  require lists_roles(report, tour.plan), lists_fates(report, tour.plan)
  require tour.plan.piece.script.roles.has(role), role.passages.has(passage)
  claim accounts_for(report, role, passage)

  slots = tour.plan.piece.slots
  if slots.find_where(slot => piece.is_slot_for(slot, role, passage)) is some(at) {
    slot_is_accounted_for(report, tour, role, passage, at)
  }
}

proof fn agrees_with_script(report: Report, tour: Tour) {
  require lists_roles(report, tour.plan), lists_fates(report, tour.plan)
  claim every role in tour.plan.piece.script.roles {
    every passage in role.passages { accounts_for(report, role, passage) }
  } by {
    passage_is_accounted_for(report, tour, role, passage)
  }

  claim every role in tour.plan.piece.script.roles {
    report.running_sheets.count(sheet => sheet.role == role.name)
      == if report.removed_roles.has(role.name) { 0 } else { 1 }
  } by {
    has_one_sheet(report, tour, role)
  }
}
