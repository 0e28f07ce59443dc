import format { Flat }
import random
import ./drawn
import ./piece { Script }
import ./plan { Details }
import ./samples { able, full_tour, passage }

test "each passage of a removed role is in one list, and an unfilled one says who could take it" {
  roles: List<List<piece.Passage>> = [
    [passage("a", 0, 10), passage("b", 20, 30), passage("c", 40, 50, skills: ["tilt"])],
    [passage("own", 45, 60)],
    [],
    [],
  ]

  var tour = full_tour(roles, [able(5), able(5, ["tilt"]), able(5), able(5, ["tilt"])])
  _ = tour.remove(1)
  tour.revise([:reassigned(3), :cut, :unfilled, :kept])

  report = Report.of(tour)
  expect report.removed_roles == ["role 1"]
  expect report.running_sheets.map(sheet => sheet.role) == ["role 2", "role 3", "role 4"]
  expect report.reassigned == [Reassigned { passage: "a", from_role: "role 1", to_role: "role 3" }]
  expect report.cut == [Cut { passage: "b", from_role: "role 1" }]
  expect report.unfilled.map(listed => listed.passage) == ["c"]
  (own, tilt) = (Details { other_passage: "own" }, Details { skill: "tilt" })
  expect report.unfilled[0].candidates == [
    Candidate { role: "role 2", can_take: false, obstacle: "busy", details: Flat(own) },
    Candidate { role: "role 3", can_take: false, obstacle: "lacks_skill", details: Flat(tilt) },
    Candidate { role: "role 4", can_take: true },
  ]
}

// ## Reading a report
// These checks have only what a director has: the script, what the dancers state, and the report.

fn written(script: Script, name: Str) -> Passage {
  script.roles.flat_map(role => copy role.passages).first_where(one => one.name == name)
    else panic("the report names a passage that isn't in the script")
}

fn Report.role_dancing(self, name: Str) -> Name? {
  @running_sheets.first_where(sheet => sheet.cues.any(cue => cue.passage == name))?.role
}

fn are_partners(one: Passage, other: Passage) -> Bool {
  one.partners.has(other.name) or other.partners.has(one.name)
}

fn expect_partnership(report: Report, one: Passage, other: Passage) {
  (role, other_role) = (report.role_dancing(one.name), report.role_dancing(other.name))
  cues = report.running_sheets.flat_map(sheet => copy sheet.cues)
  if cues.first_where(cue => cue.passage == one.name) is some(cue) {
    listed = cue.partners.filter(partner => partner.passage == other.name)
    expect listed.map(partner => partner.role)
      == if are_partners(one, other) { [other_role] } else { [] }
  }

  is_moved =
    report.reassigned.any(moved => moved.passage == one.name or moved.passage == other.name)
  rehearsals = report.rehearsals.filter(rehearsal => {
    rehearsal.between.map(side => side.passage).sorted() == [one.name, other.name].sorted()
  })

  reasons = rehearsals.map(rehearsal => rehearsal.reason)
  if not are_partners(one, other) or (role is none and other_role is none) {
    expect reasons.is_empty()
  } else if role is none or other_role is none {
    expect reasons == [:partner_missing]
  } else {
    expect role != other_role and reasons == if is_moved { [:new_pairing] } else { [] }
  }
}

// Whatever is said to stop a dancer is true of them.
fn expect_true_reason(report: Report, plan: Plan, wanted: Passage, candidate: Candidate) {
  sheet = report.running_sheets.first_where(sheet => sheet.role == candidate.role)
    else panic("a candidate has a sheet")
  stated = plan.abilities.get(sheet.dancer_id) else {
    expect candidate == Candidate { role: sheet.role, can_take: false, obstacle: "nothing_stated" }
    return
  }

  expect candidate.can_take == (candidate.obstacle is none)
  obstacle = candidate.obstacle else return
  details = candidate.details.value
  if obstacle == "lacks_skill" {
    expect details.skill is some(skill)
      and wanted.skills.has(skill)
      and not stated.skills.has(skill)
    return
  }

  if obstacle == "over_limit" {
    expect stated.max_stage_seconds is some(limit)
      and details.seconds_over is some(over)
      and over > 0
      and limit + over == sheet.stage_seconds + wanted.end - wanted.start
    return
  }

  other = written(plan.piece.script, details.other_passage else panic("it names a passage"))
  expect report.role_dancing(other.name) == candidate.role
  match obstacle {
    "busy" | "own_partner" => {
      expect other.start < wanted.end and wanted.start < other.end
      expect (obstacle == "own_partner") == are_partners(wanted, other)
    }
    "cannot_cross_from" =>
      expect other.exit != wanted.entry and 0 <= wanted.start - other.end < stated.crossing_seconds
    "cannot_cross_to" =>
      expect wanted.exit != other.entry and 0 <= other.start - wanted.end < stated.crossing_seconds
    "needs_rest" => {
      (first, second) = if other.start < wanted.start { (other, wanted) } else { (wanted, other) }
      crossed = first.end + if first.exit == second.entry { 0 } else { stated.crossing_seconds }
      expect stated.rest_seconds is some(rest) and crossed <= second.start < crossed + rest
    }
    else => panic("README.md lists no such obstacle")
  }
}

// The warnings that a sheet calls for, from the top.
fn warnings_for(sheet: Sheet, abilities: plan.Abilities?) -> List<Warning> {
  role = sheet.role
  stated = abilities else return [Warning { role, obstacle: "nothing_stated" }]
  var expected = List<Warning>(), own_seconds = 0
  for i, cue in sheet.cues {
    if cue.taken_from is not none { continue }
    own_seconds += cue.end - cue.start
    if cue.skills.first_where(skill => not stated.skills.has(skill)) is some(skill) {
      details = Flat(Details { skill })
      expected.push(Warning { role, obstacle: "lacks_skill", passage: cue.passage, details })
    }

    last = sheet.cues.get(i - 1) else continue
    crossed = last.end + if last.exit == cue.entry { 0 } else { stated.crossing_seconds }
    if last.taken_from is none and cue.start < crossed + (stated.rest_seconds else 0) {
      obstacle = if cue.start < crossed { "cannot_cross_from" } else { "needs_rest" }
      details = Flat(Details { other_passage: last.passage })
      expected.push(Warning { role, obstacle, passage: cue.passage, details })
    }
  }

  if stated.max_stage_seconds is some(limit) and own_seconds > limit {
    details = Flat(Details { seconds_over: own_seconds - limit })
    expected.push(Warning { role, obstacle: "over_limit", details })
  }

  expected
}

test "a passage that carries a dancer between two of their own ends the warning about those" {
  own = [passage("first", 0, 10), passage("last", 20, 30, :right)]
  var tour =
    full_tour([[passage("across", 12, 18, :left, :right)], own], [able(0), able(60, rest: 2)])
  expect Report.of(tour).warnings.map(warning => warning.obstacle) == ["cannot_cross_from"]
  tour.offer(tour.remove(1))
  expect Report.of(tour).warnings.is_empty()
}

test "a report's partners, rehearsals, reasons and warnings agree with its sheets and the script" (
  seed: u64,
) {
  var rng = random.new(seed)
  roles = drawn.roles(edit rng)
  var tour = drawn.full_tour(edit rng, roles)
  for _ in 0..3 {
    tour.offer(tour.remove(tour.plan.cast[rng.below(tour.plan.cast.size)]))
    tour.revise(drawn.proposal(edit rng, tour.plan.fates, tour.plan.cast[0])) catch :conflict(_) {}

    report = Report.of(tour)
    passages = roles.flat_map(role => copy role)
    for one in passages {
      for other in passages { expect_partnership(report, one, other) }
    }

    expect report.warnings == report.running_sheets.flat_map(sheet => {
      warnings_for(sheet, tour.plan.abilities.get(sheet.dancer_id))
    })

    for unfilled in report.unfilled {
      wanted = written(tour.plan.piece.script, unfilled.passage)
      for candidate in unfilled.candidates {
        expect_true_reason(report, tour.plan, wanted, candidate)
      }
    }
  }
}
