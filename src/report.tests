import ./samples { able, full_tour, passage }

test "each passage of a removed role is in one list, and an unfilled one says who could take it" {
  roles: List<List<piece.Passage>> = [
    [passage("a", 0, 10), passage("b", 20, 30), passage("c", 40, 50, skills: ["tilt"])],
    [passage("own", 45, 60)],
    [],
    [],
  ]

  var tour = full_tour(roles, [able(5), able(5, ["tilt"]), able(5), able(5, ["tilt"])])
  _ = tour.remove(1)
  tour.revise([:reassigned(3), :cut, :unfilled, :kept])

  report = Report.of(tour)
  expect report.removed_roles == ["role 1"]
  expect report.running_sheets.map(sheet => sheet.role) == ["role 2", "role 3", "role 4"]
  expect report.reassigned == [Reassigned { passage: "a", from_role: "role 1", to_role: "role 3" }]
  expect report.cut == [Cut { passage: "b", from_role: "role 1" }]
  expect report.unfilled.map(listed => listed.passage) == ["c"]
  expect report.unfilled[0].candidates == [
    Candidate { role: "role 2", can_take: false, obstacle: "busy", other_passage: "own" },
    Candidate { role: "role 3", can_take: false, obstacle: "lacks_skill", skill: "tilt" },
    Candidate { role: "role 4", can_take: true },
  ]
}
