import ./samples { able, full_tour, passage }
import ./tour { Tour }

// Role 1 is lifted by role 2, and roles 3 and 4 are off stage until later.
fn duet() -> Tour {
  roles: List<List<piece.Passage>> = [
    [passage("lift", 0, 10, :left, :right, ["tilt"], partners: ["base"])],
    [passage("base", 2, 12)],
    [passage("solo", 40, 50)],
    [passage("coda", 50, 70)],
  ]

  full_tour(roles, List.filled(4, able(5, ["tilt"])))
}

fn to_rehearse(tour: Tour) -> List<Text> {
  rehearsals(tour.plan).map(rehearsal => {
    sides = rehearsal.between.map(side => "{side.passage} by {side.role else "nobody"}")
    "{rehearsal.reason.name}: {sides.join(", ")}"
  })
}

test "a sheet has what was taken over in its place, and names the new partners" {
  var tour = duet()
  tour.offer(tour.remove(1))
  sheet = running_sheet(tour.plan, 3)
  expect sheet.role == "role 3" and sheet.cues.map(cue => cue.passage) == ["lift", "solo"]
  expect sheet.cues[0].taken_from == "role 1" and sheet.cues[1].taken_from is none
  expect sheet.cues[0].partners == [Partner { passage: "base", role: "role 2" }]
  expect running_sheet(tour.plan, 2).cues[0].partners
    == [Partner { passage: "lift", role: "role 3" }]
}

test "a sheet has its time on stage, and how much of that was taken over" {
  var tour = duet()
  tour.offer(tour.remove(1))
  (added_to, as_made) = (running_sheet(tour.plan, 3), running_sheet(tour.plan, 4))
  expect added_to.stage_seconds == 20 and added_to.added_seconds == 10
  expect as_made.stage_seconds == 20 and as_made.added_seconds == 0
}

test "a partnership is rehearsed when a partner changes or is missing, unless both are gone" {
  var tour = duet()
  expect to_rehearse(tour).is_empty()
  tour.offer(tour.remove(1))
  expect to_rehearse(tour) == ["new_pairing: lift by role 3, base by role 2"]

  // The second partner can't go to the dancer who has taken over the first.
  tour.offer(tour.remove(2))
  expect to_rehearse(tour) == ["new_pairing: lift by role 3, base by role 4"]

  gone = each(Fate.cut, Fate.unfilled, Fate.lost(3))
  tour.revise([gone, :reassigned(4), :kept, :kept])
  expect to_rehearse(tour) == ["partner_missing: lift by nobody, base by role 4"]
  tour.revise([:reassigned(4), gone, :kept, :kept])
  expect to_rehearse(tour) == ["partner_missing: lift by role 4, base by nobody"]
  tour.revise([:cut, gone, :kept, :kept])
  expect to_rehearse(tour).is_empty()
}

test "a dancer is handed only their own rehearsals, and nothing once they're removed" {
  var tour = duet()
  tour.offer(tour.remove(1))
  expect handout(tour.plan, each(2, 3))?.rehearsals == rehearsals(tour.plan)
  expect handout(tour.plan, 4) is some(own) and own.rehearsals.is_empty()
  expect handout(tour.plan, each(1, 99)) is none
}

test "partners who name each other, or name one twice, are listed once" {
  lift = passage("lift", 0, 10, partners: ["base", "base"])
  var tour = full_tour([[lift], [passage("base", 0, 10, partners: ["lift"])]], [])
  _ = tour.remove(1)
  expect running_sheet(tour.plan, 2).cues[0].partners == [Partner { passage: "lift", role: none }]
  expect to_rehearse(tour) == ["partner_missing: lift by nobody, base by role 2"]
}
