import ./samples { able, passage, script }

// What stops dancer 1, who has these passages of their own, from taking `wanted` from dancer 2.
fn obstacle_to(wanted: Passage, own: List<Passage>, stated: Abilities?) -> Obstacle? {
  made = Piece(script([own, [wanted]]))
  fates = made.slots.map(slot => if slot.dancer_id == 1 { Fate.kept } else { Fate.unfilled })
  at = fates.find(:unfilled) else panic("the wanted passage is in the piece")

  var plan = Plan { piece: made, cast: [1], abilities: Map(), fates }
  if stated is some(abilities) { plan.abilities[1] = abilities }
  expect plan.obstacle(at, 2) == :not_in_cast
  plan.obstacle(at, 1)
}

test "a dancer needs every skill, and to have said something" {
  wanted = passage("wanted", 0, 10, skills: ["spin", "tilt"])
  expect obstacle_to(wanted, [], able(5, ["tilt", "wheelie", "spin"])) is none
  expect obstacle_to(wanted, [], able(5, ["spin"])) == :lacks_skill("tilt")
  expect obstacle_to(passage("easy", 0, 10), [], none) == :nothing_stated
}

test "a dancer has to be off stage for the whole passage" {
  wanted = passage("wanted", 10, 20)
  expect obstacle_to(wanted, [passage("a", 0, 10), passage("b", 20, 30)], able(5)) is none
  (start, end) = each((0, 11), (19, 30), (12, 13), (10, 20), (0, 30))
  expect obstacle_to(wanted, [passage("own", start, end)], able(5)) == :busy("own")
}

test "a dancer can't take their partner's passage, whichever names the other" {
  expect obstacle_to(passage("lift", 0, 10, partners: ["base"]), [passage("base", 0, 10)], able(5))
    == :own_partner("base")
  expect obstacle_to(passage("lift", 0, 10), [passage("base", 0, 10, partners: ["lift"])], able(5))
    == :own_partner("base")
}

test "a dancer needs their crossing time before and after, to the second" {
  wanted = passage("wanted", 30, 40, :right, :right)
  expect obstacle_to(wanted, [passage("a", 0, 10), passage("b", 60, 70)], able(20)) is none
  expect obstacle_to(wanted, [passage("a", 0, 11)], able(20)) == :cannot_cross_from("a")
  expect obstacle_to(wanted, [passage("b", 59, 70)], able(20)) == :cannot_cross_to("b")
}

test "a passage that ends on the other side saves a crossing" {
  own = [passage("a", 0, 10), passage("across", 10, 12, :left, :right)]
  expect obstacle_to(passage("wanted", 12, 20, :right), own, able(60)) is none
}

test "a dancer needs their rest before and after, to the second, and on top of any crossing" {
  (side, rest) = each((piece.Side.left, 20), (piece.Side.right, 15))
  (wanted, stated) = (passage("wanted", 30, 40, side, side), able(5, rest: rest))
  expect obstacle_to(wanted, [passage("a", 0, 10), passage("b", 60, 70)], stated) is none
  expect obstacle_to(wanted, [passage("a", 0, 11)], stated) == :needs_rest("a")
  expect obstacle_to(wanted, [passage("b", 59, 70)], stated) == :needs_rest("b")
  expect obstacle_to(wanted, [passage("a", 0, 11), passage("b", 59, 70)], stated)
    == :needs_rest("a")
}

test "a crossing that can't be made is given before a rest that can't be had" {
  own = [passage("a", 0, 29), passage("b", 41, 50, :right)]
  expect obstacle_to(passage("wanted", 30, 40), own, able(5, rest: 5)) == :cannot_cross_to("b")
}

test "a dancer's most time on stage counts their own passages, and is the last obstacle given" {
  (wanted, own) = (passage("wanted", 30, 40), [passage("own", 0, 25)])
  expect obstacle_to(wanted, own, able(5, limit: 35)) is none
  expect obstacle_to(wanted, own, able(5, limit: 34)) == :over_limit(1)
  expect obstacle_to(wanted, own, able(5, limit: 0)) == :over_limit(35)
  expect obstacle_to(wanted, own, able(5, rest: 6, limit: 0)) == :needs_rest("own")
}
