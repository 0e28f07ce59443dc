import ./samples { passage, script }

test "a piece has every role's passages, in order of time" {
  made = Piece(script([[passage("c", 40, 50), passage("a", 0, 10)], [passage("b", 5, 45)]]))
  expect made.slots.map(slot => "{slot.passage.name} {slot.role} {slot.dancer_id}")
    == ["a role 1 1", "b role 2 2", "c role 1 1"]
}

// Offers and losses go by this order, so it has to be the same each time a piece is loaded.
test "passages that start together are in the order of their roles" {
  made = Piece(script([[passage("z", 0, 30)], [], [passage("m", 0, 10)], [passage("a", 0, 20)]]))
  expect made.slots.map(slot => "{slot.passage.name} {slot.dancer_id}") == ["z 1", "m 3", "a 4"]
}

test "a role's passages may touch, but not overlap" {
  expect Piece(script([[passage("a", 0, 10), passage("b", 10, 20)]])).slots.size == 2
  expect Piece(script([[passage("a", 0, 11), passage("b", 10, 20)]])) fails :overlap("a", "b")
}

test "a partner is another passage that's on stage at the same time" {
  lift = passage("lift", 0, 10, partners: ["base"])
  expect Piece(script([[lift], [passage("base", 9, 20)]])).slots.size == 2
  expect Piece(script([[lift], [passage("base", 10, 20)]])) fails :partners_never_meet(
    "lift",
    "base",
  )
  expect Piece(script([[lift], [passage("bass", 0, 10)]])) fails :unknown_partner("lift", "base")
  expect Piece(script([[passage("a", 0, 10, partners: ["a"])]])) fails :own_partner("a")
}

test "names and dancers aren't repeated" {
  expect Piece(script([[passage("a", 0, 10)], [passage("a", 0, 10)]])) fails :repeated_passage("a")

  var same_name = script([[], []]), same_dancer = script([[], []])
  same_name.roles[1].name = "role 1"
  same_dancer.roles[1].dancer_id = 1
  expect Piece(same_name) fails :repeated_role("role 1")
  expect Piece(same_dancer) fails :dancer_in_two_roles("role 2")
}

fn solos(count: Size) -> List<Passage> { List.filled_by(count, i => passage("solo {i}", i, i + 1)) }

test "a piece has 1 to 40 roles, and up to 500 passages" {
  expect Piece(script([])) fails :no_roles
  expect Piece(script(List.filled(40, solos(0)))).script.roles.size == 40
  expect Piece(script(List.filled(41, solos(0)))) fails :too_many_roles
  expect Piece(script([solos(500)])).slots.size == 500
  expect Piece(script([solos(501)])) fails :too_many_passages
}
