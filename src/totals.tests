test "it has the totals that a plain Set has, across the ends of words" (
  lengths: [u8; 6],
  limit: u8,
) {
  var totals = Totals.just_zero(), plain = Set.of([0])
  for length in lengths {
    totals.add_all(copy totals, length)
    plain.extend(plain.map(total => total + length))
  }

  for total in -70..1700 { expect totals.has(total) == plain.has(total) }
  expect totals.greatest_within(none) == plain.keys().max()
  expect totals.greatest_within(Int(limit)) == plain.keys().filter(total => total <= limit).max()
}

test "a limit below every total leaves none" {
  length = each(1, 63, 64, 65, 86_400)
  var totals = Totals()
  expect totals.greatest_within(none) is none
  totals.add_all(Totals.just_zero(), length)
  expect totals.greatest_within(length) == length and totals.greatest_within(length - 1) is none
}
