// A handout is fixed by who dances the viewer's passages and their partners, and the viewer's
// passages are fixed by what the viewer states.
part of privacy

// ## The viewer's passages

spec fn are_alike(one: Plan, two: Plan) -> Bool {
  identical(one.piece, two.piece) and one.cast == two.cast
}

spec fn is_resumed(saved: Plan, resumed: Plan, viewer: DancerId) -> Bool {
  rules.keeps_what_fits(saved, resumed) and rules.suits(resumed, viewer)
}

// What was chosen in the second load was open to the first.
proof fn no_worse_than_other(
  saved: Plan,
  other: Plan,
  before: Plan,
  after: Plan,
  viewer: DancerId,
) {
  require are_alike(saved, other), saved.fates == other.fates
  require saved.abilities.get(viewer) == other.abilities.get(viewer)
  require is_resumed(saved, before, viewer), is_resumed(other, after, viewer)
  claim rules.is_no_worse(before, after, viewer)

  mixed = Plan { ..saved, fates: after.fates }
  rules.takes_the_same(after, mixed, viewer)
  rules.same_seconds(after, mixed, viewer, after.fates.size)
}

proof fn same_from(one: Plan, two: Plan, viewer: DancerId, from: Size) {
  require are_alike(one, two)
  require rules.is_no_worse(one, two, viewer), rules.is_no_worse(two, one, viewer)
  decreases max(one.fates.size - from, 0)
  claim every at in from..one.fates.size {
    rules.dances(one, viewer, at) == rules.dances(two, viewer, at)
  }

  if from < one.fates.size { same_from(one, two, viewer, from + 1) }
}

proof fn same_passages(saved: Plan, other: Plan, before: Plan, after: Plan, viewer: DancerId) {
  require are_alike(saved, other), saved.fates == other.fates
  require saved.abilities.get(viewer) == other.abilities.get(viewer)
  require is_resumed(saved, before, viewer), is_resumed(other, after, viewer)
  claim are_alike(before, after) and rules.dances_the_same(before, after, viewer)
  claim every at in 0..before.fates.size {
    (before.fates[at] is :kept) == (after.fates[at] is :kept)
  }

  no_worse_than_other(saved, other, before, after, viewer)

  // Neither is worse than the other, so they can have no last difference.
  no_worse_than_other(other, saved, after, before, viewer)
  same_from(before, after, viewer, 0)
}

// ## The handout

spec fn look_alike(one: Plan, two: Plan, viewer: DancerId) -> Bool {
  are_alike(one, two)
    and has_same_partners(one, two, viewer)
    and rules.dances_the_same(one, two, viewer)
    and every at in 0..one.fates.size { (one.fates[at] is :kept) == (two.fates[at] is :kept) }
}

proof fn same_partner(one: Plan, two: Plan, at: Int, a: sheets.Partner, b: sheets.Partner) {
  require are_alike(one, two), sheets.names(a, one, at), sheets.names(b, two, at)
  require one.fates[at] == two.fates[at]
  claim a == b
}

proof fn same_cue(one: Plan, two: Plan, viewer: DancerId, at: Int, a: sheets.Cue, b: sheets.Cue) {
  require look_alike(one, two, viewer), rules.dances(one, viewer, at)
  require sheets.shows(a, one, at), sheets.shows(b, two, at)
  claim a == b
}

proof fn same_sheet(one: Plan, two: Plan, viewer: DancerId, a: sheets.Sheet, b: sheets.Sheet) {
  require look_alike(one, two, viewer)
  require sheets.is_sheet_of(a, one, viewer), sheets.is_sheet_of(b, two, viewer)
  claim a == b

  danced = range_list(0, one.fates.size).filter(at => rules.dances(one, viewer, at))
  filter_same(
    range_list(0, one.fates.size),
    at => rules.dances(one, viewer, at),
    at => rules.dances(two, viewer, at),
  )
  prove every i in 0..danced.size { a.cues[i] == b.cues[i] } by {
    same_cue(one, two, viewer, danced[i], a.cues[i], b.cues[i])
  }
}

proof fn same_pair(one: Plan, two: Plan, viewer: DancerId, pair: piece.Pair) {
  require look_alike(one, two, viewer)
  claim sheets.needs_rehearsal(one, pair, viewer) == sheets.needs_rehearsal(two, pair, viewer)
  claim if sheets.needs_rehearsal(one, pair, viewer) {
    one.fates[pair.first] == two.fates[pair.first]
      and one.fates[pair.second] == two.fates[pair.second]
  }
}

proof fn same_pairs(a: [piece.Pair], b: [piece.Pair]) {
  require piece.are_ascending(a), piece.are_ascending(b)
  require every pair in a { b.has(pair) }, every pair in b { a.has(pair) }
  claim a == b
}

proof fn same_rehearsals(
  one: Plan,
  two: Plan,
  viewer: DancerId,
  a: [sheets.Rehearsal],
  b: [sheets.Rehearsal],
) {
  require look_alike(one, two, viewer)
  require sheets.lists_rehearsals(a, one, viewer), sheets.lists_rehearsals(b, two, viewer)
  claim a == b

  prove every ours: List<piece.Pair> {
    every theirs: List<piece.Pair> {
      if sheets.lists_pairs(a, one, viewer, ours) and sheets.lists_pairs(b, two, viewer, theirs) {
        a == b
      }
    }
  } by {
    same_pairs(ours, theirs)
    prove every i in 0..ours.size { a[i] == b[i] } by {
      same_pair(one, two, viewer, ours[i])
      same_partner(one, two, ours[i].first, a[i].between[0], b[i].between[0])
    }
  }
}

proof fn same_handout(
  one: Plan,
  two: Plan,
  viewer: DancerId,
  a: sheets.Handout?,
  b: sheets.Handout?,
) {
  require look_alike(one, two, viewer)
  require (a is none) == (b is none)
  require if a is some(own) {
    sheets.is_sheet_of(own.sheet, one, viewer)
      and sheets.lists_rehearsals(own.rehearsals, one, viewer)
  }

  require if b is some(own) {
    sheets.is_sheet_of(own.sheet, two, viewer)
      and sheets.lists_rehearsals(own.rehearsals, two, viewer)
  }

  claim a == b

  if a is some(ours) and b is some(theirs) {
    same_sheet(one, two, viewer, ours.sheet, theirs.sheet)
    same_rehearsals(one, two, viewer, ours.rehearsals, theirs.rehearsals)
  }
}
