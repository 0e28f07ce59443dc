// Touring copies in the database. A copy refers to its piece, and holds only what differs from it.
import error
import json { Json }
import sql { Row }
import server/db { Tx }
import server/row
import ./access { AbilitiesRow, Director, Member, PieceRow }
import ./losses { Losses }
import ./name { Name }
import ./piece { DancerId, Piece, Script }
import ./plan { Abilities, Fate, Plan }
import ./refusals
import ./stated_abilities { StatedAbilities, for_plan }
import ./tour { Refusal, Tour }

pub data SavedTour { id: Int, name: Name, piece_id: Int, tour: Tour }

// The fates that aren't `kept`, by the names of their passages.
data Changes is Json { fates: Map<Text, Fate> }

data TourRow is Row {
  id: Int,
  name: Name,
  piece_id: Int,
  dancer_ids: List<DancerId>,
  changes: json.AsText<Changes>,
}

// Adds a copy for the full cast, and returns its id.
pub fn add(director: Director, edit tx: Tx, piece_id: Int, name: Name) -> Int {
  made = load_piece(edit tx, piece_id) else fail error.not_found("there's no such piece")
  plan = Tour(made, Map()).plan
  row.required(tx.execute_one<Int>("""
    insert into {access.editable_tours(director)} (name, piece_id, dancer_ids, changes)
    values ({name}, {piece_id}, {plan.cast}::bigint[], {json.AsText(changes_in(plan))}) returning id
    """))
}

pub fn load(edit tx: Tx, id: Int) -> SavedTour? {
  saved = try tx.find<TourRow>(access.tours(), id)
  made = piece_of(edit tx, saved)
  abilities = load_abilities(edit tx, saved.dancer_ids)
  resumed = restore(made, saved.dancer_ids, saved.changes.value, abilities)
  SavedTour { id, name: saved.name, piece_id: saved.piece_id, tour: resumed }
}

// Loads a copy, changes it and saves it. Fails with 404 if there's none, and with the reply to a
// refusal if the change is refused.
pub fn update(director: Director, edit tx: Tx, id: Int, change: pure fn(edit Tour) fails Refusal) {
  var changed = error.found(load(edit tx, id)).tour
  change(edit changed) catch refusal { fail refusals.of_change(changed.plan, refusal) }
  tx.must_change("""
    update {access.editable_tours(director)}
    set dancer_ids = {changed.plan.cast}::bigint[], changes = {json.AsText(changes_in(changed.plan))}
    where id = {id}
    """)
}

// `own` has what the dancer last stated, if anything. What they lose doesn't depend on the others'
// abilities, and reading those would make this conflict with everyone else who is restating.
data Restating { dancer: DancerId, own: Map<DancerId, Abilities>, stated: Abilities }

// Saves what a dancer loses in each of their copies by going from the `last` abilities, which give
// each sheet as it stands, to the `stated` ones.
pub fn save_losses(
  caller: Member,
  edit tx: Tx,
  last: StatedAbilities?,
  stated: StatedAbilities,
) -> Losses {
  dancer = caller.account_id()
  var restating = Restating { dancer, own: Map(), stated: for_plan(stated) }
  if last is some(abilities) { restating.own[dancer] = for_plan(abilities) }

  // A piece is slow to load, so its copies are judged together.
  by_piece = tx.all<List<Int>>("""
    select array_agg(id order by id) from {access.tours_danced_by(caller)}
    group by piece_id order by piece_id
    """)

  var all = Losses {}
  for ids in by_piece {
    all.merge(save_losses_in_piece(caller, edit tx, ids, restating))
  }

  all
}

// The ids are of one piece's copies, in order.
fn save_losses_in_piece(caller: Member, edit tx: Tx, ids: [Int], restating: Restating) -> Losses {
  var unread = Deque.of(ids), found = Losses {}
  var saved = next_at_stake(caller, edit tx, edit unread) else return found
  made = piece_of(edit tx, saved)
  loop {
    before = saved.changes.value
    (after, lost) = after_restating(made, saved.dancer_ids, before, restating)
    found.add(saved.id, lost)
    if after != before {
      tx.must_change("""
        update {access.tours_danced_by(caller)} set changes = {json.AsText(after)}
        where id = {saved.id}
        """)
    }

    saved = next_at_stake(caller, edit tx, edit unread) else return found
  }
}

// Reads on to the next copy in which the dancer has taken something over, and so could lose it.
fn next_at_stake(caller: Member, edit tx: Tx, edit unread: Deque<Int>) -> TourRow? {
  taken_over = Fate.reassigned(caller.account_id())
  loop {
    saved = row.required(tx.find<TourRow>(access.tours_danced_by(caller), try unread.pop_front()))
    if saved.changes.value.fates.any((_, fate) => fate == taken_over) { return saved }
  }
}

// Returns the changes to save, and the passages that the dancer loses by this. Those can be fewer
// than the new losses in the changes, if an earlier build left some unsaved.
fn after_restating(
  made: Piece,
  cast: [DancerId],
  before: Changes,
  restating: Restating,
) -> (Changes, List<Name>) {
  claim every name: Text {
    result.0.fates.get(name) == before.fates.get(name)
      or (before.fates.get(name) == Fate.reassigned(restating.dancer)
        and result.0.fates.get(name) == Fate.lost(restating.dancer))
  }

  var judged = restore(made, cast, before, restating.own), after = copy before
  lost = judged.restate(restating.dancer, restating.stated)
  for at, fate in judged.plan.fates {
    if fate == :lost(restating.dancer) { after.fates[judged.plan.passage(at).name] = fate }
  }

  (after, lost.map(at => judged.plan.passage(at).name))
}

fn load_abilities(edit tx: Tx, dancers: [DancerId]) -> Map<DancerId, Abilities> {
  rows = tx.all<AbilitiesRow>("select * from {access.abilities_of(dancers)}")
  Map.of(rows, one => (one.dancer_id, for_plan(one.stated)))
}

fn piece_of(edit tx: Tx, saved: TourRow) -> Piece {
  load_piece(edit tx, saved.piece_id) else panic("a piece is never deleted")
}

fn load_piece(edit tx: Tx, id: Int) -> Piece? {
  saved = try tx.find<PieceRow>(access.pieces(), id)
  Piece(saved.script.value) catch _ { panic("a piece is checked before it's saved") }
}

fn changes_in(plan: Plan) -> Changes {
  claim records(result, plan.piece, plan.fates)

  var fates = Map<Text, Fate>()
  for at, fate in plan.fates {
    invariant every i in 0..plan.fates.size {
      (fates.get(plan.piece.slots[i].passage.name) else Fate.kept)
        == if i < at { plan.fates[i] } else { Fate.kept }
    }

    if fate is not :kept { fates[plan.passage(at).name] = fate }
  }

  Changes { fates }
}

spec fn records(changes: Changes, made: Piece, fates: [Fate]) -> Bool {
  fates.size == made.slots.size and every at in 0..fates.size {
    fates[at] == (changes.fates.get(made.slots[at].passage.name) else Fate.kept)
  }
}

fn restore(
  take made: Piece,
  take cast: List<DancerId>,
  changes: Changes,
  take abilities: Map<DancerId, Abilities>,
) -> Tour {
  claim every was: Tour {
    if identical(was.plan.piece, old made)
        and was.plan.cast == old cast
        and identical(was.plan.abilities, old abilities)
        and records(changes, old made, was.plan.fates) {
      identical(result, was)
    }
  }

  fates = made.slots.map(slot => changes.fates.get(slot.passage.name) else Fate.kept)
  Tour.resume(Plan { piece: made, cast, abilities, fates })
}

// A piece that's saved is loaded as it was.
pub proof fn piece_reads_back(script: Script) {
  claim if Piece(script) returns made {
    json.try_decode<Script>(json.encode(made.script)) is some(saved)
      and identical(Piece(saved), made)
  }
}

// So is a copy, as long as its dancers state the same.
pub proof fn tour_reads_back(tour: Tour) {
  spec plan = tour.plan
  claim if changes_in(plan) returns written {
    json.try_decode<Changes>(json.encode(written)) is some(saved)
      and records(saved, plan.piece, plan.fates)
      and if restore(plan.piece, plan.cast, saved, plan.abilities) returns loaded {
        identical(loaded, tour)
      }
  }
}
