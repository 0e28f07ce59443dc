// Touring copies in the database. A copy refers to its piece, and holds only what differs from it.
import error
import json { Json }
import sql { Row }
import server/db { Tx }
import server/row
import server/row_ids
import ./access { AbilitiesRow, Director, Member, PieceRow }
import ./name { Name }
import ./piece { DancerId, Piece, Script }
import ./plan { Abilities, Fate, Plan }
import ./refusals
import ./stated_abilities { StatedAbilities, for_plan }
import ./tour { Refusal, Tour }

pub data SavedTour { id: Int, name: Name, piece_id: Int, tour: Tour }

// The fates that aren't `kept`, by the names of their passages.
data Changes is Json { fates: Map<Text, Fate> }

data TourRow is Row {
  id: Int,
  name: Name,
  piece_id: Int,
  dancer_ids: List<DancerId>,
  changes: json.AsText<Changes>,
}

// Adds a copy for the full cast, and returns its id.
pub fn add(director: Director, edit tx: Tx, piece_id: Int, name: Name) -> Int {
  made = load_piece(edit tx, piece_id) else fail error.not_found("there's no such piece")
  plan = Tour(made, Map()).plan
  row.required(tx.execute_one<Int>("""
    insert into {access.editable_tours(director)} (name, piece_id, dancer_ids, changes)
    values ({name}, {piece_id}, {plan.cast}::bigint[], {json.AsText(changes_in(plan))}) returning id
    """))
}

pub fn load(edit tx: Tx, id: Int) -> SavedTour? {
  saved = try tx.find<TourRow>(access.tours(), id)
  made = piece_of(edit tx, saved)
  abilities = load_abilities(edit tx, saved.dancer_ids)
  resumed = restore(made, saved.dancer_ids, saved.changes.value, abilities)
  SavedTour { id, name: saved.name, piece_id: saved.piece_id, tour: resumed }
}

// Loads a copy, changes it and saves it. Fails with 404 if there's none, and with the reply to a
// refusal if the change is refused.
pub fn update(director: Director, edit tx: Tx, id: Int, change: pure fn(edit Tour) fails Refusal) {
  var changed = error.found(load(edit tx, id)).tour
  change(edit changed) catch refusal { fail refusals.of_change(changed.plan, refusal) }
  tx.must_change("""
    update {access.editable_tours(director)}
    set dancer_ids = {changed.plan.cast}::bigint[], changes = {json.AsText(changes_in(changed.plan))}
    where id = {id}
    """)
}

// What a restating took off its dancer's sheets. `lost` has only the first, by copy and then by
// time.
pub data Losses is Json { lost_count: Int = 0, lost: List<Loss> = [] }
pub data Loss is Json { tour_id: Int, passage: Name }

// The name is from a piece, which is never deleted, so a repeat may always be shown it.
pub Loss is row_ids.Searchable { skip passage }

const max_listed_losses = 100

// Copies may be added in any order.
fn Losses.add(edit self, tour_id: Int, passages: [Name]) {
  @lost_count += passages.size
  @lost.append(passages.map(passage => Loss { tour_id, passage }))
  @lost.sort_by(loss => loss.tour_id)
  @lost.truncate(max_listed_losses)
}

// Saves what a dancer loses in each of their copies by going from the `last` abilities, which give
// each sheet as it stands, to the `stated` ones.
pub fn save_losses(
  caller: Member,
  edit tx: Tx,
  last: StatedAbilities?,
  stated: StatedAbilities,
) -> Losses {
  (dancer, copies) = (caller.account_id(), access.tours_danced_by(caller))

  // What they lose doesn't depend on the others' abilities. Reading those would make this conflict
  // with everyone else who is restating.
  var own = Map<DancerId, Abilities>()
  if last is some(abilities) { own[dancer] = for_plan(abilities) }
  new = for_plan(stated)

  // A piece is slow to load, so its copies share it.
  var loaded: (Int, Piece)? = none, losses = Losses {}
  for id in tx.all<Int>("select id from {copies} order by piece_id, id") {
    saved = row.required(tx.find<TourRow>(copies, id))
    before = saved.changes.value
    if not before.fates.any((_, fate) => fate == :reassigned(dancer)) { continue }
    if loaded?.0 != saved.piece_id { loaded = (saved.piece_id, piece_of(edit tx, saved)) }
    (_, made) = loaded else panic("the piece has been loaded")

    (after, lost) = after_restating(made, saved.dancer_ids, before, own, dancer, new)
    losses.add(id, lost)
    if after != before {
      tx.must_change("update {copies} set changes = {json.AsText(after)} where id = {id}")
    }
  }

  losses
}

// Returns the changes to save, and the passages that the dancer loses by this. Those can be fewer
// than the new losses in the changes, if an earlier build left some unsaved.
//
// `own` needn't have anyone else's abilities, since only this dancer's losses are recorded.
fn after_restating(
  made: Piece,
  cast: [DancerId],
  before: Changes,
  own: Map<DancerId, Abilities>,
  dancer: DancerId,
  stated: Abilities,
) -> (Changes, List<Name>) {
  claim every name: Text {
    result.0.fates.get(name) == before.fates.get(name)
      or (before.fates.get(name) == Fate.reassigned(dancer)
        and result.0.fates.get(name) == Fate.lost(dancer))
  }

  var judged = restore(made, cast, before, own), after = copy before
  lost = judged.restate(dancer, stated)
  for at, fate in judged.plan.fates {
    if fate == :lost(dancer) { after.fates[judged.plan.passage(at).name] = fate }
  }

  (after, lost.map(at => judged.plan.passage(at).name))
}

fn load_abilities(edit tx: Tx, dancers: [DancerId]) -> Map<DancerId, Abilities> {
  rows = tx.all<AbilitiesRow>("select * from {access.abilities_of(dancers)}")
  Map.of(rows, one => (one.dancer_id, for_plan(one.stated)))
}

fn piece_of(edit tx: Tx, saved: TourRow) -> Piece {
  load_piece(edit tx, saved.piece_id) else panic("a piece is never deleted")
}

fn load_piece(edit tx: Tx, id: Int) -> Piece? {
  saved = try tx.find<PieceRow>(access.pieces(), id)
  Piece(saved.script.value) catch _ { panic("a piece is checked before it's saved") }
}

fn changes_in(plan: Plan) -> Changes {
  claim records(result, plan.piece, plan.fates)

  var fates = Map<Text, Fate>()
  for at, fate in plan.fates {
    invariant every i in 0..plan.fates.size {
      (fates.get(plan.piece.slots[i].passage.name) else Fate.kept)
        == if i < at { plan.fates[i] } else { Fate.kept }
    }

    if fate is not :kept { fates[plan.passage(at).name] = fate }
  }

  Changes { fates }
}

spec fn records(changes: Changes, made: Piece, fates: [Fate]) -> Bool {
  fates.size == made.slots.size and every at in 0..fates.size {
    fates[at] == (changes.fates.get(made.slots[at].passage.name) else Fate.kept)
  }
}

fn restore(
  take made: Piece,
  take cast: List<DancerId>,
  changes: Changes,
  take abilities: Map<DancerId, Abilities>,
) -> Tour {
  claim every was: Tour {
    if identical(was.plan.piece, old made)
        and was.plan.cast == old cast
        and identical(was.plan.abilities, old abilities)
        and records(changes, old made, was.plan.fates) {
      identical(result, was)
    }
  }

  fates = made.slots.map(slot => changes.fates.get(slot.passage.name) else Fate.kept)
  Tour.resume(Plan { piece: made, cast, abilities, fates })
}

// A piece that's saved is loaded as it was.
pub proof fn piece_reads_back(script: Script) {
  claim if Piece(script) returns made {
    json.try_decode<Script>(json.encode(made.script)) is some(saved)
      and identical(Piece(saved), made)
  }
}

// So is a copy, as long as its dancers state the same.
pub proof fn tour_reads_back(tour: Tour) {
  spec plan = tour.plan
  claim if changes_in(plan) returns written {
    json.try_decode<Changes>(json.encode(written)) is some(saved)
      and records(saved, plan.piece, plan.fates)
      and if restore(plan.piece, plan.cast, saved, plan.abilities) returns loaded {
        identical(loaded, tour)
      }
  }
}
