// The routes for touring copies.
import error
import format { Flat }
import json { Json }
import sql { Row }
import server/db { Page, Tx }
import server/http { Created, Later }
import server/owned
import server/verbs { Verbs }
import ./name { Name }
import ./new_names
import ./access { Director, Member }
import ./piece { DancerId, plays }
import ./plan { Fate, Plan }
import ./report { Report }
import ./rules
import ./saved_tours
import ./sheets { OwnSheet }
import ./tour { Refusal, Tour, dancer_in, harms_nobody, has_come_back, marks_losses }

// A change replies with the copy as it now is, even to a repeat, since an old running sheet could
// have a passage that its dancer has since ruled out.
pub fn add_routes(edit router: access.Router) {
  router.query("GET /tours", list_tours)
  router.change("DELETE /tours/:id", delete_tour)
  router.with(http.Options { max_body: 1 << 20, cpu: 5s }, group => {
    group.change_then("POST /tours", add_tour, show_added)
    group.query("GET /tours/:id", show_tour)
    group.query("GET /tours/:id/sheet", show_own_sheet)
    group.change_then("POST /tours/:id/removals", remove_role, view)
    group.change_then("POST /tours/:id/returns", return_role, view)
    group.change_then("POST /tours/:id/decisions", decide, view)
  })
}

data Listed is Json, Row { id: Int, name: Name, piece_id: Int }

fn list_tours(_: Member, edit tx: Tx, paging: owned.Wanted<100>) -> Page<Listed> {
  rows: sql.Rows<Listed> = "select id, name, piece_id from {access.tours()}"
  tx.page<Listed>(rows, "id", paging.page())
}

fn delete_tour(director: Director, edit tx: Tx, id: Int) {
  tx.must_change("delete from {access.editable_tours(director)} where id = {id}")
}

// It says why each dancer can't take a passage, so it's only for directors.
data View is Json { id: Int, name: Name, piece_id: Int, report: Flat<Report> }

fn view(_: Director, edit tx: Tx, id: Int) -> View? {
  saved = try saved_tours.load(edit tx, id)
  View { id, name: saved.name, piece_id: saved.piece_id, report: Flat(Report.of(saved.tour)) }
}

fn show_tour(director: Director, edit tx: Tx, id: Int) -> View {
  error.found(view(director, edit tx, id))
}

fn show_own_sheet(caller: Member, edit tx: Tx, id: Int) -> OwnSheet {
  sheets.own_sheet(error.found(saved_tours.load(edit tx, id)).tour.plan, caller.account_id())
}

// A change returns the id of its copy, from which `view` makes the reply.
type Changed = http.Noted<db.NoNote, Int>

fn changed(id: Int) -> Changed { http.Noted { note: (), reply: id } }

data NewTour is Json { piece_id: Int, name: Name }

fn add_tour(
  director: Director,
  edit tx: Tx,
  sent: Later<json.Doc>,
  body: Later<NewTour>,
) -> Changed {
  new = new_names.read(sent, body)
  changed(saved_tours.add(director, edit tx, new.piece_id, new.name))
}

fn show_added(director: Director, edit tx: Tx, id: Int) -> Created<View>? {
  Created(try view(director, edit tx, id))
}

data Removal is Json { role: Name }

fn remove_role(director: Director, edit tx: Tx, id: Int, removal: Removal) -> Changed {
  saved_tours.update(director, edit tx, id, tour => tour.fold_in(removal.role))
  changed(id)
}

data Return is Json { role: Name }

fn return_role(director: Director, edit tx: Tx, id: Int, sent: Return) -> Changed {
  saved_tours.update(director, edit tx, id, tour => bring_back(edit tour, sent.role))
  changed(id)
}

fn bring_back(edit tour: Tour, role: Name) {
  spec before = old tour.plan
  claim succeeds == any made in before.piece.script.roles {
    made.name == role and not before.cast.has(made.dancer_id)
  }

  claim if fails { identical(tour, old tour) }
  claim marks_losses(before, tour.plan)
  claim every dancer: DancerId {
    if succeeds and plays(before.piece, dancer, role) {
      has_come_back(before, tour.plan, dancer) and harms_nobody(before, tour.plan, dancer)
    }
  }

  returning = dancer_in(tour.plan, role)
  tour.bring_back(returning)
}

data OfPassage { passage: Name }
data ToRole { passage: Name, role: Name }
type Decision = reassigned(ToRole) | cut(OfPassage) | unfilled(OfPassage)
Decision is Json { tag = :member("outcome") }

data Decisions is Json { decisions: List<Decision> }

fn decide(director: Director, edit tx: Tx, id: Int, sent: Decisions) -> Changed {
  saved_tours.update(director, edit tx, id, tour => carry_out(edit tour, sent.decisions))
  changed(id)
}

// Makes all of the decisions, or none.
fn carry_out(edit tour: Tour, decisions: [Decision]) {
  spec before = old tour.plan
  claim identical(tour.plan, Plan { ..before, fates: tour.plan.fates })
  claim if succeeds { follows_decisions(tour.plan.fates, before, decisions) }
  claim if fails { tour.plan.fates == before.fates }

  // They're only refused for a bad name, or for breaking a rule.
  claim every wanted: List<Fate> {
    if are_well_named(decisions, before) and follows_decisions(wanted, before, decisions) {
      succeeds == rules.is_sound(Plan { ..before, fates: wanted })
    }
  }

  fates = fates_after(tour.plan, decisions)

  // Decisions can be followed in only one way.
  prove every wanted: List<Fate> {
    if follows_decisions(wanted, before, decisions) { identical(wanted, fates) }
  }

  tour.revise(fates)
}

fn fates_after(plan: Plan, decisions: [Decision]) -> List<Fate> {
  claim if are_well_named(decisions, plan) { succeeds }
  claim if succeeds { follows_decisions(result, plan, decisions) }

  var fates = copy plan.fates, decided = Set<Size>()
  for done, decision in decisions {
    invariant follows_decisions(fates, plan, decisions[..done])
    invariant every at in 0..plan.fates.size {
      decided.has(at) == decisions[..done].any(earlier => is_about(earlier, plan, at))
    }

    (passage, fate) = match decision {
      :reassigned(to) => (to.passage, Fate.reassigned(dancer_in(plan, to.role)))
      :cut(of) => (of.passage, Fate.cut)
      :unfilled(of) => (of.passage, Fate.unfilled)
    }

    at = plan.piece.slots.find_where(slot => slot.passage.name == passage)
      else fail Refusal.unknown_passage(passage)
    if not decided.add(at) { fail Refusal.repeated_passage(passage) }

    fates[at] = fate
  }

  fates
}

spec fn is_about(decision: Decision, plan: Plan, at: Int) -> Bool {
  0 <= at < plan.fates.size
    and plan.piece.slots[at].passage.name == match decision {
      :reassigned(to) => to.passage
      :cut(of) | :unfilled(of) => of.passage
    }
}

// They name only the piece's passages and roles, and no passage twice.
spec fn are_well_named(decisions: [Decision], plan: Plan) -> Bool {
  every i in 0..decisions.size {
    (any at in 0..plan.fates.size { is_about(decisions[i], plan, at) })
      and (every earlier in 0..i {
        every at in 0..plan.fates.size {
          not (is_about(decisions[earlier], plan, at) and is_about(decisions[i], plan, at))
        }
      })
      and match decisions[i] {
        :reassigned(to) => any role in plan.piece.script.roles { role.name == to.role }
        :cut(_) | :unfilled(_) => true
      }
  }
}

// Each passage that's named has the outcome that was asked for, and the rest are as they were.
spec fn follows_decisions(fates: [Fate], plan: Plan, decisions: [Decision]) -> Bool {
  fates.size == plan.fates.size and every at in 0..fates.size {
    (fates[at] == plan.fates[at] or any decision in decisions { is_about(decision, plan, at) })
      and every decision in decisions {
        not is_about(decision, plan, at) or match decision {
          :reassigned(to) => fates[at] is :reassigned(dancer) and plays(plan.piece, dancer, to.role)
          :cut(_) => fates[at] is :cut
          :unfilled(_) => fates[at] is :unfilled
        }
      }
  }
}
