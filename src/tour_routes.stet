// The routes for touring copies.
import error
import format { Flat }
import json { Json }
import sql { Row }
import server/db { Page, Tx }
import server/http { Created, Later }
import server/owned
import server/verbs { Verbs }
import ./name { Name }
import ./new_names
import ./access { Director, Member }
import ./report { Report }
import ./saved_tours
import ./sheets { OwnSheet }
import ./tour { Decision }

// A change replies with the copy as it now is, even to a repeat, since an old running sheet could
// have a passage that its dancer has since ruled out.
pub fn add_routes(edit router: access.Router) {
  router.query("GET /tours", list_tours)
  router.change("DELETE /tours/:id", delete_tour)
  router.with(http.Options { max_body: 1 << 20, cpu: 5s }, group => {
    group.change_then("POST /tours", add_tour, show_added)
    group.query("GET /tours/:id", show_tour)
    group.query("GET /tours/:id/sheet", show_own_sheet)
    group.change_then("POST /tours/:id/removals", remove_role, view)
    group.change_then("POST /tours/:id/returns", return_role, view)
    group.change_then("POST /tours/:id/decisions", decide, view)
  })
}

data Listed is Json, Row { id: Int, name: Name, piece_id: Int }

fn list_tours(_: Member, edit tx: Tx, paging: owned.Wanted<100>) -> Page<Listed> {
  rows: sql.Rows<Listed> = "select id, name, piece_id from {access.tours()}"
  tx.page<Listed>(rows, "id", paging.page())
}

fn delete_tour(director: Director, edit tx: Tx, id: Int) {
  tx.must_change("delete from {access.editable_tours(director)} where id = {id}")
}

// It says why each dancer can't take a passage, so it's only for directors.
data View is Json { id: Int, name: Name, piece_id: Int, report: Flat<Report> }

fn view(_: Director, edit tx: Tx, id: Int) -> View? {
  saved = try saved_tours.load(edit tx, id)
  View { id, name: saved.name, piece_id: saved.piece_id, report: Flat(Report.of(saved.tour)) }
}

fn show_tour(director: Director, edit tx: Tx, id: Int) -> View {
  error.found(view(director, edit tx, id))
}

fn show_own_sheet(caller: Member, edit tx: Tx, id: Int) -> OwnSheet {
  sheets.own_sheet(error.found(saved_tours.load(edit tx, id)).tour.plan, caller.account_id())
}

// A change returns the id of its copy, from which `view` makes the reply.
type Changed = http.Noted<db.NoNote, Int>

fn changed(id: Int) -> Changed { http.Noted { note: (), reply: id } }

data NewTour is Json { piece_id: Int, name: Name }

fn add_tour(
  director: Director,
  edit tx: Tx,
  sent: Later<json.Doc>,
  body: Later<NewTour>,
) -> Changed {
  new = new_names.read(sent, body)
  changed(saved_tours.add(director, edit tx, new.piece_id, new.name))
}

fn show_added(director: Director, edit tx: Tx, id: Int) -> Created<View>? {
  Created(try view(director, edit tx, id))
}

data Removal is Json { role: Name }

fn remove_role(director: Director, edit tx: Tx, id: Int, removal: Removal) -> Changed {
  saved_tours.update(director, edit tx, id, tour => tour.fold_in(removal.role))
  changed(id)
}

data Return is Json { role: Name }

fn return_role(director: Director, edit tx: Tx, id: Int, sent: Return) -> Changed {
  saved_tours.update(director, edit tx, id, tour => tour.bring_back(sent.role))
  changed(id)
}

data Decisions is Json { decisions: List<Decision> }

fn decide(director: Director, edit tx: Tx, id: Int, sent: Decisions) -> Changed {
  saved_tours.update(director, edit tx, id, tour => tour.carry_out(sent.decisions))
  changed(id)
}
