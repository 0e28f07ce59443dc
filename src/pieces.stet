// Directors write pieces down, and the whole company can read them. None is changed or deleted.
import error
import json { Json }
import sql { Row }
import server/db { Page, Tx }
import server/http { Created, Later }
import server/owned
import server/row
import server/verbs { Verbs }
import ./access { Director, Member, PieceRow }
import ./name { Name }
import ./new_names
import ./piece { Piece, Role, Script }
import ./refusals

pub fn add_routes(edit router: access.Router) {
  router.with(http.Options { max_body: 4 << 20, cpu: 2s }, group => {
    group.change("POST /pieces", add_piece)
  })

  router.query("GET /pieces", list_pieces)
  router.query("GET /pieces/:id", show_piece)
}

data Added is Json { id: Int }

fn add_piece(
  director: Director,
  edit tx: Tx,
  sent: Later<json.Doc>,
  body: Later<Script>,
) -> Created<Added> {
  script = new_names.read(sent, body)
  made = Piece(script) catch flaw { fail refusals.of_flaw(flaw) }
  known =
    tx.all<Int>("select id from {access.all_accounts(director)} where id = any({made.cast()})")
  if script.roles.first_where(role => not known.has(role.dancer_id)) is some(role) {
    fail refusals.bad_request("unknown_dancer", "This role's dancer has no account.", [
      ("role", role.name),
    ])
  }

  Created(Added { id: row.required(tx.execute_one<Int>(access.add_piece(director, made))) })
}

data Listed is Json, Row { id: Int, title: Name }

fn list_pieces(_: Member, edit tx: Tx, paging: owned.Wanted<100>) -> Page<Listed> {
  rows: sql.Rows<Listed> = "select id, title from {access.pieces()}"
  tx.page<Listed>(rows, "id", paging.page())
}

data Shown is Json { id: Int, title: Name, roles: List<Role> }

fn show_piece(_: Member, edit tx: Tx, id: Int) -> Shown {
  script = error.found(tx.find<PieceRow>(access.pieces(), id)).script.value
  Shown { id, title: script.title, roles: script.roles }
}
