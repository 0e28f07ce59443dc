// Directors add accounts and hand out their tokens, and dancers say what they can do.
import format { Flat }
import json { Json }
import sql { Row }
import server/auth
import server/db { Page, Tx }
import server/http { Created, Later }
import server/owned
import server/row
import server/verbs { Verbs }
import ./access { Director, Member, Rank }
import ./losses { Losses }
import ./name { Name }
import ./new_names
import ./refusals
import ./saved_tours
import ./stated_abilities { NewAbilities, ShownAbilities, StatedAbilities }
import ./tokens

pub fn add_routes(edit router: access.Router) {
  router.change("POST /accounts", add_account)
  router.query("GET /accounts", list_accounts)
  router.query("GET /me", show_own_account)

  // This goes through every copy that the dancer is in.
  router.with(http.Options { cpu: 5s }, group => {
    group.change("PUT /me/abilities", state_abilities)
  })

  // A token is never stored, so a retry can't be sent the same one. It gets a new one.
  router.change("POST /accounts/:id/token", issue_token, key: :ignored)
}

data NewAccount is Json { name: Name, rank: Rank }
data Added is Json, Row { id: Int }

fn add_account(
  director: Director,
  edit tx: Tx,
  sent: Later<json.Doc>,
  body: Later<NewAccount>,
) -> Created<Added> {
  new = new_names.read(sent, body)
  Created(row.required(tx.execute_one<Added>("""
    insert into {access.all_accounts(director)} (name, rank) values ({new.name}, {new.rank})
    returning id
    """)))
}

// The account's last token stops working. The admin's is a setting, which no request can end.
fn issue_token(director: Director, edit tx: Tx, id: Int) -> http.Response {
  if id == access.admin_id {
    fail refusals.conflict("admin_token", "To replace the admin's token, change ADMIN_TOKEN.")
  }

  token = auth.new_token()
  tokens.replace(director, edit tx, id, token.hash)
  http.json_with_token(201, "token", token)
}

data Account is Json, Row { id: Int, name: Name, rank: Rank, abilities: Flat<ShownAbilities> }

const ability_columns: Sql = "skills, crossing_seconds, rest_seconds, max_stage_seconds"

fn list_accounts(director: Director, edit tx: Tx, paging: owned.Wanted<100>) -> Page<Account> {
  rows: sql.Rows<Account> = """
    select id, name, rank, {ability_columns}
    from {access.all_accounts(director)} left join {access.all_abilities(director)} on dancer_id = id
    """
  tx.page<Account>(rows, "id", paging.page())
}

fn show_own_account(caller: Member, edit tx: Tx) -> Account {
  row.required(tx.one<Account>("""
    select id, name, rank, {ability_columns}
    from {access.own_account(caller)} left join {access.own_abilities(caller)} on dancer_id = id
    """))
}

fn state_abilities(
  dancer: Member,
  edit tx: Tx,
  sent: Later<json.Doc>,
  body: Later<NewAbilities>,
) -> Losses {
  new = new_names.read(sent, body)
  last = tx.one<StatedAbilities>("select {ability_columns} from {access.own_abilities(dancer)}")
  stated = stated_abilities.updated(last, new)
  losses = saved_tours.save_losses(dancer, edit tx, last, stated)
  save_abilities(dancer, edit tx, stated)
  losses
}

fn save_abilities(dancer: Member, edit tx: Tx, stated: StatedAbilities) {
  tx.execute("""
    insert into {access.own_abilities(dancer)}
      (skills, crossing_seconds, rest_seconds, max_stage_seconds)
    values ({stated.skills}::text[], {stated.crossing_seconds}, {stated.rest_seconds},
      {stated.max_stage_seconds})
    on conflict (dancer_id)
    do update set skills = excluded.skills, crossing_seconds = excluded.crossing_seconds,
      rest_seconds = excluded.rest_seconds, max_stage_seconds = excluded.max_stage_seconds
    """)
}
