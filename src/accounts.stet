// Directors add accounts.
import json { Json }
import sql { Row }
import server/db { Tx }
import server/http { Created, Staff }
import server/row
import server/verbs { Verbs }
import ./access { Rank }
import ./name { Name }

pub fn add_routes(edit router: http.Router<Text>) { router.change("POST /accounts", add_account) }

data NewAccount is Json { name: Name, rank: Rank }
data Added is Json, Row { id: Int }

fn add_account(director: Staff<Text>, edit tx: Tx, new: NewAccount) -> Created<Added> {
  Created(row.required(tx.execute_one<Added>("""
    insert into {access.all_accounts(director)} (name, rank) values ({new.name}, {new.rank})
    returning id
    """)))
}
