// Which rows each kind of caller may reach. A statement takes each table from one of these
// functions, and the library adds the owner's condition, so a handler can't forget it.

import json { Json }
import sql { Row }
import server/db { Tx }
import server/http { SignedIn, Staff }
import server/tables
import server/verbs
import ./name { Name }
import ./piece { DancerId, Piece, Script }
import ./stated_abilities { StatedAbilities }
import ./tokens { Bearer }

// ## Callers

// In rising order, since the library knows a rank by its number. Directors are its `Staff`.
pub type Rank = dancer | director
pub Rank is Json
pub Rank is Row

// The first migration adds this account, which is a director's.
pub const admin_id = 1

pub type Router = http.Router<Bearer>

// Anyone whose token still works in this transaction.
pub check Member { signed_in: SignedIn<Bearer> }

pub Member is verbs.Caller<Bearer> {
  checks = ["current token"]

  fn enter(by: SignedIn<Bearer>, request: http.Request) { tokens.check_before_repeat(by, request) }

  fn admit(take by: SignedIn<Bearer>, _given: (), edit tx: Tx) -> Member {
    tokens.admit(by, edit tx)
    Member { signed_in: by }
  }
}

pub fn Member.account_id(self) -> Int { @signed_in.id.account_id }

// The same, of a director.
pub check Director { staff: Staff<Bearer> }

pub Director is verbs.Caller<Bearer> {
  checks = ["current token"]

  fn enter(by: Staff<Bearer>, request: http.Request) {
    tokens.check_before_repeat(http.caller_of_staff(by), request)
  }

  fn admit(take by: Staff<Bearer>, _given: (), edit tx: Tx) -> Director {
    tokens.admit(http.caller_of_staff(by), edit tx)
    Director { staff: by }
  }
}

// ## Accounts

pub type Accounts {}

Accounts is tables.OfMember {
  name = "account"
  member_column = "id"
}

pub fn all_accounts(director: Director) -> sql.Writable<Accounts, sql.Everyone> {
  Accounts.whole().for_staff(director.staff)
}

pub fn own_account(caller: Member) -> sql.Rows<Accounts> {
  Accounts.readable(caller.signed_in.owner())
}

pub data TokenOwner is Row { id: Int, rank: Rank }

// This and the next are for finding out who is calling. package.stet lets only tokens.stet use
// them.
pub fn token_owner(hash: [u8; 32]) -> TokenOwner? {
  Accounts.whole().find_by_token<TokenOwner>("token_hash", hash)
}

// The caller's account, as long as it still has this token.
pub fn account_with_token(caller: SignedIn<Bearer>, hash: [u8; 32]) -> sql.Writable<Accounts> {
  Accounts.writable(caller.owner()).where("token_hash = {hash}")
}

// ## Abilities
// Only the dancer can write these. Directors can read them.

pub type AbilityRows {}

AbilityRows is tables.OfMember {
  name = "abilities"
  member_column = "dancer_id"
}

pub fn own_abilities(dancer: Member) -> sql.Writable<AbilityRows> {
  AbilityRows.writable(dancer.signed_in.owner())
}

pub fn all_abilities(director: Director) -> sql.Rows<AbilityRows> {
  AbilityRows.whole().for_staff(director.staff).read_only()
}

pub data AbilitiesRow is Row { dancer_id: DancerId, stated: StatedAbilities }

// For judging a touring copy, whoever is calling. package.stet lets only saved_tours.stet use it.
pub fn abilities_of(cast: [DancerId]) -> sql.Rows<AbilitiesRow> {
  AbilityRows.whole().any_owner_read<AbilitiesRow>("dancer_id = any({cast})")
}

// ## Pieces
// These can be added and read. Nothing here lets a statement update or delete one.

pub data PieceRow is Row { id: Int, title: Name, script: json.AsText<Script> }

type Pieces {}

Pieces is tables.Unowned {
  name = "piece"
  Public = PieceRow
}

pub fn pieces() -> sql.Rows<PieceRow> { Pieces.readable() }

pub fn add_piece(director: Director, piece: Piece) -> sql.Statement<sql.Returning<Int>> {
  """
    insert into {Pieces.whole().for_staff(director.staff)} (title, script)
    values ({piece.script.title}, {json.AsText(piece.script)}) returning id
    """
}

// ## Touring copies

pub type Tours {}

Tours is tables.Shared {
  name = "tour"
  fixed = ["piece_id"]
}

pub fn tours() -> sql.Rows<Tours> { Tours.rows().read_only() }

pub fn editable_tours(_director: Director) -> sql.Writable<Tours, sql.Everyone> { Tours.rows() }

// For saving what a dancer loses by restating. package.stet lets only saved_tours.stet use it.
pub fn tours_danced_by(dancer: Member) -> sql.Writable<Tours, sql.Everyone> {
  Tours.rows().where("{dancer.account_id()} = any(dancer_ids)")
}
