// Who is calling, and which rows they may reach. A statement takes each table from one of these
// functions, and the library adds the owner's condition, so a handler can't forget it.

import json { Json }
import keys
import sql { Row }
import server/auth
import server/http { SignedIn, Staff }
import server/tables
import ./name { Name }
import ./piece { DancerId, Piece, Script, Seconds }
import ./plan { Skills }

// ## Callers

// In rising order, since the library knows a rank by its number. Directors are its `Staff`.
pub type Rank = dancer | director
pub Rank is Json
pub Rank is Row

// The first migration adds this account, which is a director's.
pub const admin_id = 1

data TokenOwner is Row { id: Int, rank: Rank }

// The admin's token is a setting. Every other is stored, as its hash.
pub fn sign_in(request: http.SignInRequest, admin_token: keys.Key) -> auth.SignIn<Text> {
  proof = auth.verify_key("ADMIN_TOKEN", request.bearer(), admin_token) catch e {
    return auth.key_unavailable(e)
  }

  if proof is not none {
    return auth.by_proof_lookup(proof, _ => :found("{admin_id}", Int(Rank.director)))
  }

  auth.by_hash(request.bearer(), hash => {
    owner = Accounts.whole().find_by_token<TokenOwner>("token_hash", hash) else return :unknown
    :found("{owner.id}", Int(owner.rank))
  })
}

pub fn account_id(caller: SignedIn<Text>) -> Int {
  caller.id.to_int() else panic("sign_in names a caller by their account's id")
}

// ## Accounts

pub type Accounts {}

Accounts is tables.OfMember {
  name = "account"
  member_column = "id"
}

pub fn all_accounts(director: Staff<Text>) -> sql.Writable<Accounts, sql.Everyone> {
  Accounts.whole().for_staff(director)
}

pub fn own_account(caller: SignedIn<Text>) -> sql.Rows<Accounts> {
  Accounts.readable(caller.owner())
}

// ## Abilities
// Only the dancer can write these. Directors can read them.

pub type AbilityRows {}

AbilityRows is tables.OfMember {
  name = "abilities"
  member_column = "dancer_id"
}

pub fn own_abilities(dancer: SignedIn<Text>) -> sql.Writable<AbilityRows> {
  AbilityRows.writable(dancer.owner())
}

pub fn all_abilities(director: Staff<Text>) -> sql.Rows<AbilityRows> {
  AbilityRows.whole().for_staff(director).read_only()
}

pub data StatedAbilities is Row {
  dancer_id: DancerId,
  skills: Skills,
  crossing_seconds: Seconds,
  rest_seconds: Seconds?,
  max_stage_seconds: Seconds?,
}

// For judging a touring copy, whoever is calling. package.stet lets only saved_tours.stet use it.
pub fn abilities_of(cast: [DancerId]) -> sql.Rows<StatedAbilities> {
  AbilityRows.whole().any_owner_read<StatedAbilities>("dancer_id = any({cast})")
}

// ## Pieces
// These can be added and read. Nothing here lets a statement update or delete one.

pub data PieceRow is Row { id: Int, title: Name, script: json.AsText<Script> }

type Pieces {}

Pieces is tables.Unowned {
  name = "piece"
  Public = PieceRow
}

pub fn pieces() -> sql.Rows<PieceRow> { Pieces.readable() }

pub fn add_piece(director: Staff<Text>, piece: Piece) -> sql.Statement<sql.Returning<Int>> {
  """
    insert into {Pieces.whole().for_staff(director)} (title, script)
    values ({piece.script.title}, {json.AsText(piece.script)}) returning id
    """
}

// ## Touring copies

pub type Tours {}

Tours is tables.Shared {
  name = "tour"
  fixed = ["piece_id"]
}

pub fn tours() -> sql.Rows<Tours> { Tours.rows().read_only() }

pub fn editable_tours(_director: Staff<Text>) -> sql.Writable<Tours, sql.Everyone> { Tours.rows() }

// For saving what a dancer loses by restating. package.stet lets only saved_tours.stet use it.
pub fn tours_danced_by(dancer: SignedIn<Text>) -> sql.Writable<Tours, sql.Everyone> {
  Tours.rows().where("{account_id(dancer)} = any(dancer_ids)")
}
