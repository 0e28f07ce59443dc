// Who is calling, and which rows they may reach. A statement takes each table from one of these
// functions, and the library adds the owner's condition, so a handler can't forget it.

import error
import json { Json }
import keys
import sql { Row }
import server/auth
import server/db { Tx }
import server/http { SignedIn, Staff }
import server/tables
import server/verbs
import ./name { Name }
import ./piece { DancerId, Piece, Script }
import ./stated_abilities { StatedAbilities }

// ## Callers

// In rising order, since the library knows a rank by its number. Directors are its `Staff`.
pub type Rank = dancer | director
pub Rank is Json
pub Rank is Row

// The first migration adds this account, which is a director's.
pub const admin_id = 1

// Whose token a request had when it began to arrive. The admin's has no hash, since it isn't
// stored.
pub type Bearer { account_id: Int, token_hash: [u8; 32]? }

pub type Router = http.Router<Bearer>

data TokenOwner is Row { id: Int, rank: Rank }

// The admin's token is a setting. Every other is stored, as its hash.
pub fn sign_in(request: http.SignInRequest, admin_token: keys.Key) -> auth.SignIn<Bearer> {
  proof = auth.verify_key("ADMIN_TOKEN", request.bearer(), admin_token) catch e {
    return auth.key_unavailable(e)
  }

  if proof is not none {
    admin = Bearer { account_id: admin_id, token_hash: none }
    return auth.by_proof_lookup_with_id(proof, _ => :found(admin, Int(Rank.director)), id_of)
  }

  auth.by_hash_with_id(request.bearer(), find_bearer, id_of)
}

fn find_bearer(hash: [u8; 32]) -> auth.LookupResult<Bearer> {
  owner = Accounts.whole().find_by_token<TokenOwner>("token_hash", hash) else return :unknown
  :found(Bearer { account_id: owner.id, token_hash: hash }, Int(owner.rank))
}

fn id_of(bearer: Bearer) -> Text { "{bearer.account_id}" }

// Anyone whose token still works in this transaction.
pub check Member { signed_in: SignedIn<Bearer> }

pub Member is verbs.Caller<Bearer> {
  checks = ["current token"]

  fn enter(by: SignedIn<Bearer>, request: http.Request) { check_before_repeat(by, request) }

  fn admit(take by: SignedIn<Bearer>, _given: (), edit tx: Tx) -> Member {
    hold_token(by, edit tx)
    Member { signed_in: by }
  }
}

pub fn Member.account_id(self) -> Int { @signed_in.id.account_id }

// The same, of a director.
pub check Director { staff: Staff<Bearer> }

pub Director is verbs.Caller<Bearer> {
  checks = ["current token"]

  fn enter(by: Staff<Bearer>, request: http.Request) {
    check_before_repeat(http.caller_of_staff(by), request)
  }

  fn admit(take by: Staff<Bearer>, _given: (), edit tx: Tx) -> Director {
    hold_token(http.caller_of_staff(by), edit tx)
    Director { staff: by }
  }
}

// If `admit` refuses a repeat of a write, the library replies 409 and not 401. This comes first.
fn check_before_repeat(caller: SignedIn<Bearer>, request: http.Request) {
  if request.header("idempotency-key") is none { return }
  db.snapshot(tx => hold_token(caller, edit tx))
}

// Fails with 401 if the caller's token has ended. In a change, it then can't end until the commit.
fn hold_token(caller: SignedIn<Bearer>, edit tx: Tx) {
  hash = caller.id.token_hash else return
  id = caller.id.account_id
  account = Accounts.writable(caller.owner()).where("token_hash = {hash}")

  // The database is asked, since a route that writes also admits its caller in snapshots.
  is_snapshot = tx.one<Bool>(
    "select current_setting('transaction_read_only')::boolean from {account}"
  ) else fail error.new(401, "sign in to do this")
  if is_snapshot { return }

  // A change doesn't see a token end after its first statement. But locking the row then conflicts,
  // and it's run again from the top.
  _ = tx.one<Int>("select 1 from pg_advisory_xact_lock_shared(hashtextextended('token', {id}))")
  _ = tx.one<Int>("select id from {account} for share")
}

// Ends an account's token, once the changes that hold it are over. Fails with 404 if there's no
// such account.
pub fn replace_token(director: Director, edit tx: Tx, id: Int, hash: [u8; 32]) {
  // This lock is granted in order, unlike a row's, so a stream of changes can't keep it waiting.
  _ = tx.one<Int>("select 1 from pg_advisory_xact_lock(hashtextextended('token', {id}))")
  tx.must_change("update {all_accounts(director)} set token_hash = {hash} where id = {id}")
}

// ## Accounts

pub type Accounts {}

Accounts is tables.OfMember {
  name = "account"
  member_column = "id"
}

pub fn all_accounts(director: Director) -> sql.Writable<Accounts, sql.Everyone> {
  Accounts.whole().for_staff(director.staff)
}

pub fn own_account(caller: Member) -> sql.Rows<Accounts> {
  Accounts.readable(caller.signed_in.owner())
}

// ## Abilities
// Only the dancer can write these. Directors can read them.

pub type AbilityRows {}

AbilityRows is tables.OfMember {
  name = "abilities"
  member_column = "dancer_id"
}

pub fn own_abilities(dancer: Member) -> sql.Writable<AbilityRows> {
  AbilityRows.writable(dancer.signed_in.owner())
}

pub fn all_abilities(director: Director) -> sql.Rows<AbilityRows> {
  AbilityRows.whole().for_staff(director.staff).read_only()
}

pub data AbilitiesRow is Row { dancer_id: DancerId, stated: StatedAbilities }

// For judging a touring copy, whoever is calling. package.stet lets only saved_tours.stet use it.
pub fn abilities_of(cast: [DancerId]) -> sql.Rows<AbilitiesRow> {
  AbilityRows.whole().any_owner_read<AbilitiesRow>("dancer_id = any({cast})")
}

// ## Pieces
// These can be added and read. Nothing here lets a statement update or delete one.

pub data PieceRow is Row { id: Int, title: Name, script: json.AsText<Script> }

type Pieces {}

Pieces is tables.Unowned {
  name = "piece"
  Public = PieceRow
}

pub fn pieces() -> sql.Rows<PieceRow> { Pieces.readable() }

pub fn add_piece(director: Director, piece: Piece) -> sql.Statement<sql.Returning<Int>> {
  """
    insert into {Pieces.whole().for_staff(director.staff)} (title, script)
    values ({piece.script.title}, {json.AsText(piece.script)}) returning id
    """
}

// ## Touring copies

pub type Tours {}

Tours is tables.Shared {
  name = "tour"
  fixed = ["piece_id"]
}

pub fn tours() -> sql.Rows<Tours> { Tours.rows().read_only() }

pub fn editable_tours(_director: Director) -> sql.Writable<Tours, sql.Everyone> { Tours.rows() }

// For saving what a dancer loses by restating. package.stet lets only saved_tours.stet use it.
pub fn tours_danced_by(dancer: Member) -> sql.Writable<Tours, sql.Everyone> {
  Tours.rows().where("{dancer.account_id()} = any(dancer_ids)")
}
