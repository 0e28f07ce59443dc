// Whose token a request has, and how a token ends. The library signs a request in as it begins to
// arrive, and the token may end before the request is carried out. So it's checked again in each of
// the request's transactions, and a change also locks it until the commit.
import error
import keys
import server/auth
import server/db { Tx }
import server/http { SignedIn }
import ./access { Director, Rank }

// ## Signing in

// Whose token a request had when it began to arrive. The admin's has no hash, since it isn't
// stored.
pub type Bearer { pub readonly account_id: Int, token_hash: [u8; 32]? }

// The admin's token is a setting. Every other is stored, as its hash.
pub fn sign_in(request: http.SignInRequest, admin_token: keys.Key) -> auth.SignIn<Bearer> {
  proof = auth.verify_key("ADMIN_TOKEN", request.bearer(), admin_token) catch e {
    return auth.key_unavailable(e)
  }

  if proof is not none {
    admin = Bearer { account_id: access.admin_id, token_hash: none }
    return auth.by_proof_lookup_with_id(proof, _ => :found(admin, Int(Rank.director)), id_of)
  }

  auth.by_hash_with_id(request.bearer(), find_bearer, id_of)
}

fn find_bearer(hash: [u8; 32]) -> auth.LookupResult<Bearer> {
  owner = access.token_owner(hash) else return :unknown
  :found(Bearer { account_id: owner.id, token_hash: hash }, Int(owner.rank))
}

fn id_of(bearer: Bearer) -> Text { "{bearer.account_id}" }

// ## Checking again

// Lets a caller into a transaction, or fails with 401 if their token has ended.
pub fn admit(caller: SignedIn<Bearer>, edit tx: Tx) {
  hash = caller.id.token_hash else return
  if check(caller, edit tx, hash) is :change { lock(caller, edit tx, hash) }
}

// The library calls this before `admit`. If it's `admit` that refuses a repeat of a saved write,
// the library replies 409 `already_done`. So without this, a repeat whose token has ended while it
// was arriving would get that and not 401. It still can if its body is chunked or over 64 KiB,
// which README.md gives as a limit.
pub fn check_before_repeat(caller: SignedIn<Bearer>, request: http.Request) {
  if request.header("idempotency-key") is none { return }
  hash = caller.id.token_hash else return
  _ = db.snapshot(tx => check(caller, edit tx, hash))
}

type TxKind = snapshot | change

// Fails with 401 if the token has ended, and takes no lock.
//
// A route that writes also admits its caller in snapshots, where a row can't be locked, and a Tx
// doesn't say which kind it is. So this asks Postgres, in the same statement to save a round trip.
fn check(caller: SignedIn<Bearer>, edit tx: Tx, hash: [u8; 32]) -> TxKind {
  account = access.account_with_token(caller, hash)
  is_read_only = tx.one<Bool>(
    "select current_setting('transaction_read_only')::boolean from {account}"
  ) else fail error.new(401, "sign in to do this")
  if is_read_only { :snapshot } else { :change }
}

// ## Locking and ending

// Takes a lock that an account's changes share, and that `replace` has alone. It's granted in
// order, unlike a row's, so a stream of changes can't keep `replace` waiting.
fn wait_for_turn(edit tx: Tx, account_id: Int, is_shared: Bool) {
  _ = tx.one<Text>("""
    select case when {is_shared} then pg_advisory_xact_lock_shared(lock_key)::text
      else pg_advisory_xact_lock(lock_key)::text end
    from hashtextextended('token', {account_id}) as lock_key
    """)
}

// Keeps the token from ending until this change commits.
fn lock(caller: SignedIn<Bearer>, edit tx: Tx, hash: [u8; 32]) {
  wait_for_turn(edit tx, caller.id.account_id, is_shared: true)

  // A change doesn't see a token end after its first statement. But locking the row then conflicts,
  // and it's run again from the top.
  _ = tx.one<Int>("select id from {access.account_with_token(caller, hash)} for share")
}

// Ends an account's token, once the changes that have locked it are over. Fails with 404 if there's
// no such account.
pub fn replace(director: Director, edit tx: Tx, id: Int, hash: [u8; 32]) {
  wait_for_turn(edit tx, id, is_shared: false)
  tx.must_change("update {access.all_accounts(director)} set token_hash = {hash} where id = {id}")
}
