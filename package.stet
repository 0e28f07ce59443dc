stet 55 sha384:26ddffcae810c9e652173bd82c143449b901fbec22662ef3d37be99e9c436ea6b13803723d2f2c6d0cbd96cded67af8a

// All that this program may access. If its code needs more, stet check says what to add.
limits src/main.stet
  may listen on ($HOST or 127.0.0.1):($PORT or 8080)
  may connect to $DATABASE_URL

  // One file says which rows a statement can reach. Plain SQL can reach any.
  only src/access may use server/tables
  only src/saved_tours may use src/access.abilities_of, src/access.tours_danced_by
  only src/tokens may use src/access.token_owner, src/access.account_with_token
  nobody may use db.unchecked

  // The library looks a token up as its request begins to arrive, and it may have ended since. So
  // no route takes the library's callers.
  nobody may use http.SignedIn.admit, http.IfSignedIn.admit, http.Staff.admit, http.MaybeStaff.admit
  nobody may use verbs.HasRole.admit
