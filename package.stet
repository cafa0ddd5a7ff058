stet 55 sha384:26ddffcae810c9e652173bd82c143449b901fbec22662ef3d37be99e9c436ea6b13803723d2f2c6d0cbd96cded67af8a

// All that this program may access. If its code needs more, stet check says what to add.
limits src/main.stet
  may listen on ($HOST or 127.0.0.1):($PORT or 8080)
  may read $BACKUP_SENT
  // `including` lets an operator link a subfolder to another disk, which they name in MORE_DATA.
  may edit ($DATA or data) including $MORE_DATA
  // src/public_routes isn't listed, so it can reach only the archive.
  only src/main, src/state, src/accounts, src/draft_routes, src/embargo_routes may use saved_state.Store, saved_state.Database.read, saved_state.Database.state
  // Elsewhere, a route that needs no sign-in wouldn't be covered by src/secrecy.
  only src/accounts, src/public_routes may use http.Anyone.admit, http.IfSignedIn.admit, http.Visitor.admit
  // Figures leave the embargo only by a logged look, or for the archive.
  only src/state may use src/embargo.Embargo.lift, src/archive.Archive.add
  // A chief comes only from the server's settings.
  only src/main may use src/state.State.appoint
  nobody may use saved_state.Tx.skip_proof
