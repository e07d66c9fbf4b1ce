stet 55 sha384:26ddffcae810c9e652173bd82c143449b901fbec22662ef3d37be99e9c436ea6b13803723d2f2c6d0cbd96cded67af8a

// All that this program may access. If its code needs more, stet check says what to add.
limits src/main.stet
  may listen on ($HOST or 127.0.0.1):($PORT or 8080)
  may read $BACKUP_SENT
  // `including` lets an operator link a subfolder to another disk, which they name in MORE_DATA.
  may edit ($DATA or data) including $MORE_DATA
  may connect to $SMTP
  // This would let a change out of the proofs in State.rules.
  nobody may use saved_state.Tx.skip_proof
  // This finds a stranger by an address that they only typed, so it mustn't grant a right.
  only src/admins, src/bars, src/planners may use members.Members.any_by_name
  // This can change an admin's account, which no request may do.
  only src/admins may use members.allowed_by_app
  // So a new route for plans, stacks, keys, planners or bars has to name a role.
  only src/accounts, src/addresses, src/boxes, src/shipments, src/weighings may use http.SignedIn.admit, http.Anyone.admit
  nobody may use http.IfSignedIn.admit, http.MaybeStaff.admit, http.Visitor.admit
