stet 55 sha384:26ddffcae810c9e652173bd82c143449b901fbec22662ef3d37be99e9c436ea6b13803723d2f2c6d0cbd96cded67af8a

// All that this program may access.
limits src/main.stet
  may listen on ($HOST or 127.0.0.1):($PORT or 8080)
  may read $BACKUP_SENT
  // `including` lets an operator link a subfolder to another disk, which they name in MORE_DATA.
  may edit ($DATA or data) including $MORE_DATA
  // So that the key for creating projects can't reach a reply, the log or the stored data.
  only src/founder_key may use settings.Secret.expose
  // So that no route is left out of the proofs in `State.rules`.
  nobody may use saved_state.Tx.skip_proof
  // So that a change is always made in its real caller's name.
  nobody may use saved_state.Tx.act_for
  // It covers all of an account's projects, so one project could spoil retries in another.
  nobody may use saved_state.Tx.withhold_stored_responses
