stet 55 sha384:26ddffcae810c9e652173bd82c143449b901fbec22662ef3d37be99e9c436ea6b13803723d2f2c6d0cbd96cded67af8a

// All that this program may access. If its code needs more, stet check says what to add.
limits src/main.stet
  may listen on ($HOST or 127.0.0.1):($PORT or 8080)
  may read $BACKUP_SENT
  // `including` lets an operator link a subfolder to another disk, which they name in MORE_DATA.
  may edit ($DATA or data) including $MORE_DATA
  // A name may only change along with its byline, and only by its member's own request.
  only src/accounts may use members.change_name
  nobody may use members.set_name
  nobody may use members.remove_account, members.delete_account
  // A write's repeat mustn't show an old name, so a route saves through src/writes.stet.
  only src/writes may use saved_state.Database.write, attachments.receive, attachments.receive_only
  // Either would get a change past the rules in src/state_rules.stet, or past their proofs.
  nobody may use saved_state.Tx.act_for, saved_state.Tx.skip_proof
