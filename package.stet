stet 56 sha384:658c0ceddce032c2ec93ad0d6c2df790ca35b82e3f3ce2910de0543e517042ed50e513aa28f6096ac7d51be6bb79e9c1

// All that this program may access. If its code needs more, stet check says what to add.
limits src/main.stet
  may listen on ($HOST or 127.0.0.1):($PORT or 8080)
  may connect to $SMTP
  may read $BACKUP_SENT
  // `including` lets an operator link a subfolder to another disk, which they name in MORE_DATA.
  may edit ($DATA or data) including $MORE_DATA
  // With these, a change could dodge the proofs of the rules, or succeed and save nothing.
  nobody may use saved_state.Tx.skip_proof, saved_state.Tx.rollback, saved_state.Tx.dry_run
  // An account has an email address. review_mail sends to it, account looks it up for an owner's
  // search, and the others call Stet's sign-in.
  only src/review_mail, src/account, src/reset, src/routes may use members.Members.get
  nobody may use members.Members.by_name, members.Members.any_by_name
  // With these, an owner could shut a customer out, or sign in as them and change their rating.
  nobody may use members.remove_account, members.end_sessions, members.set_password, members.set_name
  // Whoever gets a code from this can set that person's password.
  only src/account_mail may use password_reset.send_codes

// The sites that the page may load from or send to. It checks each address against this as it runs (stet doc NEEDS, Pages).
limits site
  may connect to self

ui site/
shared share/  // Both the server and the page may import these files, so anyone can read them.
