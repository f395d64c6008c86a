stet 55 sha384:26ddffcae810c9e652173bd82c143449b901fbec22662ef3d37be99e9c436ea6b13803723d2f2c6d0cbd96cded67af8a

// All that this program may access. If its code needs more, stet check says what to add.
limits src/main.stet
  may listen on ($HOST or 127.0.0.1):($PORT or 8080)
  may read $BACKUP_SENT
  // `including` lets an operator link a subfolder to another disk, which they name in MORE_DATA.
  may edit ($DATA or data) including $MORE_DATA
  // No change is let off the rules in src/rules.stet.
  nobody may use saved_state.Tx.skip_proof
  // The library's other calls could change someone's access, past the claims in src/main.stet.
  nobody may use members.add_admin_from_env, members.remove_account, members.delete_account
  nobody may use server/password_reset except password_reset.finish, password_reset.invite_by_hand
  // A reply gets its names from a Glossary, and in no other way.
  only src/glossary may use src/glossary.Labels.name_of
