stet 55 sha384:26ddffcae810c9e652173bd82c143449b901fbec22662ef3d37be99e9c436ea6b13803723d2f2c6d0cbd96cded67af8a

// All that this program may access. If its code needs more, stet check says what to add.
limits src/main.stet
  may listen on ($HOST or 127.0.0.1):($PORT or 8080)
  may read $BACKUP_SENT
  // `including` lets an operator link a subfolder to another disk, which they name in MORE_DATA.
  may edit ($DATA or data) including $MORE_DATA

  // These are the only ways to the real ground, and to what's in a note.
  only src/access, src/commissions, src/walks may use src/state.State.ground
  only src/access may use src/state.State.note
  only src/privacy may use src/state.State.replace_ground, src/state.State.replace_stop

  // So no other module can put the hosting key in a reply or a log.
  only src/access may use settings.Secret.expose

  // This would let a change get past the proofs of State.rules.
  nobody may use saved_state.Tx.skip_proof
