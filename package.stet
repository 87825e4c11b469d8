stet 55 sha384:26ddffcae810c9e652173bd82c143449b901fbec22662ef3d37be99e9c436ea6b13803723d2f2c6d0cbd96cded67af8a

// All that this program may access. If its code needs more, stet check says what to add.
limits src/main.stet
  may listen on ($HOST or 127.0.0.1):($PORT or 8080)
  may read $BACKUP_SENT
  // `including` lets an operator link a subfolder to another disk, which they name in MORE_DATA.
  may edit ($DATA or data) including $MORE_DATA
  // A day's luck would tell a player every closure in advance.
  only src/daily may use src/season.Season.luck
  // It takes one of these to remove another member, which closes their airline, or to give a role.
  only src/referee may use members.allowed_by_app, members.as_staff
  // The rules in src/state_rules.stet are proved for every change.
  nobody may use saved_state.Tx.skip_proof
