stet 55 sha384:26ddffcae810c9e652173bd82c143449b901fbec22662ef3d37be99e9c436ea6b13803723d2f2c6d0cbd96cded67af8a

// All that this program may access. If its code needs more, stet check says what to add.
limits src/main.stet
  may listen on ($HOST or 127.0.0.1):($PORT or 8080)
  may connect to $DATABASE_URL

  // One file says which rows a statement can reach. Plain SQL can reach any (stet doc POSTGRES).
  only src/access may use server/tables
  only src/access may use members.allowed_by_app
  only src/codes may use src/access.member_codes
  nobody may use db.unchecked

  // Before you list another function, see that it can't change who is in the lab without a
  // permission from `allowed_by_app`. If it takes one, claim in src/main.stet that it needs the
  // caller's password.
  nobody may use server/members except members.allowed_by_app, members.add_admin_from_env, members.log_in, members.Login.new, members.log_out, members.end_session, members.confirm_password, members.new_password, members.no_password, members.set_password, members.set_role, members.disable, members.enable, members.end_sessions
  nobody may use server/password_reset except password_reset.invite_by_hand, password_reset.finish
  only src/main may use members.add_admin_from_env
