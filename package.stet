stet 55 sha384:26ddffcae810c9e652173bd82c143449b901fbec22662ef3d37be99e9c436ea6b13803723d2f2c6d0cbd96cded67af8a

// All that this program may access.
limits src/main.stet
  may listen on ($HOST or 127.0.0.1):($PORT or 8080)
  may connect to $DATABASE_URL

  // One file says which rows a statement can reach. Plain SQL can reach any.
  only src/access may use server/tables
  only src/history, src/latches, src/summaries may use src/access.alarms_of
  only src/history, src/frequent_alarms may use src/access.signals_of
  only src/floods, src/latches, src/summaries, src/frequent_alarms may use src/access.floods_of
  only src/history, src/summaries may use src/access.periods_of
  only src/past_limits may use src/access.past_limits_of
  only src/copies may use src/access.copies
  nobody may use db.unchecked
