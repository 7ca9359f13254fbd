stet 55 sha384:26ddffcae810c9e652173bd82c143449b901fbec22662ef3d37be99e9c436ea6b13803723d2f2c6d0cbd96cded67af8a

// All that this program may access.
limits src/main.stet
  may listen on $--listen
  may read $BACKUP_SENT
  may edit $--data, data

  // Who picked what shows only in a search's outcome, which goes to the tallies, and those are
  // sent only to engineers.
  only src/search may use src/draft.interleave
  only src/search may use src/search.Search.with_coins
  only src/state may use src/search.Search.outcome
  only src/state may use src/search.Search.keeps
  only src/engineer may use src/protocol.contest_row
  only src/engineer may use src/protocol.standing_row

  // The referee is proved to pass the rankers that are answering.
  only src/referee may use src/state.State.retire_next

  only src/engineer may use src/state.State.apply

  nobody may use saved_state.Tx.skip_proof
