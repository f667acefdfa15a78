stet 55 sha384:26ddffcae810c9e652173bd82c143449b901fbec22662ef3d37be99e9c436ea6b13803723d2f2c6d0cbd96cded67af8a

// All that this program may access. If its code needs more, stet check says what to add.
limits src/main.stet
  may listen on ($HOST or 127.0.0.1):($PORT or 8080)
  may read $BACKUP_SENT
  // `including` lets an operator link a subfolder to another disk, which they name in MORE_DATA.
  may edit ($DATA or data) including $MORE_DATA
  // The shelves give an answer to whoever asks, so this module checks the caller first.
  only src/answer_cache may use src/answer_cache.Kept
  // This needs no Grant, so it's only for the cache and its claims.
  only src/answer_cache, src/reports may use src/matrices.Matrices.revision_of
  // Nor do these, so they're only for the quota.
  only src/quota may use src/matrices.Matrices.bytes_of, src/matrices.Matrices.matrices_of
  only src/state may use src/matrices.Matrices.bytes_in
  nobody may use saved_state.Tx.skip_proof
