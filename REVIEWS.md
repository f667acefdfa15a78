# Reviews

## 2027-01-07, at 794a8c7

One bug. No wrong answer, lost row or view of another member's project was found.

### Bug: one member can still stop everyone's uploads

**Input.** Start the server with 1 GiB (`STET_MEMORY=1073741824`), and no `MEMBER_QUOTA`.
1. Bob uploads 50,000 mutants with 20 kills each, about 5 MB, and gets their dominators.
2. Ann makes a project and 24 keys. With each key she sends `{"rows":[]}` to `POST /projects/ID/kills`
   96,000 times, each with a new `Idempotency-Key` header of 200 characters. After about 2,256,000
   requests, which took under four minutes, those get 507. `GET /projects` shows her `bytes` as 0.
3. Without that header, she uploads survivors with 400-byte names, 1,000 at a time, until refused.
4. Bob uploads one row, creates a project, and asks for his dominators.

**The right answer.** Ann is refused long before the server is full, and Bob's requests succeed.
README.md says that one member doesn't fill a server with 1 GiB, and the owner asked for just that
in the ticket "Mend the sheet's changed names, and one member filling the server".

**What it did.** Ann got 507 `memory` at 37 MB of her 268 MB quota. Bob's upload and new project got
507 `memory`, and his dominators got 503. He could work again once Ann had deleted her projects, but
the server still held about 750 MB. In another try, a restart and deleting her account didn't free
that either. It takes a hostile or runaway client, and not an ordinary build.

### For the owner to decide

NOTES.md or README.md allows each of these, but they could hurt a user.

1. **Callers queue for minutes for an answer that's too large to cache.** On 1 GiB, take 200,000
   mutants with 150-byte names, each killed by 49 of 100 tests. One request for the dominators took
   8 s. Of 16 at once, one was answered every 8 s, and the last got 504 after two minutes.
2. **One member's question can drop another's cached answer.** On 1 GiB, Bob had 20,000 dominators
   cached. Ann asked for her 130,000, all with 150-byte names, and his were computed again.
3. **A small project can get `too_hard` at an ordinary tolerance.** Take 100 operators of 10 mutants
   each, with 52 wholly killed and 48 not at all. Tolerance 0.01 got 422, though any 9 of the first
   kind with 8 of the second would do. NOTES.md says that this takes a tolerance near 0. None of
   ten projects with random scores and 30 to 200 operators was refused, even at 0.
4. **A finish without `kills` accepts a run that lacks some.** If a build splits its parts by test
   and loses one, the count of mutants still matches. The run then replaces the matrix, and killed
   mutants become survivors with no warning.

### What was tried, on the built server

- 12,000 random uploads, runs, finishes, repeats and kills of the server, against a separate model
  of the sizes, revisions, bytes, dominators, subsets and `kept` counts. All agreed.
- Odd tolerances, JSON, labels and ids. Names with quotes, NULs, line endings and formulas came back
  whole in the exact sheet. The safe one was read, but not opened in a spreadsheet.
- A stranger, another project's key, a run's id used as a project's, and repeated idempotency keys.
  A departed member's key worked for under 10 ms after the 204.
- Uploads of 8 MiB, one that touches 10,000,000 kills, and full projects with the longest names. The
  slowest dominators took 17 s. On 1 GiB with nearly the longest names and eight callers at once,
  the sheets came, but the JSON got 507.
- Eight builds uploading and asking at once, 40 hard searches beside another member's requests, and
  an upload, a deletion or a hang-up during a computation.
- Killing the server during a finish, and restarting when nearly full. It refuses to start on a data
  file that's cut in half, or on a folder that another server is using.
