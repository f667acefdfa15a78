# Reviews

## 2027-01-07, at 794a8c7

One bug. No wrong answer, lost row or view of another member's project was found.

### Bug: one member can still stop everyone's uploads

**Input.** Start the server with 1 GiB (`STET_MEMORY=1073741824`), and no `MEMBER_QUOTA`.
1. Bob uploads 50,000 mutants with 20 kills each, about 5 MB, and gets their dominators.
2. Ann makes a project and 24 keys. With each key she sends `{"rows":[]}` to `POST /projects/ID/kills`
   96,000 times, each with a new `Idempotency-Key` header of 200 characters. After about 2,256,000
   requests, which took under four minutes, those get 507. `GET /projects` shows her `bytes` as 0.
3. Without that header, she uploads survivors with 400-byte names, 1,000 at a time, until refused.
4. Bob uploads one row, creates a project, and asks for his dominators.

**The right answer.** Ann is refused long before the server is full, and Bob's requests succeed.
README.md says that one member doesn't fill a server with 1 GiB, and the owner asked for just that
in the ticket "Mend the sheet's changed names, and one member filling the server".

**What it did.** Ann got 507 `memory` at 37 MB of her 268 MB quota. Bob's upload and new project got
507 `memory`, and his dominators got 503. He could work again once Ann had deleted her projects, but
the server still held about 750 MB. In another try, a restart and deleting her account didn't free
that either. It takes a hostile or runaway client, and not an ordinary build.

### For the owner to decide

NOTES.md or README.md allows each of these, but they could hurt a user.

1. **Callers queue for minutes for an answer that's too large to cache.** On 1 GiB, take 200,000
   mutants with 150-byte names, each killed by 49 of 100 tests. One request for the dominators took
   8 s. Of 16 at once, one was answered every 8 s, and the last got 504 after two minutes.
2. **One member's question can drop another's cached answer.** On 1 GiB, Bob had 20,000 dominators
   cached. Ann asked for her 130,000, all with 150-byte names, and his were computed again.
3. **A small project can get `too_hard` at an ordinary tolerance.** Take 100 operators of 10 mutants
   each, with 52 wholly killed and 48 not at all. Tolerance 0.01 got 422, though any 9 of the first
   kind with 8 of the second would do. NOTES.md says that this takes a tolerance near 0. None of
   ten projects with random scores and 30 to 200 operators was refused, even at 0.
4. **A finish without `kills` accepts a run that lacks some.** If a build splits its parts by test
   and loses one, the count of mutants still matches. The run then replaces the matrix, and killed
   mutants become survivors with no warning.

### What was tried, on the built server

- 12,000 random uploads, runs, finishes, repeats and kills of the server, against a separate model
  of the sizes, revisions, bytes, dominators, subsets and `kept` counts. All agreed.
- Odd tolerances, JSON, labels and ids. Names with quotes, NULs, line endings and formulas came back
  whole in the exact sheet. The safe one was read, but not opened in a spreadsheet.
- A stranger, another project's key, a run's id used as a project's, and repeated idempotency keys.
  A departed member's key worked for under 10 ms after the 204.
- Uploads of 8 MiB, one that touches 10,000,000 kills, and full projects with the longest names. The
  slowest dominators took 17 s. On 1 GiB with nearly the longest names and eight callers at once,
  the sheets came, but the JSON got 507.
- Eight builds uploading and asking at once, 40 hard searches beside another member's requests, and
  an upload, a deletion or a hang-up during a computation.
- Killing the server during a finish, and restarting when nearly full. It refuses to start on a data
  file that's cut in half, or on a folder that another server is using.

## 2027-01-07, a second review, at cce1239

Two bugs, which both cost time. No wrong answer or lost row was found. The bug above wasn't tried
again, and the code hasn't changed since. Servers had 1 GiB, unless another size is given.

### Bug: with a full cache, each tolerance finds the dominators again if the sheet is fetched between

**Input.**
1. Four members have 20 projects each, of 3,000 mutants that are each killed by a test of their own.
   They ask for each project's dominators once, and do nothing more. All mutants are named like
   `src/main/java/app/Parser.java:123:AOR`.
2. Ann has 200,000 mutants with such names, of 200 operators, each killed by 50 of 100 tests.
3. With no upload in between, she asks for `subset?tolerance=0.05&show=dominators` and then
   `dominators.csv`. She does the same at 0.01, and then at 0.02.

**The right answer.** The counts at 0.01 and 0.02 come at once. TICKET.md says that getting them at
another tolerance "shouldn't find the dominators again", and README.md says that other tolerances
reuse them "until the matrix changes". NOTES.md lets a member with over half of the cache lose
answers first, but also says that what the counts need is kept even where the list is too large.

**What it did.** All six requests took 4 to 6.5 s, so neither the counts nor the sheet ever came from
the cache. Without step 1, the first two took 5 s and the other four took under 0.1 s.

### Bug: uploading a test at a time takes minutes, and writes gigabytes

**Input.** 10,000 mutants are each killed by a random 1,000 of 5,000 tests. A build uploads each
test's results as they come, so it makes 5,000 uploads of about 2,000 rows like
`{"mutant":"m1","operator":"AOR","killed_by":["t7"]}`. NOTES.md allows that, since a mutant's kill
set is the union of its rows.

**The right answer.** About 11 s, with 66 MB written to disk. That's what the very same rows took, in
as many uploads, when they were in order of mutant.

**What it did.** It took 225 s and wrote 15.5 GB, for a project that counts about 40 MB. With 20,000
mutants that are each killed by 200 of 2,000 tests, it was 42 s and 1.5 GB, against 4 s and 24 MB.
No single upload was long, and the dominators were the same in either order.

### For the owner to decide

These may be just how the server library holds off callers, but ordinary users could meet them.

1. **Parts that are sent at once can get 500.** Two full runs were sent to an empty server at the
   same moment, each in 20 parts of 3.5 MB. Nearly half of the parts got 500 `unsure`, with no
   `Retry-After`. One such run alone was accepted. Sending the refused parts again gave the right
   sizes, but README.md says that parts may come at once, and doesn't tell a build to retry.
2. **One member's slow questions hold up another's small one.** Ann had five projects of 199,000
   mutants, each killed by 50 of 54 tests, and asked for all their dominators and counts at once.
   Bob's 3,000 dominators, which take 0.1 s, took up to 45 s. His uploads weren't held up.

### What was tried, on the built server

- A data file that can't grow, as a stand-in for a full disk, with a restart and then room again.
  Writes got 507, even a finish and revoking a key, and nothing was lost. A disk that's really full
  wasn't tried, and nor was opening the safe sheet in a spreadsheet.
- Syncs that fail while three builds upload and two ask. Every accepted row survived a kill, and no
  answer was stale or had a row that wasn't kept.
- The data folder reached through a link, and moved or replaced while in use. SIGTERM during a
  computation, and a kill just after deleting a full project.
- Logging in, revoking, finishing and leaving with the memory full. Asking again after a computation
  was stopped for memory, or after its caller and those waiting had hung up.
- Filling a quota with the shortest names, or with repeated tests, which took at most 320 MB.
  Deleting and refilling projects during slow computations took 860 MB. Some of that member's own
  requests then failed, but none of another's.
- Leaving with 100 projects, 10,000 keys and 500 open runs, and killing the server at once. The keys
  still worked just after the restart, and were refused a second later.
- On 24 GiB, 200,000 dominators with the longest names, made of quotes, formulas or control
  characters. The JSON and both sheets each came within 3 s.
- Bodies that are cut short, doubled, chunked or compressed, and a key on routes that aren't for keys.
