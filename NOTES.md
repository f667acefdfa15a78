# Notes

## Rules that must always hold
1. Every mutant that some test kills is subsumed by a reported dominator.
2. No reported dominator subsumes another, so no two have the same kill set.
3. A suggested subset predicts the stored matrix's score within the tolerance that I asked for, and
   no smaller subset does.
4. Every answer comes from my project's whole matrix as it now is. None was computed before the
   matrix last changed, and none comes from part of a run, or from a mix of old and new, even if the
   server is killed while finishing.
5. An upload to one project leaves every other project's answers cached. However much one member
   asks, the others' answers stay cached while they take at most half of the cache, and each new
   answer fits beside them.
6. An upload or a run's part is stored whole or not at all. Nothing takes a kill from my project but
   deleting it, or finishing one of its own runs, which leaves it exactly that run's mutants,
   operators and kills.
7. Only I and my project's own keys can read it, add to it or use its runs. Other members and keys
   get 404, as if it didn't exist.
8. The exact sheet has every dominator's name and operator just as I uploaded them, and no cell of
   the safe sheet runs as a formula.
9. No upload or part takes me over my quota, even when several arrive at once. The bytes that count
   against me, and that I'm shown, are those of my own projects and open runs, and nobody else's.
10. A dominator is counted as kept just when a suggested operator has a mutant with its kill set.
    Asking for those counts never changes which operators are suggested.
11. However many requests one member sends, they don't fill a server with 1 GiB.
12. A good upload or part never gets 500 because others arrived with it.
13. The order and grouping of my rows never change my kills or dominators.

## Other rules

### Uploads
- A mutant's kill set is the union of all its rows. An upload that gives it a second operator gets
  409 `other_operator`.
- Names are compared exactly, and can't be empty. A mutant's may have 500 bytes, an operator's or a
  project's 200, and a test's 1,000.
- A row with an unknown field gets 400 `unknown_name`, and a body over the limit gets 413
  `too_large`.
- An upload that says nothing new stores nothing, so the project's answers stay cached.
- Uploads and parts of over 64 KiB are stored one at a time, whoever sent them. One gets 503 `busy`
  if it has waited for 45 seconds, or if those that are waiting leave it too little memory. If none
  is waiting and the stored rows leave it too little, it gets 507.

### Runs
- A run's label is read as a key's is. It may be empty or used twice, and over 200 characters gets
  400 `bad_label`.
- Any of a project's keys may use any of its runs, which outlast the key that opened them, and never
  expire.
- A finish's `mutants` and `kills` are compared with the run's distinct ones, and a negative `kills`
  gets 400. A repeated finish isn't compared with anything.
- A run that holds just what the matrix does, in any order, still counts as finished, and drops the
  earlier runs.
- Replacing a full project with a full run doesn't hold up other members' uploads for two seconds.

### Answers
- Dominators are listed by name, in byte order. Of mutants with the same kill set, the first is the
  one reported.
- Every mutant counts in a score, since none is taken to be equivalent.
- A subset has at least one operator, and a score that's exactly at the tolerance is within it. A
  project with no mutants gets 409 `no_mutants`.
- Of the smallest subsets, the one with the fewest mutants is suggested, since it's cheapest to run.
  If the search runs out of steps while comparing them, it's the cheapest found so far.
- A search that has found no subset after 500 million steps, or a few seconds, gets 422 `too_hard`.
  That can happen to a small project at an ordinary tolerance. It does at 0.01 for 100 operators of
  10 mutants each, with 52 wholly killed and 48 not at all.
- A request gets 503 `still_changing` if the matrix changes during each of three tries to compute
  its answer. A subset and its counts of dominators share those tries.
- An unknown or empty `show` or `names` gets 400, and so does one that's given twice.
- In the safe sheet, a name that a spreadsheet would run as a formula has a ' before it, and so does
  such a part after a comma, a semicolon, a tab or a line ending. A spreadsheet may still turn `007`
  or `12:30` into a number or a time. Only the safe sheet begins with a byte-order mark.

### The cache
- Both sheets and the JSON share one cached answer, and so do all the ways to write a tolerance.
- The first `show=dominators` at a revision finds the dominators, even if their list is cached,
  unless the subset is refused. It caches the *keepers*, which say which dominators each operator
  keeps. They take under 2 MB, so they fit even where the list doesn't.
- The cache has a 32nd of the server's memory, holds only answers that can still be served, and is
  empty after a restart. When it's full, the project that was asked about longest ago loses its
  answers, but a member who would have over half of the room loses theirs first. So several accounts
  together, or one answer that doesn't fit beside the others', can still push out other members'.
  A project's other answers never push out its keepers. One that doesn't fit beside them, or only
  would by breaking rule 5, isn't cached.
- Callers who ask the same question at once take turns, so an answer that's too large for the cache
  is computed for each in turn. The largest takes about 150 MB, so it's only cached on a server with
  5 GB.

### Limits and quotas
- An upload that would pass a project's limit gets 409 `conflict`. If it passes the member's quota
  too, it gets `member_quota`, whose message gives the quota. Exactly at either is allowed.
- A member who is over a quota that was lowered loses nothing. They can still read, ask, delete,
  create a project, and send rows that say nothing new.
- With a `MEMBER_QUOTA` that's empty, written as `1e3` or `200MB`, or 2^63 or more, the server
  doesn't start, and says why. If the server's memory isn't known, it's taken to be 1 GiB.

### Deleting, and a full server
- The rows of a deleted project, a dropped run or a replaced matrix are swept away over the next
  moments. While those and the owner's other rows are over the quota, uploads and parts for the
  owner's projects wait. One that has waited for a minute gets 503 `still_deleting`, and stores
  nothing. A new project or run waits in the same way while its owner has 1,000 unswept matrices.
- A run can be finished or dropped even when the server's memory is full, though a finish, or
  dropping an empty run, may get 507 after a restart with barely enough.
- If a server can start, deleting a project or an account frees its memory. On a full server, or
  when their owner leaves, a project's keys get 404 for a moment before they get 401. A full server
  can't check a password, so a member who needs theirs to leave gets 503, and can delete projects
  first.
- A server that starts with its disk or its memory full has to count a member's rows for each upload
  and list, which is slower, until it's restarted with room.
