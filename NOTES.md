# Notes

## Rules that must always hold
1. Every mutant that some test kills is subsumed by a reported dominator.
2. No reported dominator subsumes another, so no two have the same kill set.
3. A suggested subset predicts the stored matrix's score within the tolerance that I asked for, and
   no smaller subset does.
4. Once a kill row is stored, I'm never served an answer that was computed before it.
5. An upload to one project leaves every other project's answers cached.
6. An upload or a run's part is stored whole or not at all. Nothing but finishing one of its own
   runs, or deleting it, takes a kill from my project.
7. Only I and my project's own keys can read it, add to it or use its runs.
8. However much one member asks, the others' answers stay cached while they take at most half of the
   cache, and each new answer fits beside them.
9. The exact sheet has every dominator's name and operator just as I uploaded them, and no cell of
   the safe sheet runs as a formula.
10. No upload or part takes a member over their quota, even when several arrive at once, and the
    bytes that I'm shown are those of what I have stored, including my open runs.
11. What another member stores never counts against me, or shows in my numbers.
12. Once a run is finished, the matrix has exactly its mutants, operators and kills, and I'm never
    served an answer from the matrix that it replaced.
13. No answer comes from part of a run, or from a mix of old and new, even if the server is killed
    while finishing.
14. A dominator is counted as kept just when a suggested operator has a mutant with its kill set.
15. Asking for the counts of dominators never changes which operators are suggested.
16. However many requests one member sends, they don't fill a server with 1 GiB.
17. A good upload or part never gets 500 because others arrived with it.
18. The order and grouping of my rows never change my kills or dominators.

## Other rules
- A project has one owner. Builds and teammates use its keys.
- Uploads only add. A mutant's kill set is the union of all its rows, and it keeps its operator, so
  code that has changed enough to renumber its mutants needs a run. Names are compared exactly.
- A run's label is read as a key's is. It may be empty or used twice, and over 200 characters gets
  400 `bad_label`. Any of a project's keys may use any of its runs, which outlast the key that opened
  them, and never expire.
- A finish's `mutants` and `kills` are compared with the run's distinct ones, so what was sent twice
  counts once. A negative `kills` gets 400. A repeated finish isn't compared with anything.
- A run that holds just what the matrix does still counts as finished, and drops the earlier runs.
  The order of its rows and parts makes no difference.
- Replacing a full project with a full run doesn't hold up other members' uploads for two seconds.
- Adding a kill to a project or a run costs about the same on average, however many its mutant has.
- A mutant's name may have 500 bytes, an operator's or a project's 200, and a test's 1,000.
- An upload that gives a mutant a second operator gets 409 `other_operator`, and one that would pass
  a project's quota gets 409 `conflict`. One that passes the member's gets `member_quota` instead,
  whose message gives the quota. Exactly at a quota is allowed.
- A member who is over a quota that was lowered loses nothing. They can still read, ask, delete,
  create a project, and send rows that say nothing new.
- The rows of a deleted project, a dropped run or a replaced matrix are swept away over the next
  moments. While those and the owner's other rows are over the quota, uploads and parts for the
  owner's projects wait. One that has waited for a minute gets 503 `still_deleting`, and stores
  nothing. A new project or run waits in the same way while its owner has 1,000 of those left.
- Uploads and parts of over 64 KiB are stored one at a time, whoever sent them. One gets 503 `busy`
  if it has waited for 45 seconds, or if those that are waiting leave it too little memory. If none
  is waiting and the stored rows leave it too little, it gets 507.
- A run can be finished or dropped even when the server's memory is full, though a finish, or
  dropping an empty run, may get 507 after a restart with barely enough.
- If a server can start, deleting a project or an account frees its memory. On a full server, or
  when their owner leaves, a project's keys get 404 for a moment before they get 401. A full server
  can't check a password, so a member who needs theirs to leave gets 503, and can delete projects
  first.
- Projects from before there was a quota of bytes count in full.
- With a `MEMBER_QUOTA` that's empty, written as `1e3` or `200MB`, or 2^63 or more, the server doesn't
  start, and says why. If the server's memory isn't known, it's taken to be 1 GiB.
- A server that starts with its disk or its memory full has to count a member's rows for each upload
  and list, which is slower, until it's restarted with room.
- An upload that says nothing new stores nothing, so the project's answers stay cached.
- Dominators are listed by name, in byte order. Of mutants with the same kill set, the first is the
  one reported.
- A subset predicts the score of its own mutants: those killed, divided by all of them. That's
  compared with the same ratio over the whole matrix. No mutant is taken to be equivalent.
- A subset has at least one operator, and a score that's exactly at the tolerance is within it. A
  project with no mutants gets 409 `no_mutants`.
- Of the smallest subsets, the one with the fewest mutants is suggested, since it's cheapest to run.
  If the search runs out of steps while comparing them, it's the cheapest found so far.
- A search that has found no subset after 500 million steps, or a few seconds, gets 422 `too_hard`.
  That takes dozens of operators and a tolerance near 0. A subset that hasn't been shown to be the
  smallest is never suggested.
- If a row is stored while an answer is being computed, it's computed again. After three tries the
  request gets 503 `still_changing`. A subset and its counts of dominators are for the same revision,
  and share those three tries.
- The first `show=dominators` at a revision finds the dominators, even if their list is cached. What
  the counts need is then cached for every tolerance, as an answer of its own. That takes under 2 MB,
  so it's kept even where the list is too large. A subset that's refused finds no dominators.
- Any other `show`, even an empty one, or `show` given twice, gets 400.
- Answers are cached in a 32nd of the server's memory. A project's are forgotten when its rows
  change or it's deleted, so only answers that can still be served take room. If those don't fit,
  the project that was asked about longest ago loses its answers, but a member who would have over
  half of the room loses theirs first. So several accounts together, or one answer that doesn't fit
  beside the others', can still push those out. A restart drops them all.
- A project's other answers never push out what its counts need. One that doesn't fit beside that,
  or only would by breaking rule 8, isn't cached.
- Callers who ask the same question at once take turns, and share the first one's answer. One that's
  too large for the cache is computed for each of them. The largest takes about 150 MB, so it's only
  cached on a server with 5 GB.
- In the safe sheet, a name that a spreadsheet would run as a formula has a ' before it, and so does
  such a part after a comma, a semicolon, a tab or a line ending. A spreadsheet may still turn `007`
  or `12:30` into a number or a time. Only the safe sheet begins with a byte-order mark.
- Both sheets and the JSON share one cached answer. Any other `names`, even an empty one, gets 400.
- Someone else's project gets 404, as if it didn't exist.
