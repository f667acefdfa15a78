# Notes

## Open questions about the spec
1. **What does a subset "predict"?** Taken as the score of its own mutants: those killed, divided by
   all of them. It has to be within the tolerance of the same ratio over the whole matrix. Some
   papers instead score a test suite that is adequate for the subset, but that depends on which
   suite is picked. No mutant is taken to be equivalent.
2. **What if a later run disagrees with an earlier one?** Runs only add. A kill is never withdrawn,
   and a mutant keeps its operator. When the code changes enough to renumber its mutants, start a
   new project.
3. **Who is on a team?** A project has one owner. Builds and teammates use the project's keys, which
   may upload to it and read its answers.
4. **What if the smallest subset can't be found in time?** The problem is NP-hard. The service then
   refuses, and never suggests a subset that it hasn't shown to be the smallest.
5. **Who loses answers when the cache is full?** A member who has over half of it pays first, and
   then the project that was asked about longest ago. So others can still be pushed out by several
   accounts together, or by one answer that doesn't fit beside theirs. The alternative is never to
   drop a current answer, and then a full cache would keep no new ones.
6. **Who may sign up, and how much may they store?** Anyone may, and one member's quotas come to
   about 20 GB. On a smaller server they can fill its memory, and then uploads and large answers
   fail for everyone until a project is deleted. The alternatives are invitations, or a quota for
   each member that suits the server.
7. **Does every answer have to be cached?** One that's larger than the whole cache isn't, so callers
   who ask at once wait for a computation each. The largest takes about 150 MB, which needs a server
   with 5 GB. The alternative is to give the cache more of the memory.

## Rules that must always hold
1. Every mutant that some test kills is subsumed by a reported dominator.
2. No reported dominator subsumes another, so no two have the same kill set.
3. A suggested subset predicts the stored matrix's score within the tolerance that I asked for, and
   no smaller subset does.
4. Once a kill row is stored, I'm never served an answer that was computed before it.
5. An upload to one project leaves every other project's answers cached.
6. An upload is stored whole or not at all, and its kills are kept until I delete the project.
7. Only I and my project's own keys can read it or add to it.
8. However much one member asks, the others' answers stay cached while they take at most half of the
   cache, and each new answer fits beside them.
9. The exact sheet has every dominator's name and operator just as I uploaded them, and no cell of
   the safe sheet runs as a formula.

## Other rules
- A mutant's kill set is the union of all its rows. Names are compared exactly.
- A mutant's name may have 500 bytes, an operator's or a project's 200, and a test's 1,000.
- An upload that gives a mutant a second operator gets 409 `other_operator`, and one that would pass
  a quota gets 409 too.
- An upload that says nothing new stores nothing, so the project's answers stay cached.
- Dominators are listed by name, in byte order. Of mutants with the same kill set, the first is the
  one reported.
- A subset has at least one operator, and a score that's exactly at the tolerance is within it. A
  project with no mutants gets 409 `no_mutants`.
- Of the smallest subsets, the one with the fewest mutants is suggested, since it's cheapest to run.
  If the search runs out of steps while comparing them, it's the cheapest found so far.
- A search that has found no subset after 500 million steps, or a few seconds, gets 422 `too_hard`.
  That takes dozens of operators and a tolerance near 0.
- If a row is stored while an answer is being computed, it's computed again. After three tries the
  request gets 503 `still_changing`.
- Answers are cached in a 32nd of the server's memory. A project's are forgotten when its rows
  change or it's deleted, so only answers that can still be served take room. If those don't fit,
  the project that was asked about longest ago loses its answers, but a member who would have over
  half of the room loses theirs first. A restart drops them all.
- Callers who ask the same question at once take turns, and share the first one's answer. One that's
  too large for the cache is computed for each of them.
- In the safe sheet, a name that a spreadsheet would run as a formula has a ' before it, and so does
  such a part after a comma, a semicolon, a tab or a line ending. A spreadsheet may still turn `007`
  or `12:30` into a number or a time. Only the safe sheet begins with a byte-order mark.
- Both sheets and the JSON share one cached answer. Any other `names`, even an empty one, gets 400.
- Someone else's project gets 404, as if it didn't exist.
