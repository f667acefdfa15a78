# Notes

## Open questions about the spec
1. **What does a subset "predict"?** Taken as the score of its own mutants: those killed, divided by
   all of them. It has to be within the tolerance of the same ratio over the whole matrix. Some
   papers instead score a test suite that is adequate for the subset, but that depends on which
   suite is picked. No mutant is taken to be equivalent.
2. **What if a later run disagrees with an earlier one?** Runs only add. A kill is never withdrawn,
   and a mutant keeps its operator. When the code changes enough to renumber its mutants, start a
   new project.
3. **Who is on a team?** A project has one owner. Builds and teammates use the project's keys, which
   may upload to it and read its answers.
4. **What if the smallest subset can't be found in time?** The problem is NP-hard. The service then
   refuses, and never suggests a subset that it hasn't shown to be the smallest.

## Rules that must always hold
1. Every mutant that some test kills is subsumed by a reported dominator.
2. No reported dominator subsumes another, so no two have the same kill set.
3. A suggested subset predicts the stored matrix's score within the tolerance that I asked for, and
   no smaller subset does.
4. Once a kill row is stored, I'm never served an answer that was computed before it.
5. An upload to one project leaves every other project's answers cached.
6. An upload is stored whole or not at all, and its kills are kept until I delete the project.
7. Only I and my project's own keys can read it or add to it.
