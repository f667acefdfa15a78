# Selective Operator Advisor

This HTTP service helps test engineers make mutation testing cheaper. A build uploads the results of
testing every mutant, and the service says which mutants and operators are worth running each night.

Mutation testing judges a test suite by putting small faults in the code. Each faulty version is a
**mutant**, and the kind of edit that made it is its **operator**. For example, the operator AOR
might replace a `+` with a `-`. A test **kills** a mutant if it fails on it. A mutant's **kill set**
is all the tests that kill it, and a project's **kill matrix** has every mutant's kill set. The
**mutation score** is the fraction of the mutants that some test kills.

Running the tests against every mutant is slow, so the service offers two ways to run fewer:

- **Run only the dominators.** One mutant **subsumes** another if some test kills it, and every test
  that kills it also kills the other. The other then tells you nothing new. The **dominators** are
  the fewest mutants that together subsume every killed one. So a choice of your tests that kills
  the dominators kills all the mutants that the whole suite did.
- **Run only a few operators.** You choose a **tolerance**, and the service suggests the smallest
  **subset** of the operators whose mutants alone have a score that close to the full score.

## An example

**Run the service on a network whose users are trusted.** Anyone who can reach it may sign up, and
several accounts together can fill a server, even though each has a quota.

Build the server and start it. It keeps its data in the folder `data`.

    stet build
    tmp/main

The rest runs in a second shell, and needs curl and Python 3. Sign up, create a project, and make a
key for its build:

    URL=http://127.0.0.1:8080
    field() { python3 -c "import json, sys; print(json.load(sys.stdin)['$1'])"; }
    ME="Authorization: Bearer $(curl -s $URL/join --json '{"name":"ann","password":"a long password"}' | field token)"
    PROJECT=$URL/projects/$(curl -s $URL/projects -H "$ME" --json '{"name":"parser"}' | field id)
    KEY="Authorization: Bearer $(curl -s $PROJECT/keys -H "$ME" --json '{"label":"nightly"}' | field key)"

Upload a row for every mutant, including those that no test killed. Each reply is shown here after a
`#`. This one gives the matrix's size, and its `revision`, which goes up whenever the matrix changes.

    curl -s $PROJECT/kills -H "$KEY" --json '{"rows":[
      {"mutant":"m1","operator":"AOR","killed_by":["adds","sums"]},
      {"mutant":"m2","operator":"ROR","killed_by":["adds"]},
      {"mutant":"m3","operator":"ROR","killed_by":[]},
      {"mutant":"m4","operator":"LCR","killed_by":[]}]}'
    # {"revision":1,"mutants":4,"operators":3,"tests":2,"kills":3}

Ask for the dominators. The only test that kills `m2` also kills `m1`, so `m2` subsumes it. Your
`computed_at` will differ, and stays the same for as long as the answer is cached.

    curl -s $PROJECT/dominators -H "$KEY"
    # {"revision":1,"computed_at":"2027-01-07T09:00:01.204518Z",
    #  "dominators":[{"mutant":"m2","operator":"ROR","kills":1}]}

Ask for the fewest operators that predict the score to within 0.05, or five percentage points. Half
of ROR's mutants are killed, and so are half of all the mutants, so ROR is enough.

    curl -s "$PROJECT/subset?tolerance=0.05&show=dominators" -H "$KEY"
    # {"revision":1,"computed_at":"2027-01-07T09:00:02.731906Z","operators":["ROR"],
    #  "predicted":{"mutants":2,"killed":1,"score":0.500000},
    #  "full":{"mutants":4,"killed":2,"score":0.500000},
    #  "dominators":{"total":1,"kept":1}}

Download the dominators as a sheet, to paste into your build's settings:

    curl -s "$PROJECT/dominators.csv?names=exact" -H "$KEY"
    # mutant,operator
    # m2,ROR

## Using the answers

**A subset that keeps few dominators may match the score only by chance.** With `show=dominators`,
`total` is how many dominators the project has, and `kept` is how many of them the suggested
operators keep. They keep one if any of their mutants has exactly its kill set, whether or not that
mutant is the one reported. The first such request finds the dominators, which takes many seconds in
a large project. Other tolerances then reuse them, until the matrix changes or other projects'
answers push them out of the cache. Leave out `show` if you only need the subset.

There are two sheets, with the same rows. **For build settings or a script, use `names=exact`,**
which is ordinary CSV and has every name as it was uploaded. Don't open that one in a spreadsheet,
which could run a name as a formula. **For a spreadsheet, use `names=safe`,** the default. It has a
`'` before whatever could run, as in `f(a,'-b)`, so a build wouldn't know some of its names.

## A nightly build

Uploads only add, so they never forget a deleted test or a renumbered mutant. To replace the matrix,
a build opens a **run**, sends its rows in **parts**, and finishes it by saying how many mutants and
kills it sent. This goes on from the example:

    RUN=$PROJECT/runs/$(curl -s $PROJECT/runs -H "$KEY" --json '{"label":"nightly"}' | field id)
    curl -s $RUN/kills -H "$KEY" --json '{"rows":[
      {"mutant":"m1","operator":"AOR","killed_by":["sums"]},
      {"mutant":"m2","operator":"ROR","killed_by":[]}]}'
    # {"mutants":2,"operators":2,"tests":1,"kills":1}
    curl -s $RUN/kills -H "$KEY" --json '{"rows":[
      {"mutant":"m3","operator":"UOI","killed_by":["sums","divides"]}]}'
    # {"mutants":3,"operators":3,"tests":2,"kills":3}
    curl -s $RUN/finish -H "$KEY" --json '{"mutants":3,"kills":3}'
    # {"revision":2,"mutants":3,"operators":3,"tests":2,"kills":3}

**Replacing a matrix needs quota for both it and the run,** since an open run's bytes count too.

- Parts may come in any order, at once or twice. An upload's rules and a project's limits apply to
  the run alone. While it's open it changes no answer, and it survives a restart.
- If the run's mutants or kills aren't as many as the finish says, that gets 409 `incomplete`, and
  nothing changes. `kills` may be left out.
- Finishing replaces everything, even what was uploaded while the run was open, and raises the
  revision by one. If the run holds just what the matrix does, the revision and cached answers stay.
- Finishing drops the project's runs that were opened earlier, and opening a sixth drops the oldest.
- The most recently finished run may be finished again, which only returns the project's present
  revision and size. Any other request for a finished or dropped run gets 404.

## Retrying

**Sending rows again is always safe,** as an upload or as a part, since what's sent twice counts
once. So is repeating a finish.

| Reply | What it means | What a build should do |
|-|-|-|
| 503 with `Retry-After` | The server can't take it yet, and stored nothing | Wait that many seconds, and send it again |
| No reply, or another 500, 503 or 504 | It may have been stored, whole | Send it again, a few times at most |
| 507 | The server's memory or disk is full, and it stored nothing | Fail, and tell the server's operator |
| 4xx | The request is refused | Fail, since it would be refused again |

Large uploads and parts that arrive together take turns, so give each a timeout of a few minutes.

## Routes

| Route | Who | What it does |
|-|-|-|
| `POST /join`, `POST /login` | anyone | Takes `name` and `password`, and returns a `token` |
| `POST /logout`, `DELETE /me` | member | Ends the session, or deletes the account and its projects |
| `POST /projects`, `GET /projects` | member | Creates a project with a `name`, or lists theirs with each one's `bytes`, and the member's `bytes` and `quota` |
| `DELETE /projects/ID` | owner | Deletes it, with its matrix, runs and keys |
| `POST`, `GET /projects/ID/keys` | owner | Makes a key with a `label`, or lists the keys. A key's text is shown once |
| `DELETE /projects/ID/keys/KEY_ID` | owner | Revokes a key |
| `POST /projects/ID/kills` | owner or key | Adds `rows` to the matrix, and returns its size |
| `POST`, `GET /projects/ID/runs` | owner or key | Opens a run with a `label` and returns its `id`, or lists the open `runs`, oldest first, with their sizes and `bytes` |
| `POST /projects/ID/runs/RUN/kills` | owner or key | Adds `rows` to the run, and returns its size |
| `POST /projects/ID/runs/RUN/finish` | owner or key | Takes `mutants` and perhaps `kills`, makes the run the matrix, and returns its `revision` and size |
| `DELETE /projects/ID/runs/RUN` | owner or key | Drops the run |
| `GET /projects/ID` | owner or key | The matrix's `revision` and size |
| `GET /projects/ID/dominators` | owner or key | Each dominator's `mutant`, `operator` and number of `kills` |
| `GET /projects/ID/dominators.csv?names=N` | owner or key | The dominators and their operators, as a `safe` or an `exact` sheet |
| `GET /projects/ID/subset?tolerance=T` | owner or key | The `operators`, with the `predicted` and `full` scores. Add `&show=dominators` for the `total` and `kept` `dominators` |
| `GET /healthz` | anyone | Whether the server is up |

A member is anyone who has signed up, and a project's owner is the member who created it. Scores and
tolerances go from 0 to 1, with up to six decimal places. Ten minutes after logging in, making a key
or deleting the account also needs `password` in the body.

**Every route ignores an `Idempotency-Key` header,** so a request that's sent again runs again. That
makes a second project, key or run, but it never adds the same rows twice.

## Settings, limits and quotas

| Variable | What it sets | Default |
|-|-|-|
| `HOST`, `PORT` | Where the server listens | 127.0.0.1 and 8080 |
| `DATA` | The folder for its data | `data` |
| `STET_MEMORY` | The server's memory, such as `2G` | The container's or the machine's |
| `MEMBER_QUOTA` | How many bytes each member may store, as a whole number from 1 up | A quarter of the server's memory |

An upload or a part may have 10,000 rows and 8 MiB, so send a larger matrix in several. A project may
have 200,000 mutants, 200 operators, 100,000 tests and 10,000,000 kills, and a member may have 100
projects. A full project with short names takes about 200 MB, and finding its dominators has taken
up to 30 seconds.

A member's quota covers all the projects that they own, whoever uploads to them. Each mutant counts
20 bytes, plus those of its name and its operator's. Each test counts 20 plus its name's, and each
kill counts 4. What's sent twice counts once. An upload that would add bytes and leave the owner
over the quota gets 409 `member_quota`, and stores nothing. Deleting a project frees its bytes at
once. An open run counts as a separate project would, and is included in its project's `bytes`.
Dropping it frees those at once, and finishing it frees the old matrix's, even for a member who is
over the quota.

## What is proved

The compiler proves the statements in this section for every input. The proofs are about calls that
return, and they assume that the store and the other libraries do what they say.

**The answers are right for the stored rows.**
- Every killed mutant is subsumed by a reported dominator. Each dominator is a killed mutant of that
  project, with its own operator, and none subsumes another, so no two have the same kill set.
- A suggested subset's score is within the tolerance, no smaller subset's is, and the counts of
  mutants and kills that come with it are right.
- The subset search ends. It never gives up if the project has 26 operators or fewer, or if four
  would do. Otherwise it may, and the request gets 422 `too_hard`.
- With `show=dominators`, `total` is the number of dominators, and `kept` counts each of them once,
  just when one of the reply's operators has a mutant with its kill set. The counts are for the
  subset's revision, and the rules above still hold for the subset.
- The JSON replies hold those answers unchanged. So does the exact sheet, to a CSV reader. The safe
  sheet differs only by the `'` marks that the CSV library adds to stop formulas.

**Rows are stored as they were sent.**
- An upload or a part is accepted only if all its mutants and kills are then in the matrix or the run
  that it was sent to.
- The step that merges the rows adds nothing that wasn't sent, and changes no other matrix or run.
  So the order and grouping of rows make no difference to the kills, and no kill is stored twice.
  It refuses just those that would give a mutant a second operator. The limits are checked after it.
- No route or job takes a mutant or a kill from a project, except by deleting it, or by putting one
  of its own open runs in its matrix's place, whole and in one change. None changes a project's
  matrix without raising its revision, or takes anything from a run that stays open.
- No change mixes up two matrices or runs, or two tests. The other proofs rely on this. It's proved
  from an empty store, and data that's already on the disk isn't checked.

**A run replaces a matrix whole, or leaves it alone.**
- Opening a run, adding to it and dropping it leave the project's rows and revision as they were,
  and a part never touches the cache.
- Finishing leaves the project with exactly the run's mutants, operators and kills, and with just
  the later runs open. The revision goes up by one, unless the rows were the same. The proof assumes
  that the rows which were compared came from this store, before the finish.
- A run can be finished only if it's open and has the sizes given. A refused finish changes nothing,
  and nor does repeating the most recent one.

**Members are held to their quotas.**
- An upload or a part leaves each member within the quota, or with no more bytes than they had. The
  quota refuses only one that adds bytes and leaves the project's owner over.
- The list of a member's projects has just those that they own. Each one's bytes are what its
  matrix's and its open runs' stored rows count, and the member's are their sum, so nobody else's
  rows come into it. No route or job leaves a count out of date.

**The cache serves no stale answer, and shares its room.**
- An answer, cached or not, is served only for its own project and question. It was computed from
  the stored rows, at the revision that the project had when it was checked just before the reply.
- An upload or a finish forgets no other project's answers. A project keeps answers for one revision
  only, and a new one costs other projects nothing if it fits once that project's older ones are
  gone.
- One member's new answer drops nobody else's, if the others' answers together take at most half of
  the cache, and the new one fits beside them.
- Caching a project's dominators or subsets never drops what is cached for its own `show=dominators`
  at that revision.

**Privacy is proved in part.**
- Dominators, sheets and subsets go only to a project's owner and its own keys. Only the owner can
  make, list or revoke its keys. That trusts sign-in to say who is calling.
- The access checks refuse someone else's project just as if it didn't exist. Its uploads and runs
  make no difference to that, or to the sizes of an outsider's own matrices and runs.

## What is checked on every change

The server refuses any change to its data that would break one of these rules:
- Only a project's owner creates or deletes it.
- Only the owner and the project's keys add rows or change its runs.
- A project has at most five open runs.
- Nothing is added beyond a project's limits or its owner's quota.

## What is only tested

Tests check the statements in this section, but no proof covers them.

- **Every route** reads its request and writes its JSON or error code correctly. It accepts a good
  request, and doesn't panic or run out of memory, even for a full project.
- **Answers** come in time. The dominators' order and `kills`, the rounded `score`, and the choice
  among equally good answers are right. `show` changes neither that choice nor a refusal. A subset
  looks for the dominators only with `show`, and only once for all tolerances.
- **An upload** is stored whole or not at all, even through crashes and disk faults, and a refused
  one stores nothing. Its reply has the right sizes, and repeating it keeps the revision. Uploads
  and parts that arrive together get no 500. Adding a kill costs about the same on average, however
  many its mutant has.
- **A run** has been finished if the finish route answers 200, and no other route finishes one. A
  run with the matrix's own rows keeps the revision, and a sixth run drops the oldest. A crash or a
  disk fault leaves the old matrix or the new one, and a large finish doesn't hold up other members.
- **The stored counts of kills and operators** are right. A project's limits and a finish's `kills`
  are checked against those.
- **The quota** is read from `MEMBER_QUOTA`, or has its default. One member's rows don't fill a
  server with 1 GiB.
- **Deleting** frees memory, even on a full server, and uploads wait for that when they have to. A
  member's requests leave nothing behind once their projects are gone.
- **The cache** uses the answers that it keeps, and frees a project's room after an upload or a
  deletion. When it's full, it drops answers in the order that NOTES.md gives. An answer is computed
  again if a row arrives meanwhile. Callers who ask at once share a computation, if its answer fits.
- **The routes whose privacy isn't proved** make the right access check, and no other reply gives a
  project away.
- **Data from older versions** still opens.

Neither proofs nor tests cover what an outsider could learn from timing, or from a `computed_at`
that changes because the cache was full.

## Running the checks

    stet prove --thorough
    stet test --thorough --scripts

The scripts in slow/ take minutes, so they are run by hand, after `stet build`. This one times the
dominators for many shapes of matrix:

    PROGRAM=$PWD/tmp/main DATA=$(mktemp -d) URL=http://127.0.0.1:8080 stet run slow/shapes.stet

The other scripts in slow/ are run in the same way. They check that a server isn't filled by
millions of small requests, by deleting and refilling projects, or by finishing and dropping runs,
and they time uploading a test at a time.
