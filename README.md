# Selective Operator Advisor

An HTTP service that stores the kill matrices of mutation testing. It reports a project's dominator
mutants, and the fewest operators whose mutants alone predict its full mutation score.

## Running it

    stet build
    tmp/main

It listens on `HOST` and `PORT` (127.0.0.1:8080), and keeps its data in the folder `DATA` (data).
Sign up, create a project, and make a key for its build:

    URL=http://127.0.0.1:8080
    field() { python3 -c "import json, sys; print(json.load(sys.stdin)['$1'])"; }
    ME="Authorization: Bearer $(curl -s $URL/join --json '{"name":"ann","password":"a long password"}' | field token)"
    PROJECT=$URL/projects/$(curl -s $URL/projects -H "$ME" --json '{"name":"parser"}' | field id)
    KEY="Authorization: Bearer $(curl -s $PROJECT/keys -H "$ME" --json '{"label":"nightly"}' | field key)"

Upload a run, with a row for every mutant, including those that survived. Then ask:

    curl -s $PROJECT/kills -H "$KEY" --json '{"rows":[
      {"mutant":"m1","operator":"AOR","killed_by":["adds","sums"]},
      {"mutant":"m2","operator":"ROR","killed_by":["adds"]},
      {"mutant":"m3","operator":"ROR","killed_by":[]},
      {"mutant":"m4","operator":"LCR","killed_by":[]}]}'
    curl -s $PROJECT/dominators -H "$KEY"               # m2
    curl -s "$PROJECT/subset?tolerance=0.05" -H "$KEY"  # ROR, which scores 0.5 as the whole does
    curl -s $PROJECT/dominators.csv -H "$KEY"

## Routes

| Route | Who | What it does |
|-|-|-|
| `POST /join`, `POST /login` | anyone | Takes `name` and `password`, and returns a `token` |
| `POST /logout`, `DELETE /me` | member | Ends the session, or deletes the account and its projects |
| `POST /projects`, `GET /projects` | member | Creates a project with a `name`, or lists theirs |
| `DELETE /projects/ID` | owner | Deletes it, with its matrix and keys |
| `POST`, `GET /projects/ID/keys` | owner | Makes a key with a `label`, or lists the keys. A key's text is shown once |
| `DELETE /projects/ID/keys/KEY_ID` | owner | Revokes a key |
| `POST /projects/ID/kills` | owner or key | Adds `rows` to the matrix, and returns its size |
| `GET /projects/ID` | owner or key | The matrix's `revision` and size |
| `GET /projects/ID/dominators` | owner or key | Each dominator's `mutant`, `operator` and number of `kills` |
| `GET /projects/ID/dominators.csv` | owner or key | The dominators and their operators, as a sheet |
| `GET /projects/ID/subset?tolerance=T` | owner or key | The `operators`, with the `predicted` and `full` scores |
| `GET /healthz` | anyone | Whether the server is up |

Scores and tolerances go from 0 to 1, with up to six places, so 0.05 is five percentage points. A
JSON answer has the `revision` that it's for, and its `computed_at` stays the same while it's cached.
Ten minutes after logging in, making a key or deleting the account also needs `password` in the body.

An upload may have 10,000 rows and 8 MiB, so send a larger run in parts. A project may have 200,000
mutants, 200 operators, 100,000 tests and 10,000,000 kills, and a member may have 100 projects. A
full project with short names takes about 200 MB, and its dominators took 1 to 13 seconds.

## What's proved, and what's tested

**Proved,** of the two searches, for every input:
- Every killed mutant is subsumed by a reported dominator. Each dominator is killed and none
  subsumes another, so no two have the same kill set.
- If a subset is suggested, its score is within the tolerance, and no smaller subset's is. That the
  search finds one in time is only tested, and so is how it breaks ties.

Storing rows, loading them for those searches and writing the replies are only tested, against a
plain model and at full size.

**Also proved:**
- A JSON answer or a sheet is sent only if the last look at the project's revision gave the one that
  the answer is stamped with. That it's stamped with the right one is only tested.
- Adding rows changes no other project's revision. That its answers then stay cached is only tested.
- The access check admits just a project's owner and its own keys, given who sign-in says is calling.
  That each route makes the right check is only tested.

**Checked on every change,** which is refused otherwise: a changed matrix has a higher revision, no
kill is lost before its project is deleted, only the owner and its keys add rows, and the quotas hold.

**Only tested:** that an upload is stored whole or not at all through crashes and disk faults,
uploads and questions that race, the sheet's format, and deleting.
