// Keeps each project's answers until its matrix changes.
//
// An entry's key has the matrix's revision, which goes up in the same change that stores a row. So
// nothing has to be told to forget, and no other project's entries are touched.
import error
import json { Json }
import server/cached
import server/http { Request, SignedIn }
import ./access { Grant }
import ./matrices { Matrices }
import ./selection { Tolerance }
import ./state { database }

pub type Question = dominators | subset(Tolerance)

data Key is Json { project: Text, revision: Int, question: Question }

// An answer, with the revision of the matrix that it was computed from.
pub data Stamped<T> { revision: Int, computed_at: Moment, answer: T }
pub Stamped<T: Json> is Json

const max_tries = 3

// Returns the answer for the matrix as it is when this returns. `compute` mustn't depend on
// anything but its arguments and `question`.
pub fn ask<T: Json + Copy + Owned>(
  caller: SignedIn<Text>,
  request: Request,
  id: Str,
  question: Question,
  compute: pure fn(Matrices, Grant) -> T,
) -> Stamped<T> {
  claim if succeeds { last current_revision(caller, id) returned result.revision }

  grant = access.grant(database.state(), database.members(), caller, id)
  for _ in 0..max_tries {
    key = Key { project: id, revision: current_revision(caller, id), question }
    stamped = cached.any_answer("answers", forever, key, () => {
      computed_at = Clock.now()
      database.read(request, state => Stamped {
        revision: state.matrices.revision(grant),
        computed_at,
        answer: compute(state.matrices, grant),
      })
    })

    // A row may have been stored while the answer was being computed.
    if current_revision(caller, id) == stamped.revision { return stamped }
  }

  fail error.with_client_message(
    error.unavailable("the matrix changed during every try", code: "still_changing"),
    "rows are arriving faster than the answer can be computed, so ask again after the upload",
  )
}

// Fails if the caller has lost the right to read the project.
fn current_revision(caller: SignedIn<Text>, id: Str) -> Int {
  state = database.state()
  state.matrices.revision(access.grant(state, database.members(), caller, id))
}
