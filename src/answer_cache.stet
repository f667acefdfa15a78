// Keeps each project's answers until its matrix changes.
//
// An answer is served only if it has the matrix's revision, which goes up in the same change that
// stores a row. So forgetting an outdated one is only a matter of room. server/cached can't do
// that for the store, which is why the answers are kept in shelves.stet.
import bytes
import error
import semaphore { Semaphore }
import tasks
import server/http { Request, SignedIn }
import server/saved_state
import ./access { Grant }
import ./reports { Answer, Question }
import ./selection { Tolerance }
import ./server_memory
import ./shelves { Shelves, Weight }
import ./state { database, State }

// This gives an answer to whoever asks, so package.stet lets no other module call it.
pub port Kept {
  find(project: Text, question: Question) -> Frozen<Answer>?
    claim if result is some(answer) { answer.project == project and answer.question == question }

  keep(answer: Frozen<Answer>, owner: Text, weight: Weight)
  forget_before(project: Text, revision: Int)
}

pub locked type InMemory { shelves: Shelves }

// The shelves get a 32nd of the server's memory.
pub fn InMemory.new() -> InMemory {
  InMemory { shelves: Shelves.new(Weight(server_memory.limit() / 32)) }
}

pub InMemory is Kept {
  fn find(edit self, project: Text, question: Question) -> Frozen<Answer>? {
    @shelves.find(project, question)
  }

  fn keep(edit self, answer: Frozen<Answer>, owner: Text, weight: Weight) {
    @shelves.keep(answer, owner, weight)
  }

  fn forget_before(edit self, project: Text, revision: Int) {
    @shelves.forget_before(project, revision)
  }
}

// Returns the answer for the matrix as it is when this returns.
pub fn ask(
  caller: SignedIn<Text>,
  request: Request,
  id: Str,
  question: Question,
) -> Frozen<Answer> {
  claim if succeeds { result.project == id and result.question == question }
  claim if succeeds { last current_revision(caller, id) returned result.revision }

  until_current(() => {
    answer = find_or_compute(caller, request, id, question)
    if answer.revision != current_revision(caller, id) { return none }
    some(answer)
  })
}

// Returns the subset's answer and, if that has a suggestion, the keepers. Both are for the matrix
// as it is when this returns.
pub fn ask_with_keepers(
  caller: SignedIn<Text>,
  request: Request,
  id: Str,
  tolerance: Tolerance,
) -> (Frozen<Answer>, Frozen<Answer>?) {
  claim if succeeds {
    result.0.project == id and result.0.question == :subset(tolerance)
  }

  claim if succeeds {
    last current_revision(caller, id) returned revision and revision == result.0.revision
  }

  claim if succeeds {
    (result.1 is not none) == (result.0.advice() is :suggestion(_))
  }

  claim if succeeds and result.1 is some(keepers) {
    keepers.project == id and keepers.question is :keepers and keepers.revision == result.0.revision
  }

  until_current(() => {
    subset = find_or_compute(caller, request, id, :subset(tolerance))
    keepers: Frozen<Answer>? = if subset.advice() is :suggestion(_) {
      find_or_compute(caller, request, id, :keepers)
    } else {
      none
    }

    revision = current_revision(caller, id)
    if subset.revision != revision or keepers is some(it) and it.revision != revision {
      return none
    }

    some((subset, keepers))
  })
}

const max_tries = 3

// A row may be stored while an answer is being computed. `attempt` then returns none, and is tried
// again.
fn until_current<T>(attempt: fn() -> T? fails error.Error) -> T {
  for _ in 0..max_tries {
    if attempt() is some(current) { return current }
  }

  fail error.with_client_message(
    error.unavailable("the matrix changed during every try", code: "still_changing"),
    "rows are arriving faster than the answer can be computed, so ask again after the upload",
  )
}

// Fails if the caller has lost the right to read the project.
fn current_revision(caller: SignedIn<Text>, id: Str) -> Int {
  claim if succeeds { access.grant(caller: caller, id: id) returned _ }
  claim if succeeds {
    last saved_state.Database<State>.state(_) returned state
      and state.matrices.revision_of(id) == result
  }

  state = database.state()
  state.matrices.revision(access.grant(state, database.members(), caller, id))
}

fn find_or_compute(
  caller: SignedIn<Text>,
  request: Request,
  id: Str,
  question: Question,
) -> Frozen<Answer> {
  claim if succeeds { result.project == id and result.question == question }

  find(caller, id, question) else in_turn(id, question, () => {
    find(caller, id, question) else compute(caller, request, id, question)
  })
}

fn find(caller: SignedIn<Text>, id: Str, question: Question) -> Frozen<Answer>? {
  claim if succeeds and result is some(answer) {
    answer.project == id and answer.question == question
  }

  revision = current_revision(caller, id)
  answer = try Kept.find(id, question)
  if answer.revision == revision { answer } else { none }
}

// Computing takes no time in a simulation, so a test provides this to make it take some.
port Pace {
  after_computing() within forever
}

type FullSpeed {}

FullSpeed is Pace {
  fn after_computing(self) -> Pace.after_computing { :ok }
}

default Pace = FullSpeed {}

// What an answer's place on a shelf takes, and a share of the shelf itself.
const bytes_per_place = 512

fn compute(
  caller: SignedIn<Text>,
  request: Request,
  id: Str,
  question: Question,
) -> Frozen<Answer> {
  claim if succeeds { result.project == id and result.question == question }

  // The answer counts toward its project's owner's share, whoever asked.
  claim before Kept.keep(kept, owner, _) {
    last saved_state.Database<State>.state(_) returned state
      and state.projects.row(kept.project)?.owner == owner
  }

  grant = access.grant(database.state(), database.members(), caller, id)
  now = Clock.now()
  (answer, size) = database.read(request, state => {
    claim identical(result.0.source, state.matrices)

    answer = reports.answer(state.matrices, grant, question, now)
    size = bytes.memory_size(answer) else panic("an answer is plain data")
    (Frozen.of(answer), size)
  })

  _ = Pace.after_computing()
  if database.state().projects.get(id) is some(project) {
    Kept.keep(answer, project.owner, Weight(size + bytes_per_place))
  }

  // An upload or a deletion in the meantime came too early to forget this answer.
  forget_outdated(id)
  answer
}

// Frees the room of the project's answers that can no longer be served. Call it after a change to
// the project.
pub fn forget_outdated(id: Str) {
  claim before Kept.forget_before(project, _) { project == id }

  state = database.state()
  if state.projects.has(id) {
    Kept.forget_before(id, state.matrices.revision_of(id))
  } else {
    forget(id)
  }
}

pub fn forget(id: Str) { Kept.forget_before(id, Int.max_value()) }

// The questions whose answers are being computed, each with the callers who are waiting.
type Queues { by_question: Map<(Text, Question), Semaphore> = Map() }

locked port Turns = Queues { handle }
default Turns = Queues {}

fn Queues.handle(
  edit self,
  take key: (Text, Question),
  request: semaphore.Request,
) -> semaphore.Response {
  edit queue = @by_question.get_or_insert_by(key, () => Semaphore.new(1))
  response = queue.handle(request)
  if queue.is_idle() { _ = @by_question.swap_remove(key) }
  response
}

// Callers who ask the same thing take turns, so that only the first has to compute it.
fn in_turn(
  id: Str,
  question: Question,
  work: fn() -> Frozen<Answer> fails error.Error,
) -> Frozen<Answer> {
  semaphore.with_permit_from(
    request => Turns.handle((id, question), request),
    work,
  ) catch tasks.CancelReason(_) {
    fail error.unavailable("the request ended while it waited for an answer")
  }
}
