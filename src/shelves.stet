// The answers that are kept in memory. Each project has one shelf, for one revision of its matrix,
// so the answers that an upload has outdated can't pile up and push out another project's.
//
// These methods run under a lock, where a panic would end the server.
must only panic explicitly

import lru { Lru }
import ./reports { Answer, Question }

// A number of bytes.
pub type Weight = Int where 0 <= it <= 1 << 48

type Shelf { revision: Size, weight: Weight = 0, answers: Map<Question, Frozen<Answer>> = Map() }

// When there's no room, the project that was asked about longest ago loses its shelf.
pub type Shelves { by_project: Lru<Text, Shelf> }

pub fn Shelves.new(room: Weight) -> Shelves {
  Shelves { by_project: Lru.new(max_entries: Int.max_value(), max_weight: room) }
}

pub fn Shelves.find(edit self, project: Text, question: Question) -> Frozen<Answer>? {
  at = try @by_project.find_index(project)
  @by_project.entries[at].value.answers.get(question)
}

// Keeps the answer, unless it's larger than all the room, or its project has a newer one.
pub fn Shelves.keep(edit self, take answer: Frozen<Answer>, weight: Weight) {
  room = @by_project.max_weight
  if weight > room { return }

  project = copy answer.project
  var shelf = Shelf { revision: answer.revision }
  if @by_project.peek_index(project) is some(at) {
    edit current = @by_project.value(at)
    if current.revision > answer.revision { return }
    if current.revision == answer.revision {
      if current.answers.has(answer.question) { return }

      // A project that would need more than all the room starts again with an empty shelf.
      if current.weight + weight <= room { swap(edit shelf, edit current) }
    }

    @by_project.remove(project)
  }

  total = shelf.weight + weight
  shelf.weight = total
  shelf.answers[answer.question] = answer
  _ = @by_project.put(project, shelf, total)
}

// Forgets the project's answers, if they're for a revision before this one.
pub fn Shelves.forget_before(edit self, project: Text, revision: Int) {
  at = @by_project.peek_index(project) else return
  if @by_project.entries[at].value.revision < revision { @by_project.remove(project) }
}
