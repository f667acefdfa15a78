// The answers that are kept in memory. Each project has one shelf, for one revision of its matrix,
// so the answers that an upload has outdated can't pile up and push out another project's.
//
// These methods run under a lock, where a panic would end the server.
must only panic explicitly

import lru { Lru }
import ./reports { Answer, Question }

// A number of bytes.
pub type Weight = Int where 0 <= it <= 1 << 48

// `owner` is the id of the member who owns the project.
type Shelf {
  owner: Text,
  revision: Size,
  weight: Weight = 0,
  answers: Map<Question, Frozen<Answer>> = Map(),
}

pub type Shelves {
  room: Weight,
  used: Int = 0,
  by_project: Map<Text, Shelf> = Map(),

  // When there's no room, the project that was asked about longest ago loses its shelf.
  last_asked: Lru<Text, ()> = Lru.new(max_entries: Int.max_value(), max_weight: 0),
}
  claim @used == @by_project.values().sum(shelf => shelf.weight) and @used <= @room
  claim every project, shelf in @by_project {
    every question, answer in shelf.answers {
      answer.project == project
        and answer.revision == shelf.revision
        and answer.question == question
    }
  }

pub fn Shelves.new(room: Weight) -> Shelves { Shelves { room } }

spec fn Shelves.answer(self, project: Text, question: Question) -> Frozen<Answer>? {
  (try @by_project.get(project)).answers.get(question)
}

// Whether every other project has the shelf that it had before.
spec fn Shelves.keeps_others(self, before: Shelves, project: Text) -> Bool {
  every other: Text {
    other == project or identical(@by_project.get(other), before.by_project.get(other))
  }
}

// The room that's taken, without the project's answers from before this revision.
spec fn Shelves.used_from(self, project: Text, revision: Int) -> Int {
  if @by_project.get(project) is some(shelf) and shelf.revision < revision {
    @used - shelf.weight
  } else {
    @used
  }
}

spec fn Shelves.used_by(self, owner: Text) -> Int {
  @by_project.values().sum(shelf => if shelf.owner == owner { shelf.weight } else { 0 })
}

pub fn Shelves.find(edit self, project: Text, question: Question) -> Frozen<Answer>? {
  claim identical(result, @answer(project, question))
  claim if result is some(answer) { answer.project == project and answer.question == question }
  claim identical(@by_project, old @by_project)

  _ = @last_asked.find_index(project)
  (try @by_project.get(project)).answers.get(question)
}

// Keeps the answer, unless it's larger than all the room, or its project has a newer one.
pub fn Shelves.keep(edit self, answer: Frozen<Answer>, owner: Text, weight: Weight) {
  // Other projects lose nothing if it fits once its own project's outdated answers are gone.
  claim if (old self).used_from(answer.project, answer.revision) + weight <= @room {
    @keeps_others(old self, answer.project)
  }

  // However much one member asks for, the others lose nothing while they take at most half of the
  // room, and this one answer fits beside them.
  spec others = old @used - (old self).used_by(owner)
  claim if 2 * others <= @room and others + weight <= @room {
    every project, shelf in old @by_project {
      shelf.owner == owner
        or project == answer.project
        or identical(@by_project.get(project), shelf)
    }
  }

  claim if weight <= @room {
    @by_project.get(answer.project) is some(shelf)
      and (shelf.revision > answer.revision
        or shelf.revision == answer.revision and shelf.answers.has(answer.question))
  }

  if weight > @room { return }

  project = answer.project
  @forget_before(project, answer.revision)
  if @by_project.get(project) is some(shelf) {
    if shelf.revision > answer.revision or shelf.answers.has(answer.question) { return }

    // A project that would need more than all the room starts again with an empty shelf.
    if shelf.weight + weight > @room { @forget(project) }
  }

  @last_asked.remove(project)
  @make_room(weight, project)
  edit shelf = @by_project.get_or_insert(project, Shelf { owner, revision: answer.revision })
  shelf.answers[answer.question] = answer
  shelf.weight += weight
  @used += weight
  _ = @last_asked.put(project, (), weight: 0)
}

// Drops the shelves of projects other than `spared`, until `weight` more fits.
fn Shelves.make_room(edit self, weight: Weight, spared: Text) {
  claim @room == old @room and @used + weight <= @room
  claim identical(@by_project.get(spared), (old @by_project).get(spared))
  claim if old @used + weight <= @room { identical(self, old self) }

  while @used + weight > @room {
    (oldest, _) = @last_asked.pop_oldest() else panic("every other shelf is in `last_asked`")
    if oldest != spared { @forget(oldest) }
  }
}

// Forgets the project's answers, if they're for a revision before this one.
pub fn Shelves.forget_before(edit self, project: Text, revision: Int) {
  claim @keeps_others(old self, project) and @room == old @room
  claim @used == (old self).used_from(project, revision)
  claim if (old @by_project).get(project) is some(shelf) and shelf.revision >= revision {
    identical(self, old self)
  } else {
    not @by_project.has(project)
  }

  if @by_project.get(project) is some(shelf) and shelf.revision < revision { @forget(project) }
}

fn Shelves.forget(edit self, project: Text) {
  @last_asked.remove(project)
  if @by_project.swap_remove(project) is some(shelf) { @used -= shelf.weight }
}
