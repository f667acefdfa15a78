// The answers that are kept in memory. Each project has one shelf, for one revision of its matrix,
// so the answers that an upload has outdated can't pile up and push out another project's. Nor
// can one member's, since whoever has over half of the room is the first to lose some.
//
// These methods run under a lock, where a panic would end the server.
must only panic explicitly

import ./reports { Answer, Question }

// A number of bytes.
pub type Weight = Int where 0 <= it <= 1 << 48

// `owner` is the id of the member who owns the project.
type Shelf {
  owner: Text,
  revision: Size,
  last_asked: Int,
  weight: Weight = 0,
  keepers_weight: Weight = 0,  // the part of `weight` that's for what the counts need
  answers: Map<Question, Frozen<Answer>> = Map(),
}

pub type Shelves {
  room: Weight,
  used: Int = 0,
  by_project: Map<Text, Shelf> = Map(),
  clock: Int = 0,  // It ticks for each question, and gives the shelves their `last_asked`.
}
  claim @used == @by_project.values().sum(shelf => shelf.weight) and @used <= @room
  claim every project, shelf in @by_project {
    every question, answer in shelf.answers {
      answer.project == project
        and answer.revision == shelf.revision
        and answer.question == question
    }
  }

pub fn Shelves.new(room: Weight) -> Shelves { Shelves { room } }

spec fn Shelves.answer(self, project: Text, question: Question) -> Frozen<Answer>? {
  (try @by_project.get(project)).answers.get(question)
}

// Whether every other project has the shelf that it had before.
spec fn Shelves.keeps_others(self, before: Shelves, project: Text) -> Bool {
  every other: Text {
    other == project or identical(@by_project.get(other), before.by_project.get(other))
  }
}

// The room that's taken, without the project's answers from before this revision.
spec fn Shelves.used_from(self, project: Text, revision: Int) -> Int {
  if @by_project.get(project) is some(shelf) and shelf.revision < revision {
    @used - shelf.weight
  } else {
    @used
  }
}

spec fn Shelves.used_by(self, owner: Text) -> Int { weight_of(@by_project.entry_list(), owner) }

spec fn weight_of(shelves: [MapEntry<Text, Shelf>], owner: Text) -> Int {
  shelves.sum(it => if it.value.owner == owner { it.value.weight } else { 0 })
}

proof fn part_of_used(shelves: Shelves, owner: Text) {
  claim 0 <= shelves.used_by(owner) <= shelves.used
}

pub fn Shelves.find(edit self, project: Text, question: Question) -> Frozen<Answer>? {
  claim identical(result, @answer(project, question))
  claim if result is some(answer) { answer.project == project and answer.question == question }
  claim every other: Text {
    identical(@by_project.get(other)?.answers, (old @by_project).get(other)?.answers)
  }

  @touch(project)
  (try @by_project.get(project)).answers.get(question)
}

fn Shelves.touch(edit self, project: Text) {
  claim @room == old @room and @used == old @used
  claim @keeps_others(old self, project)
  claim every owner: Text { @used_by(owner) == (old self).used_by(owner) }

  @clock += 1
  if edit @by_project.get(project) is some(shelf) { shelf.last_asked = @clock }
}

// Keeps the answer, unless its project has a newer one, or there's no room for it beside what the
// project's counts need.
pub fn Shelves.keep(edit self, answer: Frozen<Answer>, owner: Text, weight: Weight) {
  // Other projects lose nothing if it fits once its own project's outdated answers are gone.
  claim if (old self).used_from(answer.project, answer.revision) + weight <= @room {
    @keeps_others(old self, answer.project)
  }

  // However much one member asks for, the others lose nothing while they take at most half of the
  // room, and this one answer fits beside them.
  spec others = old @used - (old self).used_by(owner)
  claim if 2 * others <= @room and others + weight <= @room {
    every project, shelf in old @by_project {
      shelf.owner == owner
        or project == answer.project
        or identical(@by_project.get(project), shelf)
    }
  }

  // Nothing that's asked about a project costs it what its counts need, until its matrix changes.
  claim if (old self).answer(answer.project, :keepers) is some(keepers)
      and keepers.revision >= answer.revision {
    identical(@answer(answer.project, :keepers), some(keepers))
  }

  spec needed = weight + (old self).keepers_weight(answer.project, answer.revision)
  claim if needed <= @room
      and not (2 * others <= @room and others + weight <= @room < others + needed) {
    @by_project.get(answer.project) is some(shelf)
      and (shelf.revision > answer.revision
        or shelf.revision == answer.revision and shelf.answers.has(answer.question))
  }

  if weight > @room { return }

  project = answer.project
  @forget_before(project, answer.revision)
  if @by_project.get(project) is some(shelf) {
    if shelf.revision > answer.revision or shelf.answers.has(answer.question) { return }
  }

  keepers = @find(project, :keepers)
  spared = @keepers_weight(project, answer.revision)
  if not @may_make_room(weight, spared, owner) { return }

  // If making room drops the project's own shelf, its keepers go back.
  @make_room(weight, owner)
  if keepers is some(kept) and not @by_project.has(project) {
    @make_room(Weight(weight + spared), owner)
    @put(kept, owner, spared)
  }

  @put(answer, owner, weight)
}

fn Shelves.keepers_weight(self, project: Text, revision: Size) -> Weight {
  shelf = @by_project.get(project) else return 0
  if shelf.revision == revision { shelf.keepers_weight } else { 0 }
}

// Whether room may be made for a new answer beside `spared` bytes of its project's. Sparing those
// mustn't cost other members the half of the room that they're sure of.
fn Shelves.may_make_room(self, weight: Weight, spared: Weight, owner: Text) -> Bool {
  if spared == 0 or @used + weight <= @room { return true }

  proof part_of_used(self, owner)
  others = @used - (@used_by_members().get(owner) else 0)
  is_sure = others <= @room / 2 and others + weight <= @room
  weight + spared <= if is_sure { @room - others } else { @room }
}

fn Shelves.put(edit self, answer: Frozen<Answer>, owner: Text, weight: Weight) {
  proved require @used + weight <= @room
  proved require (@by_project.get(answer.project)?.revision else answer.revision) == answer.revision

  edit shelf = @by_project.get_or_insert(answer.project, Shelf {
    owner,
    revision: answer.revision,
    last_asked: @clock,
  })

  shelf.answers[answer.question] = answer
  shelf.weight += weight
  if answer.question is :keepers { shelf.keepers_weight = weight }
  @used += weight
}

// Drops shelves until `weight` more fits. If one member would have over half of the room, theirs go
// first.
fn Shelves.make_room(edit self, weight: Weight, owner: Text) {
  claim @room == old @room and (@used + weight <= @room or @used == 0)
  claim if old @used + weight <= @room { identical(self, old self) }

  spec others = old @used - (old self).used_by(owner)
  claim if 2 * others <= @room and others + weight <= @room { @used - @used_by(owner) == others }
  claim every project: Text {
    identical(@by_project.get(project), (old @by_project).get(project))
      or not @by_project.has(project)
        and ((old @by_project).get(project)?.owner == owner
          or 2 * others > @room
          or others + weight > @room)
  }

  if @used + weight <= @room { return }

  if @member_over_half(weight, owner) is some(member) { @drop_oldest(weight, member) }
  @drop_oldest(weight, none)
}

// The member who would have over half of the room if `owner` had `weight` more. If `owner` is one
// of two such members, it's them.
fn Shelves.member_over_half(self, weight: Weight, owner: Text) -> Text? {
  claim if 2 * (@used_by(owner) + weight) > @room { result == owner }

  by_member = @used_by_members()
  if (by_member.get(owner) else 0) + weight > @room / 2 { return owner }
  for member, used in by_member {
    if used > @room / 2 { return member }
  }

  none
}

fn Shelves.used_by_members(self) -> Map<Text, Int> {
  claim every member: Text { (result.get(member) else 0) == @used_by(member) }

  var by_member = Map<Text, Int>()
  for _, shelf in @by_project {
    invariant every member: Text {
      (by_member.get(member) else 0) + weight_of(_rest.entry_list(), member) == @used_by(member)
    }

    proof part_of_used(self, shelf.owner)
    by_member.get_or_insert(shelf.owner, 0) += shelf.weight
  }

  by_member
}

// Drops the shelves that were asked about longest ago, until `weight` more fits or none is left.
// Given an `owner`, it drops only theirs.
fn Shelves.drop_oldest(edit self, weight: Weight, owner: Text?) {
  claim @room == old @room
  claim if owner is some(member) {
    @used - @used_by(member) == old @used - (old self).used_by(member)
  }

  claim if old @used + weight <= @room { identical(self, old self) }
  claim @used + weight <= @room
    or @used == if owner is some(member) { old @used - (old self).used_by(member) } else { 0 }
  claim every project: Text {
    identical(@by_project.get(project), (old @by_project).get(project))
      or not @by_project.has(project)
        and (owner is none or (old @by_project).get(project)?.owner == owner)
  }

  var projects = @by_project.keys()
  projects.sort_by(project => @by_project[project].last_asked)
  for done, project in projects {
    invariant if owner is some(member) {
      @used - @used_by(member) == old @used - (old self).used_by(member)
    }

    invariant every each, shelf in @by_project {
      projects[done..].has(each) or owner is some(member) and shelf.owner != member
    }

    if @used + weight <= @room { return }
    if owner is none or @by_project.get(project)?.owner == owner { @forget(project) }
  }
}

// Forgets the project's answers, if they're for a revision before this one.
pub fn Shelves.forget_before(edit self, project: Text, revision: Int) {
  claim @keeps_others(old self, project) and @room == old @room
  claim @used == (old self).used_from(project, revision)
  claim every owner: Text {
    @used - @used_by(owner) <= old @used - (old self).used_by(owner)
  }

  claim if (old @by_project).get(project) is some(shelf) and shelf.revision >= revision {
    identical(self, old self)
  } else {
    not @by_project.has(project)
  }

  if @by_project.get(project) is some(shelf) and shelf.revision < revision { @forget(project) }
}

fn Shelves.forget(edit self, project: Text) {
  if @by_project.swap_remove(project) is some(shelf) { @used -= shelf.weight }
}
