// The answers that are kept in memory. Each project has one shelf, for one revision of its matrix,
// so the answers that an upload has outdated can't pile up and push out another project's. Nor
// can one member's, since whoever has over half of the room is the first to lose some.
//
// A project's keepers (keepers.stet) are small, slow to find, and used by every tolerance. So
// making room for one of its other answers never drops them.
//
// These methods run under a lock, where a panic would end the server.
must only panic explicitly

import ./reports { Answer, Question }

// A number of bytes.
pub type Weight = Int where 0 <= it <= 1 << 48

// `owner` is the id of the member who owns the project.
type Shelf {
  owner: Text,
  revision: Size,
  last_asked: Int,
  weight: Weight = 0,
  keepers_weight: Weight = 0,  // the part of `weight` that its keepers take, if it has them
  answers: Map<Question, Frozen<Answer>> = Map(),
}

pub type Shelves {
  room: Weight,
  used: Int = 0,
  by_project: Map<Text, Shelf> = Map(),
  clock: Int = 0,  // It ticks for each question, and gives the shelves their `last_asked`.
}
  claim @used == @by_project.values().sum(shelf => shelf.weight) and @used <= @room
  claim every _, shelf in @by_project { shelf.keepers_weight <= shelf.weight }
  claim every project, shelf in @by_project {
    every question, answer in shelf.answers {
      answer.project == project
        and answer.revision == shelf.revision
        and answer.question == question
    }
  }

pub fn Shelves.new(room: Weight) -> Shelves { Shelves { room } }

spec fn Shelves.answer(self, project: Text, question: Question) -> Frozen<Answer>? {
  (try @by_project.get(project)).answers.get(question)
}

// Whether every other project has the shelf that it had before.
spec fn Shelves.keeps_others(self, before: Shelves, project: Text) -> Bool {
  every other: Text {
    other == project or identical(@by_project.get(other), before.by_project.get(other))
  }
}

// The room that's taken, without the project's answers from before this revision.
spec fn Shelves.used_from(self, project: Text, revision: Int) -> Int {
  if @by_project.get(project) is some(shelf) and shelf.revision < revision {
    @used - shelf.weight
  } else {
    @used
  }
}

spec fn Shelves.used_by(self, owner: Text) -> Int { weight_of(@by_project.entry_list(), owner) }

spec fn weight_of(shelves: [MapEntry<Text, Shelf>], owner: Text) -> Int {
  shelves.sum(it => if it.value.owner == owner { it.value.weight } else { 0 })
}

spec fn Shelves.used_by_others(self, owner: Text) -> Int { @used - @used_by(owner) }

spec fn Shelves.used_by_keepers(self, project: Text, revision: Size) -> Int {
  shelf = @by_project.get(project) else return 0
  if shelf.revision == revision { shelf.keepers_weight } else { 0 }
}

// Whether the other members are sure of their answers when `owner` needs `weight` more. They are if
// they take at most half of the room, and that fits beside them.
spec fn Shelves.protects_others(self, owner: Text, weight: Weight) -> Bool {
  2 * @used_by_others(owner) <= @room and @used_by_others(owner) + weight <= @room
}

spec fn Shelves.protected_room(self, owner: Text, weight: Weight) -> Int {
  if @protects_others(owner, weight) { @used_by_others(owner) } else { 0 }
}

// Whether each shelf that isn't the member's is as it was, except perhaps the `asked` project's.
spec fn Shelves.costs_only(self, before: Shelves, member: Text, asked: Text) -> Bool {
  every project, shelf in before.by_project {
    shelf.owner == member or project == asked or identical(@by_project.get(project), shelf)
  }
}

spec fn Shelves.has_same_keepers(self, before: Shelves, project: Text) -> Bool {
  (now, was) = (@by_project.get(project), before.by_project.get(project))
  now?.revision == was?.revision
    and now?.keepers_weight == was?.keepers_weight
    and identical(@answer(project, :keepers), before.answer(project, :keepers))
}

proof fn part_of_used(shelves: Shelves, owner: Text) {
  claim 0 <= shelves.used_by(owner) <= shelves.used
}

pub fn Shelves.find(edit self, project: Text, question: Question) -> Frozen<Answer>? {
  claim identical(result, @answer(project, question))
  claim if result is some(answer) { answer.project == project and answer.question == question }
  claim every other: Text {
    identical(@by_project.get(other)?.answers, (old @by_project).get(other)?.answers)
  }

  @touch(project)
  (try @by_project.get(project)).answers.get(question)
}

fn Shelves.touch(edit self, project: Text) {
  claim @room == old @room and @used == old @used
  claim @keeps_others(old self, project)
  claim every owner: Text { @used_by(owner) == (old self).used_by(owner) }

  @clock += 1
  if edit @by_project.get(project) is some(shelf) { shelf.last_asked = @clock }
}

// Keeps the answer, unless its project has a newer one, or no room can be made for it.
pub fn Shelves.keep(edit self, answer: Frozen<Answer>, owner: Text, weight: Weight) {
  spec before = old self

  // Other projects lose nothing if it fits once its own project's outdated answers are gone.
  claim if before.used_from(answer.project, answer.revision) + weight <= @room {
    @keeps_others(before, answer.project)
  }

  // However much one member asks for, the others lose nothing while they're protected.
  claim if before.protects_others(owner, weight) { @costs_only(before, owner, answer.project) }

  // Nothing that's asked about a project costs it its keepers, until its matrix changes.
  claim if before.answer(answer.project, :keepers) is some(keepers)
      and keepers.revision >= answer.revision {
    identical(@answer(answer.project, :keepers), some(keepers))
  }

  // Only those two promises can cost the answer its place. So if it fits beside the room that they
  // reserve, it's kept, or else its project has newer ones.
  spec reserved =
    before.used_by_keepers(answer.project, answer.revision) + before.protected_room(owner, weight)
  claim if reserved + weight <= @room {
    @by_project.get(answer.project) is some(shelf)
      and (shelf.revision > answer.revision
        or shelf.revision == answer.revision and shelf.answers.has(answer.question))
  }

  if weight > @room { return }

  project = answer.project
  @forget_before(project, answer.revision)
  if @by_project.get(project) is some(shelf) {
    if shelf.revision > answer.revision or shelf.answers.has(answer.question) { return }
  }

  @touch(project)
  if @make_room(project, owner, weight) { @put(answer, owner, weight) }
}

fn Shelves.put(edit self, answer: Frozen<Answer>, owner: Text, weight: Weight) {
  proved require @used + weight <= @room
  proved require (@by_project.get(answer.project)?.revision else answer.revision) == answer.revision

  edit shelf = @by_project.get_or_insert(answer.project, Shelf {
    owner,
    revision: answer.revision,
    last_asked: @clock,
  })

  shelf.answers[answer.question] = answer
  shelf.weight += weight
  if answer.question is :keepers { shelf.keepers_weight = weight }
  @used += weight
}

// Drops answers until `weight` more fits on the project's shelf. Returns false, and drops none, if
// that would cost the project its keepers, or cost members who are protected.
fn Shelves.make_room(edit self, project: Text, owner: Text, weight: Weight) -> Bool {
  spec before = old self
  spec reserved =
    (before.by_project.get(project)?.keepers_weight else 0) + before.protected_room(owner, weight)
  claim if reserved + weight <= @room { result }
  claim if result { @used + weight <= @room }
  claim if not result or old @used + weight <= @room { identical(self, before) }
  claim @room == old @room and @has_same_keepers(before, project)
  claim if before.protects_others(owner, weight) { @costs_only(before, owner, project) }

  target = @room - weight
  if @used <= target { return true }

  own = @share_of(owner)
  others = @used - own
  protected = if @is_over_half(others) or others > target { 0 } else { others }
  keepers: Weight = @by_project.get(project)?.keepers_weight else 0
  if protected + keepers > target { return false }

  // An owner who would have over half loses theirs first. What the new answer itself still needs
  // then comes from the oldest shelves, even if a second member has over half.
  if @is_over_half(own + weight) {
    @drop_oldest(target, owner, project)
    @drop_oldest(target + keepers, none, project)
  }

  if @member_over_half(weight, owner) is some(member) { @drop_oldest(target, member, project) }
  @drop_oldest(target, none, project)
  true
}

fn Shelves.is_over_half(self, weight: Int) -> Bool { weight > @room / 2 }

fn Shelves.share_of(self, member: Text) -> Int {
  claim result == @used_by(member) and 0 <= result <= @used

  proof part_of_used(self, member)
  var share = 0
  for _, shelf in @by_project {
    if shelf.owner == member { share += shelf.weight }
  }

  share
}

// The member who would have over half of the room if `owner` had `weight` more. If `owner` is one
// of two such members, it's them.
fn Shelves.member_over_half(self, weight: Weight, owner: Text) -> Text? {
  claim if 2 * (@used_by(owner) + weight) > @room { result == owner }

  by_member = @used_by_members()
  if @is_over_half((by_member.get(owner) else 0) + weight) { return owner }
  for member, used in by_member {
    if @is_over_half(used) { return member }
  }

  none
}

fn Shelves.used_by_members(self) -> Map<Text, Int> {
  claim every member: Text { (result.get(member) else 0) == @used_by(member) }

  var by_member = Map<Text, Int>()
  for _, shelf in @by_project {
    invariant every member: Text {
      (by_member.get(member) else 0) + weight_of(_rest.entry_list(), member) == @used_by(member)
    }

    proof part_of_used(self, shelf.owner)
    by_member.get_or_insert(shelf.owner, 0) += shelf.weight
  }

  by_member
}

// Drops the shelves that were asked about longest ago, until at most `target` is used or none is
// left. Given an `owner`, it drops only theirs. The `asked` project's keepers stay.
fn Shelves.drop_oldest(edit self, target: Int, owner: Text?, asked: Text) {
  spec before = old self
  spec others = if owner is some(member) { before.used_by_others(member) } else { 0 }
  claim @room == old @room and @has_same_keepers(before, asked)
  claim if owner is some(member) {
    @used_by_others(member) == others and @costs_only(before, member, asked)
  }

  claim if old @used <= target { identical(self, before) }
  claim @used <= max(target, others + (@by_project.get(asked)?.keepers_weight else 0))

  if @used <= target { return }

  var projects = @by_project.keys()
  projects.sort_by(project => @by_project[project].last_asked)
  for done, project in projects {
    // So far, it has dropped nothing that has to stay.
    invariant @has_same_keepers(before, asked)
    invariant if owner is some(member) {
      @used_by_others(member) == others and @costs_only(before, member, asked)
    }

    // Of the shelves that it has passed, nothing else is left.
    invariant every each, shelf in @by_project {
      projects[done..].has(each)
        or owner is some(member) and shelf.owner != member
        or each == asked and shelf.weight == shelf.keepers_weight
    }

    if @used <= target { return }
    if owner is not none and @by_project.get(project)?.owner != owner { continue }
    if project == asked { @drop_all_but_keepers(project) } else { @forget(project) }
  }
}

fn Shelves.drop_all_but_keepers(edit self, project: Text) {
  edit shelf = @by_project.get(project) else return
  @used -= shelf.weight - shelf.keepers_weight
  shelf.weight = shelf.keepers_weight
  shelf.answers.retain((question, _) => question is :keepers)
}

// Forgets the project's answers, if they're for a revision before this one.
pub fn Shelves.forget_before(edit self, project: Text, revision: Int) {
  claim @keeps_others(old self, project) and @room == old @room
  claim @used == (old self).used_from(project, revision)
  claim every owner: Text {
    @used - @used_by(owner) <= old @used - (old self).used_by(owner)
  }

  claim if (old @by_project).get(project) is some(shelf) and shelf.revision >= revision {
    identical(self, old self)
  } else {
    not @by_project.has(project)
  }

  if @by_project.get(project) is some(shelf) and shelf.revision < revision { @forget(project) }
}

fn Shelves.forget(edit self, project: Text) {
  if @by_project.swap_remove(project) is some(shelf) { @used -= shelf.weight }
}
