import ./access
import ./matrices { Matrices }

fn answer_at(project: Str, revision: Size, question: Question) -> Frozen<Answer> {
  var stored = Matrices()
  matrices.seed(edit stored, project, revision)
  Frozen.of(reports.answer(stored, access.grant_for(project), question, Moment.epoch()))
}

// Keeps an answer for a project whose owner has no other.
fn Shelves.keep_own(edit self, answer: Frozen<Answer>, weight: Weight) {
  @keep(answer, "{answer.project}'s owner", weight)
}

fn Shelves.revision_for(edit self, project: Text, question: Question = :dominators) -> Size? {
  @find(project, question)?.revision
}

test "a project's new answers take the room of its old ones, however many there have been" {
  var shelves = Shelves.new(100)
  shelves.keep_own(answer_at("idle", 1, :dominators), 10)
  for revision in 1..50 {
    shelves.keep_own(answer_at("busy", revision, :dominators), 90)
  }

  expect shelves.revision_for("idle") == 1 and shelves.revision_for("busy") == 49
}

test "a lack of room drops the project that was asked about longest ago" {
  var shelves = Shelves.new(100)
  for project in ["a", "b"] { shelves.keep_own(answer_at(project, 1, :dominators), 50) }
  expect shelves.revision_for("a") == 1
  shelves.keep_own(answer_at("c", 1, :dominators), 1)
  expect shelves.revision_for("a") == 1 and shelves.revision_for("b") is none
}

test "an answer that's larger than all the room drops nothing" {
  var shelves = Shelves.new(100)
  shelves.keep_own(answer_at("a", 1, :subset(0)), 10)
  shelves.keep_own(answer_at(each("a", "b"), 1, :dominators), 101)
  expect shelves.revision_for("a", :subset(0)) == 1 and shelves.used == 10
}

test "a project that outgrows all the room keeps its latest answer" {
  var shelves = Shelves.new(100)
  shelves.keep_own(answer_at("a", 1, :subset(0)), 60)
  shelves.keep_own(answer_at("a", 1, :dominators), 60)
  expect shelves.revision_for("a") == 1 and shelves.revision_for("a", :subset(0)) is none
}

test "a project's keepers outlast its other answers, which are kept if they fit beside them" {
  var shelves = Shelves.new(100)
  for project in ["a", "b", "c"] { shelves.keep_own(answer_at(project, 1, :dominators), 30) }
  shelves.keep_own(answer_at("p", 1, :keepers), 10)

  (question, weight) = (each(Question.dominators, :subset(0)), each(1, 65, 90, 91))
  shelves.keep_own(answer_at("p", 1, question), weight)
  expect shelves.revision_for("p", :keepers) == 1
  expect (shelves.revision_for("p", question) == 1) == (weight <= 90)
}

test "sparing a project's keepers doesn't cost the others their half of the room" {
  var shelves = Shelves.new(100)
  shelves.keep_own(answer_at("other", 1, :dominators), 40)
  shelves.keep_own(answer_at("p", 1, :keepers), 10)

  // At 61, it wouldn't fit beside the other's even alone.
  weight = each(50, 51, 60, 61)
  shelves.keep_own(answer_at("p", 1, :dominators), weight)
  expect shelves.revision_for("p", :keepers) == 1
  expect (shelves.revision_for("p") == 1) == (weight is 50 | 61)
  expect (shelves.revision_for("other") == 1) == (weight <= 60)
}

test "once a project is down to its keepers, their room comes from a member with over half" {
  var shelves = Shelves.new(100)
  shelves.keep_own(answer_at("oldest", 1, :dominators), 10)
  shelves.keep_own(answer_at("large", 1, :dominators), 51)
  shelves.keep_own(answer_at("p", 1, :keepers), 10)
  shelves.keep_own(answer_at("p", 1, :subset(0)), 29)

  // From 30 up there's no room for the keepers, and from 40 up there's none for the answer itself.
  weight = each(29, 30, 39, 40)
  shelves.keep_own(answer_at("p", 1, :dominators), weight)
  expect shelves.revision_for("p") == 1 and shelves.revision_for("p", :keepers) == 1
  expect shelves.revision_for("p", :subset(0)) is none
  expect (shelves.revision_for("large") is none) == (weight >= 30)
  expect (shelves.revision_for("oldest") is none) == (weight == 40)
}

type Project = first | second
type Revision = Size where 1 <= it <= 3
type Step = keep(Project, Revision, Bool) | forget_before(Project, Revision)

fn question_if(is_subset: Bool) -> Question {
  if is_subset { :subset(0) } else { :dominators }
}

test "while there's room, the shelves hold just each project's newest answers" (steps: List<Step>) {
  var shelves = Shelves.new(4), model = List<(Project, Revision, Bool)>()
  for step in steps {
    match step {
      :keep(project, revision, is_subset) => {
        shelves.keep_own(answer_at(project.name, revision, question_if(is_subset)), 1)
        model.retain(kept => kept.0 != project or kept.1 >= revision)
        if not model.any(kept => kept.0 == project and kept.1 > revision) {
          model.push_unique((project, revision, is_subset))
        }
      }
      :forget_before(project, revision) => {
        shelves.forget_before(project.name, revision)
        model.retain(kept => kept.0 != project or kept.1 >= revision)
      }
    }

    expect shelves.used == model.size
    for (project, revision, is_subset) in model {
      expect shelves.revision_for(project.name, question_if(is_subset)) == revision
    }
  }
}

type Load = Weight where it <= 12

test "however tight the room, an answer that fits in it is kept" (steps: List<(Step, Load)>) {
  var shelves = Shelves.new(10)
  for (step, weight) in steps {
    match step {
      :keep(project, revision, is_subset) => {
        shelves.keep_own(answer_at(project.name, revision, question_if(is_subset)), weight)
        if weight <= 10 {
          shelf = shelves.by_project[project.name]
          expect shelf.revision > revision or shelf.answers.has(question_if(is_subset))
        }
      }
      :forget_before(project, revision) => shelves.forget_before(project.name, revision)
    }

    expect shelves.used <= 10
  }
}

type Number = Int where 0 <= it < 4

test "whatever one member asks, the others keep half of the room" (
  asked: List<(Number, Bool, Load)>,
) {
  var shelves = Shelves.new(24)
  for project in ["a", "b"] { shelves.keep_own(answer_at(project, 1, :dominators), 5) }
  for (number, is_subset, weight) in asked {
    shelves.keep(answer_at("{number}", 1, question_if(is_subset)), "bo", weight)
    expect shelves.revision_for("{number}", question_if(is_subset)) == 1
  }

  // Nor does Bo's use of the room cost them anything when a third member needs some.
  shelves.keep_own(answer_at("c", 1, :dominators), 1)
  for project in ["a", "b", "c"] { expect shelves.revision_for(project) == 1 }
}
