// Works out the answers that engineers ask for, from a stored matrix.
import json { Json }
import ./access { Grant }
import ./dominators
import ./matrices { Matrices, MutantName }
import ./selection { Score, Tally, Tolerance }

pub type Question = dominators | subset(Tolerance)
pub type Report = dominators(List<Dominator>) | subset(Advice)

// A report, stamped with the revision of the matrix that it was computed from.
pub type Answer {
  pub readonly project: Text,
  pub readonly question: Question,
  pub readonly revision: Size,
  pub readonly computed_at: Moment,
  pub readonly report: Report,
}

pub fn answer(stored: Matrices, grant: Grant, question: Question, now: Moment) -> Answer {
  Answer {
    project: grant.project,
    question,
    revision: stored.revision(grant),
    computed_at: now,
    report: match question {
      :dominators => :dominators(dominators_of(stored, grant))
      :subset(tolerance) => :subset(advise(stored, grant, tolerance))
    },
  }
}

pub fn Answer.dominators(self) -> [Dominator] {
  :dominators(found) = @report else panic("it answers another question")
  found
}

pub fn Answer.advice(self) -> Advice {
  :subset(advice) = @report else panic("it answers another question")
  advice
}

// `kills` is how many tests kill it.
pub data Dominator is Json { mutant: MutantName, operator: Text, kills: Int }

// Rules 1 and 2, in terms of the stored rows.
spec fn are_dominators(found: [Dominator], stored: Matrices, project: Text) -> Bool {
  (every it in found {
    stored.operator_of(project, it.mutant) == it.operator and stored.is_killed(project, it.mutant)
  })
    and (every mutant: MutantName {
      if stored.is_killed(project, mutant) {
        any it in found { stored.subsumes(project, it.mutant, mutant) }
      }
    })
    and every i, a in found {
      every j, b in found { i == j or not stored.subsumes(project, a.mutant, b.mutant) }
    }
}

// Returns them in the order of their names.
fn dominators_of(stored: Matrices, grant: Grant) -> List<Dominator> {
  claim if stored.is_well_numbered(grant.project) { are_dominators(result, stored, grant.project) }

  matrix = stored.load(grant)
  dominators.find(matrix.kill_sets, matrix.test_count).map(at => Dominator {
    mutant: matrix.names[at],
    operator: matrix.operators[at],
    kills: matrix.kill_sets[at].tests.size,
  })
}

// `score` is rounded, for people to read. The search uses the counts.
pub data Scored is Json { mutants: Int, killed: Int, score: Score }

pub data Suggestion { operators: List<Text>, predicted: Scored, full: Scored }

pub type Advice = suggestion(Suggestion) | no_mutants | too_hard

fn advise(stored: Matrices, grant: Grant, tolerance: Tolerance) -> Advice {
  operators = stored.tally_operators(grant)
  if operators.is_empty() { return :no_mutants }

  chosen = selection.smallest(operators, tolerance, selection.enough_steps) else return :too_hard
  :suggestion(Suggestion {
    operators: chosen.map(operator => operator.name).sorted(),
    predicted: scored(selection.total(chosen)),
    full: scored(selection.total(operators)),
  })
}

fn scored(tally: Tally) -> Scored {
  score = Score.from_ratio(tally.killed, tally.mutants, :half_up)
    else panic("every operator has a mutant")
  Scored { mutants: tally.mutants, killed: tally.killed, score }
}
