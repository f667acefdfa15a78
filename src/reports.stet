// Works out the answers that engineers ask for, from a stored matrix.
part reports_proofs

import json { Json }
import ./access { Grant }
import ./dominators
import ./keepers { Keepers }
import ./matrices { Matrices, Matrix, MutantName }
import ./selection { Operator, Score, Tally, Tolerance }

pub type Question = dominators | subset(Tolerance) | keepers
type Report = dominators(List<Dominator>) | subset(Advice) | keepers(Keepers)

// A report, stamped with the revision of the matrix that it was computed from.
pub type Answer {
  pub readonly project: Text,
  pub readonly question: Question,
  pub readonly revision: Size,
  pub readonly computed_at: Moment,
  report: Report,
  pub readonly source: ProofOnly<Matrices>,
}
  // However long it's been cached, it's the right answer for the rows that had its revision.
  claim @revision == @source.revision_of(@project)
  claim match (@question, @report) {
    (:dominators, :dominators(found)) => if @has_sound_source() {
      are_dominators(found, @source, @matrix())
    }
    (:subset(tolerance), :subset(advice)) => if @has_sound_source() {
      is_advice(advice, @source, @matrix(), tolerance)
    }
    (:keepers, :keepers(found)) => if @has_sound_source() { are_keepers(found, @source, @matrix()) }
    else => false
  }

// The id of the matrix that it was computed from.
spec fn Answer.matrix(self) -> Text { @source.matrix_of(@project) }

// `State.is_valid` says this of each project that's in the store.
spec fn Answer.has_sound_source(self) -> Bool { @source.is_well_numbered(@matrix()) }

pub fn answer(stored: Matrices, grant: Grant, question: Question, now: Moment) -> Answer {
  claim result.project == grant.project and result.question == question
  claim identical(result.source, stored)

  Answer {
    project: grant.project,
    question,
    revision: stored.revision(grant),
    computed_at: now,
    report: match question {
      :dominators => :dominators(dominators_of(stored, grant))
      :subset(tolerance) => :subset(advise(stored, grant, tolerance))
      :keepers => :keepers(keepers_of(stored, grant))
    },
    source: proof_only(stored),
  }
}

pub fn Answer.dominators(self) -> [Dominator] {
  proved require @question is :dominators
  claim never panics
  claim if @has_sound_source() { are_dominators(result, @source, @matrix()) }

  :dominators(found) = @report else panic("it answers another question")
  found
}

pub fn Answer.advice(self) -> Advice {
  proved require @question is :subset(_)
  claim never panics
  claim if @question is :subset(tolerance) and @has_sound_source() {
    is_advice(result, @source, @matrix(), tolerance)
  }

  :subset(advice) = @report else panic("it answers another question")
  advice
}

pub data DominatorCounts is Json { total: Int, kept: Int }

// Counts the dominators, and those of them that these operators keep.
pub fn Answer.count_dominators(self, operators: [Text]) -> DominatorCounts {
  proved require @question is :keepers
  claim if @has_sound_source() { are_counts(result, operators, @source, @matrix()) }

  :keepers(found) = @report else panic("it answers another question")
  counts = DominatorCounts { total: found.total, kept: found.count_kept(operators) }
  spec matrix = @matrix()
  prove every listed: List<Dominator> {
    if are_keepers_of(found, listed, @source, matrix) {
      are_counts(counts, operators, @source, matrix)
    }
  } by {
    keepers_give_counts(found, listed, counts, operators, @source, matrix)
  }

  counts
}

// `kills` is how many tests kill it.
pub data Dominator is Json { mutant: MutantName, operator: Text, kills: Int }

// Rules 1 and 2 of NOTES.md, in terms of the stored rows.
spec fn are_dominators(found: [Dominator], stored: Matrices, matrix: Text) -> Bool {
  (every it in found {
    stored.operator_of(matrix, it.mutant) == it.operator and stored.is_killed(matrix, it.mutant)
  })
    and (every mutant: MutantName {
      if stored.is_killed(matrix, mutant) {
        any it in found { stored.subsumes(matrix, it.mutant, mutant) }
      }
    })
    and every i, a in found {
      every j, b in found { i == j or not stored.subsumes(matrix, a.mutant, b.mutant) }
    }
}

// Returns them in the order of their names.
fn dominators_of(stored: Matrices, grant: Grant) -> List<Dominator> {
  spec matrix = stored.matrix_of(grant.project)
  claim if stored.is_well_numbered(matrix) { are_dominators(result, stored, matrix) }

  (loaded, found) = search(stored, grant)
  found.map(at => Dominator {
    mutant: loaded.names[at],
    operator: loaded.operators[at],
    kills: loaded.kill_sets[at].tests.size,
  })
}

// Returns the project's matrix, and the positions of its dominators in that.
fn search(stored: Matrices, grant: Grant) -> (Matrix, List<Size>) {
  loaded = stored.load(grant)
  found = dominators.find(loaded.kill_sets, loaded.test_count)
  (loaded, found)
}

// Whether one of these operators has a mutant with exactly the dominator's kill set.
spec fn is_kept(dominator: Dominator, operators: [Text], stored: Matrices, matrix: Text) -> Bool {
  any mutant: MutantName {
    stored.operator_of(matrix, mutant) is some(operator)
      and operators.has(operator)
      and stored.has_same_kill_set(matrix, mutant, dominator.mutant)
  }
}

// Rule 10 of NOTES.md, in terms of the stored rows.
spec fn are_counts(
  counts: DominatorCounts,
  operators: [Text],
  stored: Matrices,
  matrix: Text,
) -> Bool {
  any found: List<Dominator> {
    are_dominators(found, stored, matrix)
      and counts.total == found.size
      and counts.kept == found.count(it => is_kept(it, operators, stored, matrix))
  }
}

spec fn are_keepers(kept: Keepers, stored: Matrices, matrix: Text) -> Bool {
  any found: List<Dominator> { are_keepers_of(kept, found, stored, matrix) }
}

spec fn are_keepers_of(kept: Keepers, found: [Dominator], stored: Matrices, matrix: Text) -> Bool {
  are_dominators(found, stored, matrix) and kept.total == found.size and every number, it in found {
    every operator: Text {
      kept.keeps(operator, number) == is_kept(it, [operator], stored, matrix)
    }
  }
}

fn keepers_of(stored: Matrices, grant: Grant) -> Keepers {
  spec matrix = stored.matrix_of(grant.project)
  claim if stored.is_well_numbered(matrix) { are_keepers(result, stored, matrix) }

  (loaded, found) = search(stored, grant)
  kept = Keepers.of(found, loaded.kill_sets, loaded.operators)

  proof if stored.is_well_numbered(matrix) {
    listed = found.map(at => Dominator {
      mutant: loaded.names[at],
      operator: loaded.operators[at],
      kills: loaded.kill_sets[at].tests.size,
    })

    prove are_dominators(listed, stored, matrix)
    prove every at in found {
      every m, name in loaded.names {
        stored.has_same_kill_set(matrix, name, loaded.names[at])
          == (loaded.kill_sets[m].tests == loaded.kill_sets[at].tests)
      }
    } by {
      dominators.equal_if_each_subsumes(loaded.kill_sets[at], loaded.kill_sets[m])
    }

    prove are_keepers_of(kept, listed, stored, matrix)
  }

  kept
}

// `score` is rounded, for people to read. The search uses the counts.
pub data Scored is Json { mutants: Int, killed: Int, score: Score }

pub data Suggestion { operators: List<Text>, predicted: Scored, full: Scored }

pub type Advice = suggestion(Suggestion) | no_mutants | too_hard

// Whether the score of these operators' mutants is within the tolerance of the score of them all.
spec fn predicts(names: [Text], stored: Matrices, matrix: Text, tolerance: Tolerance) -> Bool {
  all = stored.mutants_of(matrix)
  part = stored.made_by(matrix, all, names)
  (killed, all_killed) = (stored.count_killed(matrix, part), stored.count_killed(matrix, all))
  distance = (killed * all.size - all_killed * part.size).abs()
  part.size > 0 and distance * 1_000_000 <= tolerance.units * all.size * part.size
}

spec fn has_at_most_operators(count: Int, stored: Matrices, matrix: Text) -> Bool {
  any names: List<Text> { names.size <= count and covers(names, stored, matrix) }
}

spec fn covers(names: [Text], stored: Matrices, matrix: Text) -> Bool {
  every mutant in stored.mutants_of(matrix) {
    stored.operator_of(matrix, mutant) is some(operator) and names.has(operator)
  }
}

spec fn Scored.counts(self, mutants: [MutantName], stored: Matrices, matrix: Text) -> Bool {
  @mutants == mutants.size and @killed == stored.count_killed(matrix, mutants)
}

// Rule 3 of NOTES.md, in terms of the stored rows, and when there may be no suggestion.
spec fn is_advice(advice: Advice, stored: Matrices, matrix: Text, tolerance: Tolerance) -> Bool {
  all = stored.mutants_of(matrix)
  match advice {
    :suggestion(it) => predicts(it.operators, stored, matrix, tolerance)
      and none_predicts(it.operators.size - 1, stored, matrix, tolerance)
      and it.predicted.counts(stored.made_by(matrix, all, it.operators), stored, matrix)
      and it.full.counts(all, stored, matrix)
    :no_mutants => all.is_empty()
    :too_hard => not has_at_most_operators(26, stored, matrix)
      and if has_at_most_operators(200, stored, matrix) {
        none_predicts(4, stored, matrix, tolerance)
      }
  }
}

// Whether no `size` operators predict the score, and no fewer do.
spec fn none_predicts(size: Int, stored: Matrices, matrix: Text, tolerance: Tolerance) -> Bool {
  every names: List<Text> {
    names.size > size or not predicts(names, stored, matrix, tolerance)
  }
}

fn advise(stored: Matrices, grant: Grant, tolerance: Tolerance) -> Advice {
  spec matrix = stored.matrix_of(grant.project)
  claim if stored.is_well_numbered(matrix) { is_advice(result, stored, matrix, tolerance) }

  operators = stored.tally_operators(grant)
  if operators.is_empty() { return :no_mutants }

  chosen = selection.smallest(operators, tolerance, selection.enough_steps) else {
    // The search's limits count tallies, and there's one for each operator.
    proof if stored.is_well_numbered(matrix) {
      no_more_tallies_than_operators(operators, 26, stored, matrix)
      no_more_tallies_than_operators(operators, 200, stored, matrix)
      no_names_predict(operators, 4, stored, matrix, tolerance)
    }

    return :too_hard
  }

  names = chosen.map(operator => operator.name).sorted()

  // The chosen tallies count just these names' mutants, and any fewer names are a smaller subset.
  proof if stored.is_well_numbered(matrix) {
    subset_matches_names(chosen, names, operators, stored, matrix, tolerance)
    no_names_predict(operators, chosen.size - 1, stored, matrix, tolerance)
  }

  :suggestion(Suggestion {
    operators: names,
    predicted: scored(selection.total(chosen)),
    full: scored(selection.total(operators)),
  })
}

fn scored(tally: Tally) -> Scored {
  score = Score.from_ratio(tally.killed, tally.mutants, :half_up)
    else panic("every operator has a mutant")
  Scored { mutants: tally.mutants, killed: tally.killed, score }
}
